// The example in README.md, step by step.
import test_tabs { css, open_tab }
import server/scenarios
import ./helpers/accounts { join_by_form }
import ./main { play }

with scenarios, test_tabs

test "a newcomer can follow the README, from signing up to closing a gap" {
  play(() => {
    ann = open_tab("/")
    join_by_form(ann, "Ann")
    ann.click("Say what you avoid")
    ann.click("Save")

    ann.click("Host a potluck")
    ann.type("Name", "Supper")
    ann.type("Date", "2027-03-13")
    for course in ["Starter", "Side", "Dessert"] { ann.click("Remove: {course}") }
    ann.click("Create potluck")

    ann.click("Copy link")
    code = Text((ann.copied() else panic("nothing was copied")).cut_text("/join/").1 else "")
    cy = open_tab("/join/{code}", browser: "private")
    join_by_form(cy, "Cy")
    for control in ["Join the potluck", "Say what you avoid", "peanuts", "Save"] {
      cy.click(control)
    }

    ann.click("Menu")
    ann.click("Add a dish to Main")
    ann.type("Dish", "Curry")
    for food in ["rice", "chickpeas", "peanuts"] {
      ann.type("Ingredients", food)
      ann.press("enter")
    }

    ann.click("This list is finished")
    ann.click("Add to the menu")

    ann.click("Plates")
    expect ann.texts(css(".setting b, .setting small"))
      == ["Ann (you)", "A whole meal", "Cy", "Nothing to eat"]
    expect ann.texts(css(".suggestion p")) == ["Leave peanuts out of your Curry"]

    ann.click("Serve peanuts on the side of Curry")
    ann.click("I'll do that")
    expect ann.is_visible("There's a plate for everyone")
  })
}
