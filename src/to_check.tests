// What each screen says of food that couldn't be checked. to_check_model.tests tries drawn menus.
import test_tabs { css }
import server/scenarios
import ./helpers/dinner { Dinner, one_bowl }
import ./helpers/steps { avoid, bring }
import ./main { play }

with scenarios

test "a course is to check if its only dish has a prepared or unknown food" with test_tabs {
  play(() => {
    (avoided, food) = each(("peanuts", "marinara"), ("gluten", "udon"))
    Dinner { id, bo, .. } = one_bowl([avoided], "rice, {food}")
    tab = bo.open_tab("/potlucks/{id}")
    expect tab.texts(css(".verdict h2, .verdict p")) == [
      "There's a plate for everyone",
      "Every guest has something to eat in every course.",
      "1 guest has a course to check.",
    ]
    expect tab.texts(css(".coverage small")) == ["No gaps", "1 to check"]
    expect tab.texts(css(".setting:first-child small")) == ["A whole meal", "Check Main"]
    expect tab.texts(css(".setting:last-child small")) == ["A whole meal"]

    tab.click(css(".setting", showing: "Bo"))
    expect tab.texts(css(".course .badge")) == ["To check"]
    expect tab.texts(css(".on-plate small")) == ["Ask Bo about {food}, which we couldn't check."]

    tab.visit("/potlucks/{id}/guests")
    expect tab.texts(css("tbody tr > :nth-child(3)")) == ["Bowl", "To check Bowl (to check)"]
  })
}

test "the menu and the card name what couldn't be checked" with test_tabs {
  play(() => {
    (listed, food) = each(("marinara", "marinara"), ("*udon", "udon"))
    Dinner { id, bo, .. } = one_bowl(["peanuts"], "rice, {listed}")
    tab = bo.open_tab("/potlucks/{id}/menu")
    expect tab.texts(css(".dish .badge")) == ["Feeds 2 of 2"] and tab.count(css(".prompt")) == 0
    expect tab.texts(css(".dish .doubt")) == ["We couldn't check {food}."]

    tab.visit("/potlucks/{id}/cards")
    expect tab.is_visible("Ask Bo about {food}.")
  })
}

test "one plain dish settles a course, and the other is still to ask about" with test_tabs {
  play(() => {
    Dinner { id, bo, .. } = one_bowl(["peanuts"], "rice, marinara")
    _ = bring(bo, id, "Main", "Pilaf", "rice, carrots")
    tab = bo.open_tab("/potlucks/{id}")
    expect not tab.screen().lower_ascii().contains("check")

    tab.click(css(".setting", showing: "Bo"))
    expect tab.count(css(".course .badge")) == 0
    expect tab.texts(css(".on-plate b, .on-plate small"))
      == ["Bowl", "Ask Bo about marinara, which we couldn't check.", "Pilaf"]
  })
}

test "a restriction that isn't understood makes even plain food one to check" with test_tabs {
  play(() => {
    (avoided, list) = each(("low fodmap", "rice, carrots"), ("halal", "bacon, rice"))
    Dinner { id, bo, .. } = one_bowl(["peanuts", avoided], list)
    tab = bo.open_tab("/potlucks/{id}")
    expect tab.texts(css(".setting:first-child small")) == ["A whole meal", "Check Main"]

    tab.click(css(".setting", showing: "Bo"))
    expect tab.is_visible("Ask Bo whether it suits “{avoided}”, which we don't understand.")
  })
}

test "cooks are told whose restrictions a dish couldn't be checked against" with test_tabs {
  play(() => {
    Dinner { id, ann, bo } = Dinner([])
    avoid(ann, ["low fodmap"])
    _ = bring(bo, id, "Main", "Bowl", "rice, carrots")
    warning = "We couldn't check it for Ann, since we don't understand all that they avoid."
    tab = bo.open_tab("/potlucks/{id}/menu")
    expect tab.is_visible("Feeds 1 of 1") and tab.texts(css(".dish .doubt")) == [warning]

    tab.click("Edit Bowl")
    expect tab.is_visible("It feeds 1 of 1 guest") and tab.is_visible(warning)
  })
}

test "a suggestion and both its questions say when the dish would be to check" with test_tabs {
  play(() => {
    dinner = Dinner([("Cy", "peanuts")])
    _ = dinner.cook("Bowl", "rice, marinara, peanuts")
    tab = dinner.bo.open_tab("/potlucks/{dinner.id}")
    expect tab.texts(css(".suggestion p, .suggestion .stack small")) == [
      "Leave peanuts out of your Bowl",
      "Feeds Cy. That makes a whole meal for Cy.",
      "The dish would be to check for Cy.",
    ]
    expect tab.texts(css(".suggestion .count b")) == ["1"]

    tab.click(each("Leave peanuts out of Bowl", "Serve peanuts on the side of Bowl"))
    expect tab.is_visible("Cy will be relying on it. The dish would be to check for Cy.")
  })
}

test "a doubt goes with a food that's left out, but stays if it's on the side" with test_tabs {
  play(() => {
    dinner = Dinner([("Cy", "garlic")])
    _ = dinner.cook("Bowl", "rice, marinara")
    tab = dinner.bo.open_tab("/potlucks/{dinner.id}")
    expect tab.texts(css(".suggestion .stack small"))
      == ["Feeds Cy. That makes a whole meal for Cy."]

    (button, detail) = each(
      ("Leave marinara out of Bowl", "Cy will be relying on it."),
      (
        "Serve marinara on the side of Bowl",
        "Cy will be relying on it. The dish would be to check for Cy.",
      ),
    )
    tab.click(button)
    expect tab.is_visible(detail)
  })
}

test "the guest list marks a dish to check, even when another fills the course" with test_tabs {
  play(() => {
    dinner = Dinner([("Di", "gluten")])
    _ = dinner.cook("Pilaf", "rice, carrots")
    _ = dinner.cook("Noodle bowl", "udon, carrots")
    tab = dinner.ann.open_tab("/potlucks/{dinner.id}/guests")
    expect tab.texts(css("tbody tr > :nth-child(1)")) == ["Ann", "Bo", "Di"]
    expect tab.texts(css("tbody tr > :nth-child(3)"))
      == ["Pilaf, Noodle bowl", "–", "Pilaf, Noodle bowl (to check)"]
  })
}
