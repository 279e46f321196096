// The form for a dish. Its advice is in menu/preview.tests, and its other parts are in
// contents_form.tests, offers_form.tests and food_picker.tests.
import calls { Edit, Seen }
import test_tabs { css }
import server/scenarios { becomes_true, wait }
import ./courses
import ./dishes
import ./form_types { Recipe }
import ./helpers/accounts { joined }
import ./helpers/steps { ingredients, invited, planned_by }
import ./helpers/supper { Supper }
import ./main { play }
import ./potlucks

with scenarios, test_tabs

test "removing an ingredient leaves each tick with its own" {
  play(() => {
    Supper { id, cy, .. } = Supper()
    tab = cy.open_tab("/potlucks/{id}/menu")
    tab.click("Edit Salad")
    tab.click("Remove: croutons")
    expect tab.is_checked("feta on the side") and not tab.is_checked("sumac on the side")
    tab.click("Save")
    expect tab.is_visible("tomatoes, cucumber, sumac") and tab.is_visible("Feeds 5 of 5")
  })
}

test "an ingredient that doesn't fit stops the form, and isn't dropped" {
  play(() => {
    Supper { id, bo, curry_id, .. } = Supper()
    tab = bo.open_tab("/potlucks/{id}/menu/{curry_id}/edit")
    (pasted, message) = each(
      ("salt, {"x".repeat(61)}", "up to 60 characters"),
      (List.filled_by(37, n => "spice {n}").join(", "), "up to 40 ingredients"),
    )
    tab.paste("Ingredients", pasted)
    tab.click("Save")
    expect tab.has_text(css("form"), message)
    expect bo.send(Server.dishes.recipe(id, curry_id)).ingredients.size == 4
  })
}

// ## Drafts

test "a list of ingredients survives a reload" {
  play(() => {
    Supper { id, bo, curry_id, .. } = Supper()
    tab = bo.open_tab("/potlucks/{id}/menu/{curry_id}/edit")
    tab.paste("Ingredients", "cashews, ghee")
    tab.click("cashews on the side")
    wait(2s)
    tab.reload()
    tab.click("Save")
    expect bo.send(Server.dishes.recipe(id, curry_id)).ingredients
      == ingredients("chickpeas, coconut milk, peanuts, rice, *cashews, ghee")
  })
}

test "a new dish survives a reload, and is forgotten once it's added or canceled" {
  play(() => {
    Supper { id, bo, .. } = Supper()
    tab = bo.open_tab("/potlucks/{id}/menu")
    tab.click("Add a dish to Dessert")
    tab.type("Dish", "Fool")
    tab.paste("Ingredients", "rhubarb, cream")
    wait(2s)
    tab.reload()
    expect tab.value("Dish") == "Fool" and tab.count(css(".advice li")) == 2

    tab.click(each("Add to the menu", "Cancel"))
    tab.click("Add a dish to Dessert")
    expect tab.value("Dish") == "" and tab.count(css(".advice li")) == 0
  })
}

// ## Saving late, or from two screens

test "a dish is added once, whatever the network does" {
  play(() => {
    ann = joined("Ann")
    tab = ann.open_tab("/potlucks/{planned_by(ann)}/menu")
    tab.click("Add a dish to Main")
    tab.type("Dish", "Stew")
    tab.set_network(each(:lost_request(1), :lost_reply(1), :repeat(5s)))
    tab.click("Add to the menu")
    wait(45s)
    expect tab.texts(css(".dish h3")) == ["Stew"]
  })
}

test "a cook whose course goes while they're saving is told, and keeps their typing" {
  play(() => {
    ann = joined("Ann")
    id = planned_by(ann)
    tab = invited("Bo", ann, id).open_tab("/potlucks/{id}/menu")
    tab.click("Add a dish to Starter")
    tab.type("Dish", "Soup")
    tab.set_network(:late_request(1s))
    tab.click("Add to the menu")
    ann.send(Server.courses.remove(id, Seen.of(ann.send(Server.potlucks.one(id)).courses[0])))
    expect becomes_true(
      5s,
      () => tab.is_visible("That course isn't on the menu any more. Choose another."),
    )

    wait(1s)
    tab.type("Course", "Main")
    tab.click("Add to the menu")
    expect tab.texts(css(".dish h3")) == ["Soup"]
  })
}

test "an ingredient that's added on a phone survives a save from a laptop" {
  play(() => {
    Supper { id, bo, curry_id, .. } = Supper()
    laptop = bo.open_tab("/potlucks/{id}/menu/{curry_id}/edit")
    laptop.type("Dish", "Korma")
    saved = bo.send(Server.dishes.recipe(id, curry_id))
    with_ghee = Recipe { ..saved, ingredients: ingredients("chickpeas, ghee") }
    _ = bo.send(Server.dishes.update(id, curry_id, Edit.of(saved, with_ghee)))

    // The first press stops to show what has changed.
    for _ in 0..2 {
      wait(1s)
      laptop.click("Save")
    }

    expect bo.send(Server.dishes.recipe(id, curry_id)) == Recipe { ..with_ghee, name: "Korma" }
  })
}
