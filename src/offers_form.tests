// Starting a new dish from one that's offered.
import calls
import test_tabs { BrowserTab, css }
import server/scenarios { TestClient, wait }
import ./dishes { ingredients }
import ./entries { Recipe }
import ./guests { id_of }
import ./main { play }
import ./menu
import ./picnic { Picnic, copied_salad, saved_salad }
import ./plates
import ./potlucks

with scenarios

const salad_offer = "Potato salad by Bo, at Spring supper"

fn offers(tab: BrowserTab) -> List<Text> { tab.texts(css(".offers li")) }

fn begin_main(cook: TestClient, id: Str) -> BrowserTab {
  tab = cook.open_tab("/potlucks/{id}/menu")
  tab.click("Add a dish to Main")
  tab
}

fn choose_salad(tab: BrowserTab) {
  tab.type("Dish", "SAL")
  tab.click(css(".offers li"))
}

// The id and the recipe of the potluck's only dish.
fn only_dish(cook: TestClient, id: Str) -> (Text, Recipe) {
  [dish] = cook.send(Server.menu.whole(id)).courses.flat_map(it => it.dishes)
    else panic("there should be one dish")
  (dish.id, cook.send(Server.dishes.recipe(id, dish.id)))
}

fn expect_salad_in_form(tab: BrowserTab, course_id: Str) {
  expect tab.value("Dish") == "Potato salad" and tab.value("Course") == course_id
  expect tab.texts(css(".advice .name")) == ["potatoes", "mayonnaise", "peanuts"]
  expect tab.texts(css(".listed")) == ["(canola oil, eggs, vinegar, salt, and maybe more)"]
  for name in ["potatoes", "mayonnaise", "peanuts"] {
    expect tab.is_checked("{name} is essential") == (name == "potatoes")
    expect tab.is_checked("{name} on the side") == (name == "peanuts")
  }

  tab.click("Contents of mayonnaise")
  expect not tab.is_checked("That's everything") and not tab.is_checked("This list is finished")
  expect offers(tab).is_empty()
}

test "choosing an offer fills in the form, which survives a reload and saves nothing"
    with test_tabs {
  play(() => {
    Picnic { id, bo, .. } = Picnic()
    main_id = bo.send(Server.potlucks.one(id)).courses[1].id
    tab = begin_main(bo, id)
    for typed in ["s", "soup"] {
      tab.type("Dish", typed)
      expect offers(tab).is_empty()
    }

    tab.type("Dish", "SAL")
    expect offers(tab) == [salad_offer]
    tab.click(css(".offers li"))
    expect_salad_in_form(tab, main_id)
    wait(2s)
    tab.reload()
    expect_salad_in_form(tab, main_id)

    tab.click("Cancel")
    expect bo.send(Server.menu.whole(id)).courses.all(course => course.dishes.is_empty())
  })
}

test "choosing keeps a course that was changed, and unticks a list that was called finished"
    with test_tabs {
  play(() => {
    Picnic { id, bo, .. } = Picnic()
    starter_id = bo.send(Server.potlucks.one(id)).courses[0].id
    tab = begin_main(bo, id)
    tab.type("Course", "Starter")
    tab.click("This list is finished")
    choose_salad(tab)
    tab.click("Add to the menu")
    expect only_dish(bo, id).1 == Recipe {
      name: "Potato salad",
      course_id: starter_id,
      ingredients: ingredients(copied_salad),
    }
  })
}

test "a copy counts for nobody until it's finished, and its contents until they're ticked"
    with test_tabs {
  play(() => {
    Picnic { id, bo, cy, di, .. } = Picnic()
    tab = begin_main(bo, id)
    choose_salad(tab)
    tab.click("Add to the menu")
    expect mains(bo, id) == "Cy gap, Di gap"

    tab.click("Edit Potato salad")
    tab.click("This list is finished")
    tab.click("Save")
    expect mains(bo, id) == "Cy to_check, Di gap"
    expect cy.open_tab("/potlucks/{id}/plates/{id_of(cy, id)}")
      .is_visible("Skip the peanuts on the side.")

    tab.click("Edit Potato salad")
    tab.click("Contents of mayonnaise")
    tab.click("That's everything")
    tab.click("Save")
    expect mains(bo, id) == "Cy filled, Di filled"
    expect di.open_tab("/potlucks/{id}/plates/{id_of(di, id)}").texts(css(".on-plate small"))
      == ["This goes by Bo's list for mayonnaise: canola oil, eggs, vinegar, salt."]
  })
}

fn mains(guest: TestClient, id: Str) -> Text {
  answered = guest.send(Server.plates.all(id)).filter(plate => plate.avoids is not none)
  answered.map(plate => "{plate.name} {plate.courses[1].standing.name}").join(", ")
}

test "a copy is its own cook's, and neither dish follows the other" with test_tabs {
  play(() => {
    Picnic { id, supper_id, salad_id, ann, bo, cy, .. } = Picnic()
    tab = begin_main(cy, id)
    choose_salad(tab)
    tab.click("Add to the menu")
    bos_tab = bo.open_tab("/potlucks/{id}/menu")
    expect bos_tab.is_visible("By Cy") and not bos_tab.is_visible("Edit Potato salad")
    expect bo.send(Server.dishes.adjust(id, only_dish(cy, id).0, "peanuts", :leave_out)) fails e
      and e.kind is :forbidden

    tab.click("Edit Potato salad")
    tab.paste("Ingredients", "celery,")
    tab.click("Save")
    expect bo.send(Server.dishes.recipe(supper_id, salad_id)).ingredients
      == ingredients(saved_salad)

    bo.send(Server.dishes.adjust(supper_id, salad_id, "mayonnaise", :leave_out))
    ann.send(Server.potlucks.delete(calls.Seen.of(ann.send(Server.potlucks.one(supper_id)))))
    expect only_dish(cy, id).1.ingredients == ingredients("{copied_salad}, celery")
  })
}

test "nothing is offered while there's an ingredient, or for a saved dish" with test_tabs {
  play(() => {
    Picnic { id, bo, .. } = Picnic()
    tab = begin_main(bo, id)
    tab.type("Ingredients", "rice")
    tab.press("enter")
    tab.type("Dish", "Potato salad")
    expect offers(tab).is_empty()
    tab.click("Remove: rice")
    expect offers(tab) == [salad_offer]

    tab.type("Ingredients", "yams")
    tab.press("enter")
    expect offers(tab).is_empty()
    tab.click("Add to the menu")
    (_, added) = only_dish(bo, id)
    expect added.name == "Potato salad" and added.ingredients == ingredients("yams")

    tab.click("Edit Potato salad")
    tab.click("Remove: yams")
    expect offers(tab).is_empty()
    tab.type("Dish", "SAL")
    expect offers(tab).is_empty()
  })
}
