// Starting a new dish from one that's offered.
import calls { Edit, Seen }
import test_tabs { BrowserTab, css }
import server/scenarios { TestClient, wait }
import ./dishes
import ./form_types { Recipe }
import ./guests
import ./helpers/picnic { Picnic, copied_salad, saved_salad }
import ./helpers/steps { bring, id_of, ingredients }
import ./main { play }
import ./menu
import ./plates
import ./potlucks

with scenarios

const salad_offer = "Potato salad by Bo, at Spring supper"

fn offers(tab: BrowserTab) -> List<Text> { tab.texts(css(".offers li")) }

fn begin_main(cook: TestClient, id: Str) -> BrowserTab {
  tab = cook.open_tab("/potlucks/{id}/menu")
  tab.click("Add a dish to Main")
  tab
}

fn choose_salad(tab: BrowserTab) {
  tab.type("Dish", "SAL")
  tab.click(css(".offers li"))
}

// The id and the recipe of the potluck's only dish.
fn only_dish(cook: TestClient, id: Str) -> (Text, Recipe) {
  [dish] = cook.send(Server.menu.whole(id)).courses.flat_map(it => it.dishes)
    else panic("there should be one dish")
  (dish.id, cook.send(Server.dishes.recipe(id, dish.id)))
}

fn expect_salad_in_form(tab: BrowserTab, course_id: Str) {
  expect tab.value("Dish") == "Potato salad" and tab.value("Course") == course_id
  expect tab.texts(css(".advice .name")) == ["potatoes", "mayonnaise", "peanuts"]
  expect tab.texts(css(".listed")) == ["(canola oil, eggs, vinegar, salt, and maybe more)"]
  for name in ["potatoes", "mayonnaise", "peanuts"] {
    expect tab.is_checked("{name} is essential") == (name == "potatoes")
    expect tab.is_checked("{name} on the side") == (name == "peanuts")
  }

  tab.click("Contents of mayonnaise")
  expect not tab.is_checked("That's everything") and not tab.is_checked("This list is finished")
  expect offers(tab).is_empty()
}

test "choosing an offer fills in the form, which survives a reload and saves nothing"
    with test_tabs {
  play(() => {
    Picnic { id, bo, .. } = Picnic()
    main_id = bo.send(Server.potlucks.one(id)).courses[1].id
    tab = begin_main(bo, id)
    for typed in ["s", "soup"] {
      tab.type("Dish", typed)
      expect offers(tab).is_empty()
    }

    for typed in ["salad\u{a0}", "SAL"] {
      tab.type("Dish", typed)
      expect offers(tab) == [salad_offer]
    }

    tab.click(css(".offers li"))
    expect_salad_in_form(tab, main_id)
    wait(2s)
    tab.reload()
    expect_salad_in_form(tab, main_id)

    tab.click("Cancel")
    expect bo.send(Server.menu.whole(id)).courses.all(course => course.dishes.is_empty())
  })
}

test "choosing keeps a course that was changed, and unticks a list that was called finished"
    with test_tabs {
  play(() => {
    Picnic { id, bo, .. } = Picnic()
    starter_id = bo.send(Server.potlucks.one(id)).courses[0].id
    tab = begin_main(bo, id)
    tab.type("Course", "Starter")
    tab.click("This list is finished")
    choose_salad(tab)
    tab.click("Add to the menu")
    expect only_dish(bo, id).1 == Recipe {
      name: "Potato salad",
      course_id: starter_id,
      ingredients: ingredients(copied_salad),
    }
  })
}

test "a copy counts for nobody until it's finished, and its contents until they're ticked"
    with test_tabs {
  play(() => {
    Picnic { id, bo, cy, di, .. } = Picnic()
    tab = begin_main(bo, id)
    choose_salad(tab)
    tab.click("Add to the menu")
    expect mains(bo, id) == "Cy gap, Di gap"

    tab.click("Edit Potato salad")
    tab.click("This list is finished")
    tab.click("Save")
    expect mains(bo, id) == "Cy to_check, Di gap"
    expect cy.open_tab("/potlucks/{id}/plates/{id_of(cy, id)}")
      .is_visible("Skip the peanuts on the side.")

    tab.click("Edit Potato salad")
    tab.click("Contents of mayonnaise")
    tab.click("That's everything")
    tab.click("Save")
    expect mains(bo, id) == "Cy filled, Di filled"
    expect di.open_tab("/potlucks/{id}/plates/{id_of(di, id)}").texts(css(".on-plate small"))
      == ["This goes by Bo's list for mayonnaise: canola oil, eggs, vinegar, salt."]
  })
}

fn mains(guest: TestClient, id: Str) -> Text {
  answered = guest.send(Server.plates.all(id)).filter(plate => plate.avoids is not none)
  answered.map(plate => "{plate.name} {plate.courses[1].standing.name}").join(", ")
}

test "a copy is its own cook's, and neither dish follows the other" with test_tabs {
  play(() => {
    Picnic { id, supper_id, salad_id, ann, bo, cy, .. } = Picnic()
    tab = begin_main(cy, id)
    choose_salad(tab)
    tab.click("Add to the menu")
    bos_tab = bo.open_tab("/potlucks/{id}/menu")
    expect bos_tab.is_visible("By Cy") and not bos_tab.is_visible("Edit Potato salad")
    expect bo.send(Server.dishes.adjust(id, only_dish(cy, id).0, "peanuts", :leave_out)) fails e
      and e.kind is :forbidden

    tab.click("Edit Potato salad")
    tab.paste("Ingredients", "celery,")
    tab.click("Save")
    expect bo.send(Server.dishes.recipe(supper_id, salad_id)).ingredients
      == ingredients(saved_salad)

    bo.send(Server.dishes.adjust(supper_id, salad_id, "mayonnaise", :leave_out))
    ann.send(Server.potlucks.delete(Seen.of(ann.send(Server.potlucks.one(supper_id)))))
    expect only_dish(cy, id).1.ingredients == ingredients("{copied_salad}, celery")
  })
}

test "nothing is offered while there's an ingredient, or for a saved dish" with test_tabs {
  play(() => {
    Picnic { id, bo, .. } = Picnic()
    tab = begin_main(bo, id)
    tab.type("Ingredients", "rice")
    tab.press("enter")
    tab.type("Dish", "Potato salad")
    expect offers(tab).is_empty()
    tab.click("Remove: rice")
    expect offers(tab) == [salad_offer]

    tab.type("Ingredients", "yams")
    tab.press("enter")
    expect offers(tab).is_empty()
    tab.click("Add to the menu")
    (_, added) = only_dish(bo, id)
    expect added.name == "Potato salad" and added.ingredients == ingredients("yams")

    tab.click("Edit Potato salad")
    tab.click("Remove: yams")
    expect offers(tab).is_empty()
    tab.type("Dish", "SAL")
    expect offers(tab).is_empty()
  })
}

test "the longest list comes whole, even names that would be split if they were typed"
    with test_tabs {
  play(() => {
    Picnic { id, supper_id, bo, cy, .. } = Picnic()
    entries = List.filled_by(30, n => "spice,{n}").join("; ")
    rest = List.filled_by(38, n => "herb;{n}").join(", ")
    list: Text = "*stock [{entries}], rub! [{entries}], {rest}"
    _ = bring(bo, supper_id, "Main", "Big salad", list)
    tab = begin_main(cy, id)
    tab.type("Dish", "big")
    tab.click(css(".offers li"))
    wait(2s)
    tab.reload()
    tab.click("Add to the menu")
    expect only_dish(cy, id).1.ingredients == ingredients(list)
  })
}

// ## Keys, and a cook who ignores the offers

test "the arrows and Enter choose an offer, and don't send the form" with test_tabs {
  play(() => {
    Picnic { id, bo, cy, .. } = Picnic()
    _ = bring(cy, id, "Starter", "Potato salad", "yams")
    tab = begin_main(bo, id)
    tab.type("Dish", "SAL")
    expect offers(tab) == ["Potato salad by Cy, at Summer picnic", salad_offer]
    for _ in 0..2 { tab.press("down") }
    expect tab.texts(css(".offers [aria-selected=true]")) == [salad_offer]
    tab.press("enter")
    expect tab.is_focused("Dish")
    expect_salad_in_form(tab, bo.send(Server.potlucks.one(id)).courses[1].id)
  })
}

test "Tab passes the offers by, and Enter alone sends what was typed" with test_tabs {
  play(() => {
    Picnic { id, bo, .. } = Picnic()
    tab = begin_main(bo, id)
    tab.type("Dish", "Salad")
    for _ in 0..2 { tab.press("tab") }
    expect tab.is_focused("Ingredients") and offers(tab) == [salad_offer]
    tab.press_in("Dish", "enter")
    (_, added) = only_dish(bo, id)
    expect added.name == "Salad" and added.ingredients.is_empty()
  })
}

test "offers that never come don't hold up the form" with test_tabs {
  delay = each(0s, 40s)
  play(() => {
    Picnic { id, bo, .. } = Picnic()
    tab = begin_main(bo, id)
    tab.set_network(:lost_request(1000), only: "offers/matching")
    tab.type("Dish", "Salad")
    wait(delay)
    expect not tab.screen().contains("Dismiss")
    tab.click("Add to the menu")
    expect only_dish(bo, id).1.name == "Salad"
  })
}

// Leaving the field enters the ingredient, and a button that moved then would miss the click.
test "the offers don't go between a press and its release" with test_tabs {
  play(() => {
    Picnic { id, bo, .. } = Picnic()
    tab = begin_main(bo, id)
    tab.type("Dish", "Salad")
    tab.type("Ingredients", "yams")
    tab.press("escape")
    tab.point_at("Add to the menu", 20.0, 15.0)
    tab.pointer_down()
    wait(200ms)
    expect offers(tab) == [salad_offer]
    tab.pointer_up()
    expect only_dish(bo, id).1.ingredients == ingredients("yams")
  })
}

// Once the offers go, the ingredients' buttons and "This list is finished" are where they were.
test "the rest of a double click on an offer changes nothing" with test_tabs {
  row = each(2, 4)
  play(() => {
    Picnic { id, supper_id, bo, .. } = Picnic()
    for _ in 0..4 {
      _ = bring(bo, supper_id, "Starter", "Potato salad", saved_salad)
    }

    tab = begin_main(bo, id)
    tab.type("Dish", "SAL")
    offer = css(".offers li:nth-child({row})")
    tab.point_at(offer, 82.0, 10.0)
    tab.double_click(offer)
    expect_salad_in_form(tab, bo.send(Server.potlucks.one(id)).courses[1].id)
  })
}

// ## While the offer is shown

test "the form gets an entry that was saved after its dish was offered" with test_tabs {
  play(() => {
    Picnic { id, supper_id, salad_id, bo, cy, .. } = Picnic()
    tab = begin_main(cy, id)
    tab.type("Dish", "SAL")
    saved = bo.send(Server.dishes.recipe(supper_id, salad_id))
    changed = Recipe { ..saved, ingredients: ingredients("yams, aioli [peanut oil].") }
    _ = bo.send(Server.dishes.update(supper_id, salad_id, Edit.of(saved, changed)))
    tab.click(css(".offers li"))
    tab.click("Add to the menu")
    expect only_dish(cy, id).1.ingredients == ingredients("yams, aioli [peanut oil]")
  })
}

test "an offer that no longer holds is explained and withdrawn, and fills in nothing"
    with test_tabs {
  message = each("isn't finished any more", "taken off the menu", "guest list")
  play(() => {
    Picnic { id, supper_id, salad_id, ann, bo, cy, .. } = Picnic()
    tab = begin_main(cy, id)
    tab.type("Dish", "SAL")
    saved = bo.send(Server.dishes.recipe(supper_id, salad_id))
    unfinishing = Edit.of(saved, Recipe { ..saved, is_finished: false })
    match message {
      "isn't finished any more" =>
        _ = bo.send(Server.dishes.update(supper_id, salad_id, unfinishing))
      "taken off the menu" => bo.send(Server.dishes.remove(supper_id, salad_id, Seen.of(saved)))
      else => ann.send(Server.guests.remove(supper_id, id_of(cy, supper_id)))
    }

    tab.click(css(".offers li"))
    expect tab.screen().contains(message) and offers(tab).is_empty()
    expect tab.value("Dish") == "SAL" and tab.count(css(".advice li")) == 0
  })
}

test "a choice that's slow to come holds the form, and keeps what's entered meanwhile"
    with test_tabs {
  play(() => {
    Picnic { id, bo, .. } = Picnic()
    tab = begin_main(bo, id)
    tab.set_network(:lost_request(3), only: "offers/chosen")
    choose_salad(tab)
    tab.paste("Ingredients", "celery, peanuts")
    tab.click("This list is finished")
    expect tab.is_disabled("Add to the menu")
    wait(20s)
    tab.click("Add to the menu")
    (_, added) = only_dish(bo, id)
    expect added.ingredients == ingredients("{copied_salad}, celery") and not added.is_finished
  })
}

test "a choice that comes after Cancel fills in nothing" with test_tabs {
  play(() => {
    Picnic { id, bo, .. } = Picnic()
    tab = begin_main(bo, id)
    tab.set_network(:lost_request(3), only: "offers/chosen")
    choose_salad(tab)
    tab.click("Cancel")
    tab.click("Add a dish to Main")
    wait(20s)
    expect tab.value("Dish") == "" and tab.count(css(".advice li")) == 0
  })
}
