// The field for a list of foods, and what it does with a name that's already listed.
import test_tabs { BrowserTab, css }
import unicode
import server/scenarios { wait }
import ./diets
import ./helpers/dinner { Dinner }
import ./helpers/steps { avoid, ingredients }
import ./main { play }

with scenarios, test_tabs

fn enter(tab: BrowserTab, field: Str, text: Str) {
  tab.type(field, text)
  tab.press("enter")
}

test "entering an ingredient again changes nothing, and a suggestion can still be chosen" {
  is_clicked = each(false, true)
  play(() => {
    dinner = Dinner([])
    list = "potatoes, lemon, *butter, chicken, rice"
    bake = dinner.cook("Bake", list)
    tab = dinner.bo.open_tab("/potlucks/{dinner.id}/menu/{bake}/edit")
    for name in ["lemon", "butter", "chicken", "rice"] { enter(tab, "Ingredients", name) }
    tab.click("Save")
    expect dinner.saved(bake) == ingredients(list)

    tab.click("Edit Bake")
    tab.type("Ingredients", "lemon")
    if is_clicked {
      tab.click(css("[role=option]", text: "lemon curd"))
    } else {
      tab.press("down")
      tab.press("enter")
    }

    tab.click("Save")
    expect dinner.saved(bake) == ingredients("{list}, lemon curd")
  })
}

test "entering a restriction or an entry again changes nothing" {
  play(() => {
    dinner = Dinner([])
    avoid(dinner.bo, ["onions"])
    tab = dinner.bo.open_tab("/avoid")
    enter(tab, "Anything else", "onions")
    tab.click("Save")
    expect dinner.bo.send(Server.diets.mine()) == some(["onions"])

    salad = dinner.cook("Salad", "dressing [lemon; salt].")
    tab.visit("/potlucks/{dinner.id}/menu/{salad}/edit")
    tab.click("Contents of dressing")
    enter(tab, "What's in dressing", "lemon")
    tab.click("Save")
    expect dinner.saved(salad) == ingredients("dressing [lemon; salt].")
  })
}

test "entering a name again doesn't reorder a list, or leave it unsaved" {
  (field, typed) = each(
    ("Anything else", "onions"),
    ("Anything else", "Dairy"),
    ("Ingredients", "rice"),
    ("What's in dressing", "lemon"),
  )
  play(() => {
    dinner = Dinner([])
    avoid(dinner.bo, ["onions", "dairy"])
    dish = dinner.cook("Salad", "rice, dressing [lemon; salt].")
    is_dish = field != "Anything else"
    tab = dinner.bo.open_tab(
      if is_dish { "/potlucks/{dinner.id}/menu/{dish}/edit" } else { "/avoid" }
    )
    if is_dish { tab.click("Contents of dressing") }
    enter(tab, field, typed)
    wait(2s)
    tab.reload()
    expect not tab.has_text(css("form"), "hasn't been saved")
    tab.click("Save")
    expect dinner.bo.send(Server.diets.mine()) == some(["onions", "dairy"])
  })
}

test "a name that's corrected back to itself stays as it was, and its case can be corrected" {
  (typed, expected) =
    each(("lemon", "rice, *lemon [salt]."), ("Lemon", "rice, Lemon [salt]"), ("Rice", "rice"))
  play(() => {
    dinner = Dinner([])
    bowl = dinner.cook("Bowl", "rice, *lemon [salt].")
    tab = dinner.bo.open_tab("/potlucks/{dinner.id}/menu/{bowl}/edit")
    tab.press_in("Ingredients", "backspace")
    tab.type("Ingredients", "lem")
    enter(tab, "Ingredients", typed)
    tab.click("Save")
    expect dinner.saved(bowl) == ingredients(expected)
  })
}

test "an accent or a plural makes another ingredient, but case doesn't" {
  play(() => {
    dinner = Dinner([])
    bowl = dinner.cook("Bowl", "rice")
    five = ingredients("rice, jalapeño, jalapeno, egg, eggs")
    tab = dinner.bo.open_tab("/potlucks/{dinner.id}/menu/{bowl}/edit")
    tab.paste("Ingredients", "jalapeño, jalapeno, egg, eggs,")
    tab.click("Save")
    expect dinner.saved(bowl) == five

    tab.click("Edit Bowl")
    tab.paste("Ingredients", "Salt, salt,")
    tab.click("Save")
    expect tab.has_text(css("form"), "“salt” is listed twice.") and dinner.saved(bowl) == five
  })
}

// ## Every field for foods

table Field   | label: Str {
  ingredients | "Ingredients"
  contents    | "What's in sauce"
  avoided     | "Anything else"
}

// Each is part of a longer name in the pantry. Only what I avoid has a box for fish.
type Food = lemon | rice | fish
type Spelling = lower | upper | padded
type Ending = enter | comma | leave
data Typing { food: Food, spelling: Spelling, ending: Ending }
type Typings = List<Typing> where it.size <= 5

fn Typing.text(self) -> Text {
  match @spelling {
    :lower => @food.name
    :upper => @food.name.upper_ascii()
    :padded => " {@food.name}\u{a0}"
  }
}

// Each list starts with lemon.
fn check_typing(field: Field, typings: [Typing]) {
  dinner = Dinner([])
  avoid(dinner.bo, ["lemon"])
  dish = dinner.cook("Bowl", "*lemon [salt]., sauce! [lemon].")
  tab = dinner.bo.open_tab(
    if field is :avoided { "/avoid" } else { "/potlucks/{dinner.id}/menu/{dish}/edit" }
  )
  if field is :contents { tab.click("Contents of sauce") }

  var added = List<Text>()
  for typing in typings {
    tab.type(field.label, typing.text())
    match typing.ending {
      :enter => tab.press("enter")
      :comma => tab.press(",")
      :leave => tab.press("tab")
    }

    expect tab.value(field.label) == ""
    if typing.food is not :lemon and not added.has(typing.food.name) {
      added.push(typing.food.name)
    }
  }

  tab.click("Save")
  saved = dinner.saved(dish)
  expect saved[0] == ingredients("*lemon [salt].")[0]
    and saved[1].is_essential
    and saved[1].is_complete
  listed: List<Text> = match field {
    :ingredients => saved.map(it => Text(it.name)).filter(name => name != "sauce")
    :contents => saved[1].contents.map(entry => Text(entry))
    :avoided => dinner.bo.send(Server.diets.mine()) else []
  }

  expect listed.map(name => unicode.name_key(name)).sorted() == (added + ["lemon"]).sorted()
}

test "a list gains just the foods that are typed, once each" (field: Field, typings: Typings) {
  set_time_limit(4m)
  play(() => check_typing(field, typings))
}
