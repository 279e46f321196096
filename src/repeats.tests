// Entering a food that's already in a list.
import test_tabs { BrowserTab, css }
import server/scenarios
import ./dinner { Dinner }
import ./diets { avoid }
import ./dishes { ingredients }
import ./main { play }

with scenarios, test_tabs

fn enter(tab: BrowserTab, field: Str, text: Str) {
  tab.type(field, text)
  tab.press("enter")
}

test "entering an ingredient again changes nothing, and a suggestion can still be chosen" {
  is_clicked = each(false, true)
  play(() => {
    dinner = Dinner([])
    list = "potatoes, lemon, *butter, chicken, rice"
    bake = dinner.cook("Bake", list)
    tab = dinner.bo.open_tab("/potlucks/{dinner.id}/menu/{bake}/edit")
    for name in ["lemon", "butter", "chicken", "rice"] { enter(tab, "Ingredients", name) }
    tab.click("Save")
    expect dinner.saved(bake) == ingredients(list)

    tab.click("Edit Bake")
    tab.type("Ingredients", "lemon")
    if is_clicked {
      tab.click(css("[role=option]", text: "lemon curd"))
    } else {
      tab.press("down")
      tab.press("enter")
    }

    tab.click("Save")
    expect dinner.saved(bake) == ingredients("{list}, lemon curd")
  })
}

test "entering a restriction or an entry again changes nothing" {
  play(() => {
    dinner = Dinner([])
    avoid(dinner.bo, ["onions"])
    tab = dinner.bo.open_tab("/avoid")
    enter(tab, "Anything else", "onions")
    tab.click("Save")
    expect dinner.bo.send(Server.diets.mine()) == some(["onions"])

    salad = dinner.cook("Salad", "dressing [lemon; salt].")
    tab.visit("/potlucks/{dinner.id}/menu/{salad}/edit")
    tab.click("Contents of dressing")
    enter(tab, "What's in dressing", "lemon")
    tab.click("Save")
    expect dinner.saved(salad) == ingredients("dressing [lemon; salt].")
  })
}
