import test_tabs { css }
import server/scenarios
import ../helpers/dinner { Dinner }
import ../helpers/steps { ingredients }
import ../helpers/supper { Supper }
import ../main { play }

with scenarios

test "a cook sees whom a new dish would feed, and it counts once it's finished" with test_tabs {
  play(() => {
    Supper { id, bo, .. } = Supper()
    tab = bo.open_tab("/potlucks/{id}/menu")
    tab.click("Add a dish to Dessert")
    tab.type("Dish", "Fool")
    tab.paste("Ingredients", "rhubarb, cream, pistachios, elderflower")
    expect tab.is_visible("Once finished, it feeds 2 of 5 guests")
    expect tab.texts(css(".advice small")) == [
      "Avoided by Bo and Di",
      "Leaving it out closes 2 gaps",
      "Avoided by Ed",
      "Leaving it out closes 1 gap",
      "We can't tell what's in this. Check its spelling, or list what it's made of.",
    ]

    tab.click("pistachios on the side")
    expect tab.is_visible("Once finished, it feeds 3 of 5 guests")
    tab.click("Add to the menu")
    expect tab.texts(css(".dish .badge")).last() == "Unfinished"

    tab.click("Edit Fool")
    tab.click("This list is finished")
    expect tab.is_visible("It feeds 3 of 5 guests") and tab.is_checked("pistachios on the side")
    tab.click("Save")
    expect tab.texts(css(".dish .badge")).last() == "Feeds 3 of 5"
  })
}

test "the preview takes the place of the saved dish, which its cook can remove" with test_tabs {
  play(() => {
    Supper { id, bo, .. } = Supper()
    tab = bo.open_tab("/potlucks/{id}/menu")
    expect not tab.is_visible("Edit Lasagna")
    tab.click("Edit Curry")
    tab.type("Ingredients", "ghee")
    tab.press("enter")

    // Bo and Di can eat the curry that's saved, but would lose it to the ghee.
    expect tab.texts(css(".advice li:last-child small"))
      == ["Avoided by Bo and Di", "Leaving it out closes 2 gaps"]
    tab.click("Remove dish")
    tab.click("Remove")
    expect tab.texts(css(".dish h3")) == ["Salad", "Lasagna", "Crumble", "Sorbet"]
  })
}

test "a draft's tick counts for nothing until there's an entry" {
  play(() => {
    Dinner { id, bo, .. } = Dinner([("Di", "soy")])
    preview = bo.send(Server.menu.preview(id, none, "", ingredients("mayonnaise [].")))
    expect preview == bo.send(Server.menu.preview(id, none, "", ingredients("mayonnaise")))
  })
}
