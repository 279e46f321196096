// What people have entered and not yet saved.
import test_tabs { css }
import server/scenarios { wait }
import ./diets
import ./dishes
import ./helpers/accounts { joined }
import ./helpers/steps { ingredients }
import ./helpers/supper { Supper }
import ./main { play }
import ./potlucks

with scenarios

test "a list of ingredients survives a reload" with test_tabs {
  play(() => {
    Supper { id, bo, curry_id, .. } = Supper()
    tab = bo.open_tab("/potlucks/{id}/menu/{curry_id}/edit")
    tab.paste("Ingredients", "cashews, ghee")
    tab.click("cashews on the side")
    wait(2s)
    tab.reload()
    tab.click("Save")
    expect bo.send(Server.dishes.recipe(id, curry_id)).ingredients
      == ingredients("chickpeas, coconut milk, peanuts, rice, *cashews, ghee")
  })
}

test "a new dish survives a reload, and is forgotten once it's added or canceled" with test_tabs {
  play(() => {
    Supper { id, bo, .. } = Supper()
    tab = bo.open_tab("/potlucks/{id}/menu")
    tab.click("Add a dish to Dessert")
    tab.type("Dish", "Fool")
    tab.paste("Ingredients", "rhubarb, cream")
    wait(2s)
    tab.reload()
    expect tab.value("Dish") == "Fool" and tab.count(css(".advice li")) == 2

    tab.click(each("Add to the menu", "Cancel"))
    tab.click("Add a dish to Dessert")
    expect tab.value("Dish") == "" and tab.count(css(".advice li")) == 0
  })
}

test "a new potluck survives a reload, with its courses" with test_tabs {
  play(() => {
    ann = joined("Ann")
    tab = ann.open_tab("/new")
    tab.type("Name", "Feast")
    tab.type("Date", "2027-03-13")
    tab.paste("Courses", "Cheese, Coffee")
    tab.click("Remove: Side")
    wait(2s)
    tab.reload()
    tab.click("Create potluck")
    expect ann.send(Server.potlucks.mine()) is [feast]
      and feast.occasion.title == "Feast"
      and feast.courses.map(it => it.name) == ["Starter", "Main", "Dessert", "Cheese", "Coffee"]
  })
}
