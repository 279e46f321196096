// What people have entered and not yet saved.
import test_tabs { css }
import server/scenarios { wait }
import ./dishes
import ./main { play }
import ./supper { Supper }
import ./diets

with scenarios

test "a list of ingredients survives a reload" with test_tabs {
  play(() => {
    Supper { id, bo, curry_id, .. } = Supper()
    tab = bo.open_tab("/potlucks/{id}/menu/{curry_id}/edit")
    tab.paste("Ingredients", "cashews, ghee")
    tab.click("cashews on the side")
    wait(2s)
    tab.reload()
    tab.click("Save")
    expect bo.send(Server.dishes.recipe(id, curry_id)).ingredients
      == dishes.ingredients("chickpeas, coconut milk, peanuts, rice, *cashews, ghee")
  })
}

test "a list of restrictions survives a reload" with test_tabs {
  play(() => {
    bo = Supper().bo
    tab = bo.open_tab("/avoid")
    tab.click("sesame")
    tab.paste("Anything else", "kiwi, mustard")
    wait(2s)
    tab.reload()
    tab.click("Save")
    expect bo.send(Server.diets.mine()) == some(["dairy", "sesame", "kiwi", "mustard"])
  })
}
