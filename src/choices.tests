import test_tabs { css }
import server/scenarios
import ./helpers/dinner { Dinner }
import ./helpers/supper { Supper }
import ./main { play }
import ./suggestions

with scenarios

test "a plate says what to take, what to skip, and why the rest is out" with test_tabs {
  play(() => {
    Supper { id, bo, .. } = Supper()
    tab = bo.open_tab("/potlucks/{id}")
    tab.click(css(".setting", showing: "Bo"))
    expect tab.is_visible("Your plate") and tab.is_visible("Change what I avoid")
    expect tab.texts(css(".on-plate b")) == ["Salad", "Curry"]
    expect tab.texts(css(".on-plate small"))
      == ["Skip the feta on the side.", "Ask Cy about croutons and sumac, which we couldn't check."]
    expect tab.texts(css(".ruled-out span")) == ["Lasagna", "Crumble", "Sorbet"]
    expect tab.texts(css(".ruled-out small"))
      == ["Has mozzarella.", "Has butter.", "Its ingredient list isn't finished."]
    expect tab.texts(css(".course:has(.badge) h3")) == ["Starter", "Dessert"]
    expect tab.texts(css(".course .badge")) == ["To check", "Nothing to eat yet"]
  })
}

test "another guest's plate can be read, even before they've answered" with test_tabs {
  play(() => {
    Supper { id, bo, .. } = Supper()
    tab = bo.open_tab("/potlucks/{id}")
    tab.click(css(".setting", showing: "Di"))
    expect tab.is_visible("Avoids gluten and dairy.") and not tab.is_visible("Change what I avoid")
    expect tab.texts(css(".ruled-out small"))[..2] == ["Has croutons.", "Has pasta and mozzarella."]

    tab.click("All plates")
    tab.click(css(".setting", showing: "Flo"))
    expect tab.is_visible("Hasn't answered") and tab.count(css(".course")) == 0
  })
}

test "someone who eats everything has nothing to skip or ask about" with test_tabs {
  play(() => {
    Supper { id, ann, .. } = Supper()
    tab = ann.open_tab("/potlucks/{id}")
    tab.click(css(".setting", showing: "Ann"))
    expect tab.texts(css(".on-plate")) == ["Salad", "Lasagna", "Curry", "Crumble"]
  })
}

test "a dish is struck out if the guest would skip all of it, and no change is suggested"
    with test_tabs {
  play(() => {
    dinner = Dinner([("Cy", "dairy")])
    _ = dinner.cook("Cheese board", "*brie, *feta")
    expect dinner.standings() == "Ann filled, Cy gap"
    expect dinner.bo.send(Server.suggestions.ranked(dinner.id)).is_empty()
    expect dinner.open_plate("Cy").texts(css(".ruled-out span, .ruled-out small"))
      == ["Cheese board", "Nothing is left without the brie and feta."]
  })
}
