// Ingredients that a dish can't do without.
import test_tabs { css }
import server/scenarios { kill, start }
import ./dinner { Dinner }
import ./main { play }
import ./suggestions { gaps }

with scenarios

// Returns the potluck and the dish's id.
fn roast_dinner(list: Str) -> (Dinner, Text) {
  dinner = Dinner([("Cy", "garlic"), ("Di", "vegetarian")])
  roast = dinner.cook("Roast chicken", list)
  (dinner, roast)
}

test "an essential ingredient gets no suggestion or advice until it's unticked" with test_tabs {
  play(() => {
    (Dinner { id, ann, bo }, roast) = roast_dinner("chicken, garlic, salt")
    both: List<Text> = [
      "Leave chicken out of your Roast chicken",
      "Leave garlic out of your Roast chicken",
    ]
    tab = bo.open_tab("/potlucks/{id}")
    expect tab.texts(css(".suggestion p")) == both
    tab.click(css(".suggestion:first-child button", text: "It's essential"))
    expect tab.texts(css(".suggestion p")) == both[1..]

    if each(false, true) {
      kill()
      start([])
      tab.reload()
    }

    expect tab.texts(css(".suggestion p")) == both[1..]
    expect tab.texts(css(".suggestion .effect")) == ["Feeds Cy. That makes a whole meal for Cy."]
    expect gaps(ann, id) == [("Cy", "Main"), ("Di", "Main")]

    tab.visit("/potlucks/{id}/menu/{roast}/edit")
    expect tab.is_checked("chicken is essential") and not tab.is_checked("garlic is essential")
    expect tab.texts(css(".advice small"))
      == ["Avoided by Di", "Avoided by Cy", "Leaving it out closes 1 gap"]

    tab.click("chicken is essential")
    tab.click("Save")
    tab.visit("/potlucks/{id}")
    expect tab.texts(css(".suggestion p")) == both
  })
}
