import test_tabs { css }
import server/scenarios
import ./main { play }
import ./supper { Supper }

with scenarios

test "the menu shows each dish, how many it feeds, and who has nothing" with test_tabs {
  play(() => {
    Supper { id, bo, .. } = Supper()
    tab = bo.open_tab("/potlucks/{id}/menu")
    expect tab.texts(css(".dish h3")) == ["Salad", "Lasagna", "Curry", "Crumble", "Sorbet"]
    expect tab.texts(css(".dish .cook")) == ["By Cy", "By Ann", "By you", "By Ann", "By Di"]
    expect tab.texts(css(".dish .badge"))
      == ["Feeds 3 of 5", "Feeds 1 of 5", "Feeds 3 of 5", "Feeds 2 of 5", "Unfinished"]
    expect tab.texts(css(".dish .on-side")) == ["On the side: feta, for Bo and Di"]
    expect tab.texts(css(".dish .may-contain")) == [
      "May contain gluten and dairy",
      "May contain gluten, dairy, and meat",
      "May contain peanuts",
      "May contain gluten and dairy",
    ]
    expect tab.texts(css(".prompt p")) == [
      "Nothing here for Di and Ed. A dish without gluten, dairy, or nuts would fix that.",
      "Nothing here for Cy and Ed. A dish without peanuts, meat, nuts, or gluten would fix that.",
      "Nothing here for Bo, Di, and Ed. A dish without dairy, gluten, or nuts would fix that.",
    ]
  })
}
