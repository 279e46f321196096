import test_tabs { css }
import server/scenarios
import ./foods
import ./helpers/accounts { joined }
import ./helpers/dinner { Dinner }
import ./helpers/matching { rules_out }
import ./helpers/steps { avoid, ingredients, invited, planned_by }
import ./helpers/supper { Supper }
import ./main { play }
import ./reading

with scenarios

test "the menu shows each dish, how many it feeds, and who has nothing" with test_tabs {
  play(() => {
    Supper { id, bo, .. } = Supper()
    tab = bo.open_tab("/potlucks/{id}/menu")
    expect tab.texts(css(".dish h3")) == ["Salad", "Lasagna", "Curry", "Crumble", "Sorbet"]
    expect tab.texts(css(".dish .cook")) == ["By Cy", "By Ann", "By you", "By Ann", "By Di"]
    expect tab.texts(css(".dish .badge"))
      == ["Feeds 3 of 5", "Feeds 1 of 5", "Feeds 3 of 5", "Feeds 2 of 5", "Unfinished"]
    expect tab.texts(css(".dish .on-side")) == ["On the side: feta, for Bo and Di"]
    expect tab.texts(css(".dish .may-contain")) == [
      "May contain gluten and dairy",
      "May contain gluten, dairy, and meat",
      "May contain peanuts",
      "May contain gluten and dairy",
    ]
    expect tab.texts(css(".prompt p")) == [
      "Nothing here for Di and Ed. A dish without gluten, dairy, or nuts would fix that.",
      "Nothing here for Cy and Ed. A dish without peanuts, meat, nuts, or gluten would fix that.",
      "Nothing here for Bo, Di, and Ed. A dish without dairy, gluten, or nuts would fix that.",
    ]
  })
}

test "an empty course asks for a dish without each thing that its guests avoid, once" {
  play(() => {
    ann = joined("Ann")
    id = planned_by(ann)
    avoid(ann, ["🥜", "Eggs", "?"])
    avoid(invited("Bo", ann, id), ["🦐", "egg", "🥜", "!"])
    expect ann.send(Server.menu.whole(id)).courses[0].they_avoid == ["🥜", "egg", "?", "🦐", "!"]
  })
}

test "restrictions that begin alike are both asked for" with test_tabs {
  play(() => {
    Dinner { id, ann, bo } = Dinner([("Cy", "red wine")])
    avoid(bo, ["red meat"])
    expect ann.open_tab("/potlucks/{id}/menu").texts(css(".prompt p"))
      == ["Nothing here for Ann, Bo, and Cy. A dish without red meat or red wine would fix that."]
  })
}

// Otherwise a cook could bring just what was asked for, and still leave someone hungry.
test "names that the menu takes for one food rule out the same foods" {
  var ruled_out = Map<same_name.FoodKey, List<Text>>()
  for food in pantry.names {
    for name in [
      food,
      "{food}s",
      food.upper_ascii(),
      "red {food}",
      "{food} and kiwi",
      "kiwi, {food}",
    ] {
      terms = reading.restriction(name).filter(term => foods.named(term) is not none)
      expect ruled_out.get_or_insert(food_key(name), terms) == terms
    }
  }
}

test "a buffet card lists a finished dish's ingredients, and never half a list" with test_tabs {
  play(() => {
    Supper { id, bo, .. } = Supper()
    tab = bo.open_tab("/potlucks/{id}/cards")
    expect tab.texts(css(".buffet-card h2")) == ["Salad", "Lasagna", "Curry", "Crumble", "Sorbet"]
    expect tab.texts(css(".buffet-card:first-child p")) == [
      "tomatoes, cucumber, croutons, sumac",
      "On the side: feta",
      "May contain gluten and dairy",
      "Ask Cy about croutons and sumac.",
    ]
    expect tab.texts(css(".buffet-card:last-child p"))
      == ["Its ingredient list isn't finished. Please ask Di."]
  })
}

// The menu's claims share `common_terms` with the code, so they'd miss a slip in it.
test "a card warns of just the common foods that would rule its dish out" {
  for food in pantry.names {
    recipe = Recipe { name: "Bowl", course_id: "", ingredients: ingredients(food) }
    expect common_foods_in(spread.read_dish("", "", recipe))
      == pantry.commonly_avoided.filter(avoided => rules_out(avoided, food))
  }
}
