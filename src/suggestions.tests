import test_tabs { css }
import server/scenarios
import ./dishes
import ./helpers/steps { gaps, ingredients }
import ./helpers/supper { Supper }
import ./main { play }

with scenarios

test "changes are ranked by the gaps they close, and a cook can make theirs" with test_tabs {
  play(() => {
    Supper { id, bo, .. } = Supper()
    tab = bo.open_tab("/potlucks/{id}")
    expect tab.count(css(".suggestion")) == 3
    tab.click("Show all 6")
    expect tab.texts(css(".suggestion p")) == [
      "Leave peanuts out of your Curry",
      "Leave croutons out of Cy's Salad",
      "Leave beef out of Ann's Lasagna",
      "Leave butter out of Ann's Crumble",
      "Leave pasta out of Ann's Lasagna",
      "Leave flour out of Ann's Crumble",
    ]
    expect tab.texts(css(".suggestion .count b")) == ["2", "2", "1", "1", "1", "1"]
    expect tab.texts(css(".suggestion .effect"))[..2]
      == ["Feeds Cy and Ed. That makes a whole meal for Cy.", "Feeds Di and Ed."]
    expect tab.texts(css(".suggestion .doubt")) == [
      "The dish would be to check for Di and Ed.",  // The salad has sumac.
      "The dish would be to check for Cy.",         // The lasagna has pasta.
    ]
    expect tab.count(css(".suggestion button")) == 3

    (button, left) = each(
      ("Leave peanuts out of Curry", "chickpeas, coconut milk, rice"),
      ("Serve peanuts on the side of Curry", "chickpeas, coconut milk, *peanuts, rice"),
    )
    curry_id = bo.send(Server.suggestions.ranked(id))[0].dish_id
    tab.click(button)
    tab.click("I'll do that")
    expect tab.is_visible("2 of 5 guests can put together a whole meal")
    expect bo.send(Server.dishes.recipe(id, curry_id)).ingredients == ingredients(left)
  })
}

test "a cook's own changes are shown however low they rank" with test_tabs {
  play(() => {
    Supper { id, ann, .. } = Supper()
    expect ann.open_tab("/potlucks/{id}").count(css(".suggestion")) == 6
  })
}

test "making a change closes just the gaps that it promised" {
  play(() => {
    Supper { id, ann, bo, cy, .. } = Supper()
    before = gaps(ann, id)
    Suggestion { dish_id, ingredient, cook_name, fed, .. } =
      copy ann.send(Server.suggestions.ranked(id))[each(0..6)]
    cook = match cook_name {
      "Bo" => bo
      "Cy" => cy
      else => copy ann
    }

    cook.send(Server.dishes.adjust(id, dish_id, ingredient, each(:leave_out, :serve_on_side)))
    after = gaps(ann, id)
    expect before.filter(gap => not after.has(gap)).map(gap => gap.0) == fed
    expect after.size == before.size - fed.size
  })
}

test "only the cook can make a change, and only while it makes sense" {
  play(() => {
    Supper { id, ann, bo, curry_id, .. } = Supper()
    expect ann.send(Server.dishes.adjust(id, curry_id, "peanuts", :serve_on_side)) fails e
      and e.kind is :forbidden
    for name in ["peanuts", "rice", "chickpeas"] {
      bo.send(Server.dishes.adjust(id, curry_id, name, :leave_out))
    }

    expect bo.send(Server.dishes.adjust(id, curry_id, "peanuts", :leave_out)) fails e
      and e.message == "“peanuts” isn't in that dish any more."
    expect bo.send(Server.dishes.adjust(id, curry_id, "coconut milk", :leave_out)) fails e
      and e.message.contains("at least one ingredient")
  })
}
