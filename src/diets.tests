import server/scenarios
import ./helpers/accounts { joined }
import ./helpers/dinner { Dinner }
import ./helpers/steps { avoid }
import ./main { play }

with scenarios

test "a food isn't dropped from a restriction, unless it's part of another's name" {
  (avoided, dish, standing) = each(
    ("vegan no oil", "rice, olive oil", "gap"),
    ("oil-free vegan", "rice, olive oil", "gap"),
    ("salt oil sugar", "rice, olive oil", "gap"),
    ("vegan (no oil)", "rice, olive oil", "gap"),
    ("vegan", "rice, olive oil", "filled"),
    ("peanut oil", "rice, olive oil", "filled"),
    ("nut allergy", "rice, olive oil", "filled"),
    ("soy milk", "rice, milk", "filled"),
    ("eggs soy milk", "rice, milk", "gap"),
  )
  play(() => {
    dinner = Dinner([("Cy", avoided)])
    _ = dinner.cook("Rice", dish)
    expect dinner.standings() == "Ann filled, Cy {standing}"
  })
}

test "an oil whose source the pantry lacks rules out every oil" {
  (dish, standings) = each(
    ("rice, olive oil", "Cy gap, Di filled"),
    ("rice, carrots", "Cy to_check, Di filled"),
    ("rice, sesame", "Cy to_check, Di gap"),
  )
  play(() => {
    dinner = Dinner([("Cy", "palm oil"), ("Di", "sesame oil")])
    _ = dinner.cook("Bowl", dish)
    expect dinner.standings() == "Ann filled, {standings}"
  })
}

test "an apostrophe or an amount leaves no doubt, but an unknown word or cups after a food do" {
  (dish, standings) = each(
    ("2 cups rice, lamb's lettuce", "Cy filled, Di to_check, Ed filled"),
    ("rice, milk", "Cy gap, Di gap, Ed filled"),
    ("rice cups", "Cy to_check, Di to_check, Ed to_check"),
  )
  play(() => {
    dinner = Dinner([("Cy", "I'm vegan"), ("Di", "can't eat cow's milk"), ("Ed", "lamb")])
    _ = dinner.cook("Bowl", dish)
    expect dinner.standings() == "Ann filled, {standings}"
  })
}

test "a list that doesn't fit is refused, and not cut short" {
  play(() => {
    ann = joined("Ann")
    expect avoid(ann, ["eggs", each(" ", "x".repeat(61))]) fails e
      and e.message.contains("60 characters")
    expect avoid(ann, List.filled_by(41, n => "food {n}")) fails e
      and e.message == "You can list up to 40 ingredients."
    expect ann.send(Server.diets.mine()) is none
  })
}
