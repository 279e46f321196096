import tasks
import test_tabs { css }
import server/scenarios { TestClient }
import ./helpers/accounts { joined }
import ./helpers/dinner { Dinner }
import ./helpers/matching { rules_out }
import ./helpers/steps { avoid }
import ./main { play }

with scenarios

test "a guest ticks and types what they avoid, and sees how that's understood" with test_tabs {
  play(() => {
    (ann, bo) = (joined("Ann"), joined("Bo"))
    tab = ann.open_tab("/avoid")
    tab.click("peanuts")
    tab.type("Anything else", "durian")
    tab.press("enter")
    tab.click("Also rules out 10 foods")
    expect tab.texts(css(".explanations li small")) == [
      "granola, groundnuts, legumes, nougat, nut butter, nuts, peanut butter, peanut butter cups, praline, and satay",
      "We don't know all of this. It will only match an ingredient that has the same word, so check the spelling.",
    ]
    tab.click("Save")
    expect ann.send(Server.diets.mine()) == some(["peanuts", "durian"])
    expect bo.send(Server.diets.mine()) is none

    tab.visit("/avoid")
    tab.click("peanuts")
    tab.click("Save")
    expect ann.send(Server.diets.mine()) == some(["durian"])
  })
}

test "the form says to name the food itself, since a product doesn't rule out its source"
    with test_tabs {
  expect not rules_out("tahini", "sesame") and rules_out("sesame", "tahini")
  play(() => {
    tab = joined("Ann").open_tab("/avoid")
    expect tab.has_text(css("form"), "Name the food itself, since tahini doesn't rule out sesame.")
  })
}

test "a food isn't dropped from a restriction, unless it's part of another's name" {
  (avoided, dish, standing) = each(
    ("vegan no oil", "rice, olive oil", "gap"),
    ("oil-free vegan", "rice, olive oil", "gap"),
    ("salt oil sugar", "rice, olive oil", "gap"),
    ("vegan (no oil)", "rice, olive oil", "gap"),
    ("vegan", "rice, olive oil", "filled"),
    ("peanut oil", "rice, olive oil", "filled"),
    ("nut allergy", "rice, olive oil", "filled"),
    ("soy milk", "rice, milk", "filled"),
    ("eggs soy milk", "rice, milk", "gap"),
  )
  play(() => {
    dinner = Dinner([("Cy", avoided)])
    _ = dinner.cook("Rice", dish)
    expect dinner.standings() == "Ann filled, Cy {standing}"
  })
}

test "an oil whose source the pantry lacks rules out every oil" {
  (dish, standings) = each(
    ("rice, olive oil", "Cy gap, Di filled"),
    ("rice, carrots", "Cy to_check, Di filled"),
    ("rice, sesame", "Cy to_check, Di gap"),
  )
  play(() => {
    dinner = Dinner([("Cy", "palm oil"), ("Di", "sesame oil")])
    _ = dinner.cook("Bowl", dish)
    expect dinner.standings() == "Ann filled, {standings}"
  })
}

test "an apostrophe or an amount leaves no doubt, but an unknown word or cups after a food do" {
  (dish, standings) = each(
    ("2 cups rice, lamb's lettuce", "Cy filled, Di to_check, Ed filled"),
    ("rice, milk", "Cy gap, Di gap, Ed filled"),
    ("rice cups", "Cy to_check, Di to_check, Ed to_check"),
  )
  play(() => {
    dinner = Dinner([("Cy", "I'm vegan"), ("Di", "can't eat cow's milk"), ("Ed", "lamb")])
    _ = dinner.cook("Bowl", dish)
    expect dinner.standings() == "Ann filled, {standings}"
  })
}

test "a restriction is saved even if Enter wasn't pressed after it" with test_tabs {
  play(() => {
    ann = joined("Ann")
    tab = ann.open_tab("/avoid")
    tab.type("Anything else", "kiwi")
    tab.click("Save")
    expect ann.send(Server.diets.mine()) == some(["kiwi"])
  })
}

test "Enter keeps what was typed, and doesn't swap it for a suggestion" with test_tabs {
  play(() => {
    ann = joined("Ann")
    tab = ann.open_tab("/avoid")
    tab.type("Anything else", "egg")
    expect tab.is_visible("eggnog")
    tab.press("enter")
    tab.click("Save")
    expect ann.send(Server.diets.mine()) == some(["egg"])
  })
}

test "a guest is asked what they avoid until they answer, even with nothing" with test_tabs {
  play(() => {
    ann = joined("Ann")
    tab = ann.open_tab("/")
    tab.click("Say what you avoid")
    tab.click("Save")
    expect tab.address() == "/" and not tab.is_visible("Say what you avoid")
    expect ann.send(Server.diets.mine()) == some([])
  })
}

test "a screen that's out of date can't wipe out an allergy" {
  play(() => {
    ann = joined("Ann")
    avoid(ann, ["peanuts"])
    _ = ann.send(Server.diets.save(DietChange { was: [], now: ["eggs"] }))
    expect ann.send(Server.diets.mine()) == some(["eggs", "peanuts"])
  })
}

test "a food that two screens add is listed once, whatever its case" {
  play(() => {
    ann = joined("Ann")
    avoid(ann, ["kiwi"])
    _ = ann.send(Server.diets.save(DietChange { was: [], now: [each("kiwi", "Kiwi")] }))
    expect ann.send(Server.diets.mine()) == some(["kiwi"])
  })
}

test "three screens that save at once each get their change" {
  play(() => {
    ann = joined("Ann")
    avoid(ann, ["dairy"])
    lists: List<List<Text>> = [["dairy", "eggs"], ["dairy", "soy"], ["kiwi"]]
    simulate(only: [], () => {
      _ = tasks.map_index(3, i => {
        ann.post_call(Server.diets.save(DietChange { was: ["dairy"], now: lists[i] }))
      })

      expect ann.send(Server.diets.mine())?.sorted() == some(["eggs", "kiwi", "soy"])
    })
  })
}

test "a list that doesn't fit is refused, and not cut short" {
  play(() => {
    ann = joined("Ann")
    expect avoid(ann, ["eggs", each(" ", "x".repeat(61))]) fails e
      and e.message.contains("60 characters")
    expect avoid(ann, List.filled_by(41, n => "food {n}")) fails e
      and e.message == "You can list up to 40 ingredients."
    expect ann.send(Server.diets.mine()) is none
  })
}
