// What a guest's plate says, given what they avoid and the potluck's only dish. reading.tests
// tries many more names, without a server.
import test_tabs { css }
import server/scenarios
import ./helpers/dinner { Dinner, one_bowl }
import ./main { play }

with scenarios, test_tabs

table Verdict | shown: Str {
  filled      | "A whole meal"
  to_check    | "A whole meal; Check Main"
  gap         | "Nothing to eat"
}

fn expect_plate(avoids: List<Text>, list: Str, verdict: Verdict) {
  play(() => {
    dinner = one_bowl(avoids, list)
    tab = dinner.bo.open_tab("/potlucks/{dinner.id}")
    expect tab.texts(css(".setting:first-child small")).join("; ") == verdict.shown
  })
}

// ## Ingredients

test "a prepared food leaves a gap for a guest who avoids what it often has" {
  (food, avoided) = each(
    ("peanut butter cups", "dairy"),
    ("fried chicken", "gluten"),
    ("marinara", "garlic"),
    ("nougat", "eggs"),
    ("tapenade", "olives"),
  )
  expect_plate([avoided], "rice, {food}", :gap)
}

test "a plain food leaves a gap for a guest who avoids what it's made of" {
  (food, avoided) = each(
    ("cheddar", "casein"),
    ("triticale", "wheat"),
    ("ghee", "butter"),
    ("vegetable oil", "soy"),
  )
  expect_plate([avoided], "rice, {food}", :gap)
}

test "a prepared food is to check even if its name sounds plain" {
  (avoided, food) = each(("vegetarian", "canned chili"), ("gluten", "chicken powder"))
  expect_plate([avoided], "rice, {food}", :to_check)
}

test "gluten-free flour counts however it's described, unless it's one of two" {
  (flour, verdict) = each(
    ("gluten-free all-purpose flour", Verdict.to_check),
    ("gluten-free plain flour", Verdict.to_check),
    ("gluten-free or plain flour", Verdict.gap),
  )
  expect_plate(["gluten"], "apples, {flour}", verdict)
}

test "peanut butter that's free of sugar still has peanuts" {
  expect_plate(["peanuts"], "rice, peanut butter free of sugar", :gap)
}

test "vegetables that are named after butter and oysters have neither" {
  (list, verdict) = each(
    ("butter beans, butter lettuce, oyster mushrooms", Verdict.filled),
    ("butter, beans", Verdict.gap),
  )
  expect_plate(["dairy", "shellfish"], list, verdict)
}

test "a food is found inside a longer word by how it's spelled" {
  (avoided, food, verdict) = each(
    ("vegan", "honeycomb", Verdict.gap),
    ("gluten", "barleycorn", Verdict.gap),
    ("pork", "hotdogs", Verdict.gap),
    ("alcohol", "chicken wings", Verdict.to_check),
    ("dairy", "olives in brine", Verdict.to_check),
  )
  expect_plate([avoided], "rice, {food}", verdict)
}

test "an emoji, or a word that begins with a digit, is to check like any other" {
  (avoided, list) = each(
    ("🥜 and dairy", "rice, peanuts"),
    ("peanuts", "rice 🥜"),
    ("fennel", "rice, 5spice chicken"),
  )
  expect_plate([avoided], list, :to_check)
}

test "eggnog is dairy as well as eggs" {
  play(() => {
    Dinner { id, bo, .. } = one_bowl(["dairy"], "eggnog, rice, sugar")
    tab = bo.open_tab("/potlucks/{id}/cards")
    expect tab.texts(css(".buffet-card p"))
      == ["eggnog, rice, sugar", "May contain dairy, eggs, and alcohol", "Ask Bo about eggnog."]

    tab.visit("/potlucks/{id}")
    expect tab.texts(css(".coverage a")) == ["Main 1 gap"]
    tab.click("Leave eggnog out of Bowl")
    tab.click("I'll do that")
    expect tab.texts(css(".coverage a")) == ["Main No gaps"]
  })
}

// ## Restrictions

test "no food that a guest has named is put on their plate" {
  (avoided, food) = each(
    ("eggs soy milk", "cheddar"),
    ("eggs soy milk", "tofu"),
    ("peanut butter", "peanuts"),
    ("nuts seeds", "sesame seeds"),
  )
  expect_plate([avoided], "rice, {food}", :gap)
}

test "a food isn't dropped from a restriction, unless it's part of another's name" {
  (avoided, dish, standing) = each(
    ("vegan no oil", "rice, olive oil", "gap"),
    ("oil-free vegan", "rice, olive oil", "gap"),
    ("salt oil sugar", "rice, olive oil", "gap"),
    ("vegan (no oil)", "rice, olive oil", "gap"),
    ("vegan", "rice, olive oil", "filled"),
    ("peanut oil", "rice, olive oil", "filled"),
    ("nut allergy", "rice, olive oil", "filled"),
    ("soy milk", "rice, milk", "filled"),
    ("eggs soy milk", "rice, milk", "gap"),
  )
  play(() => {
    dinner = Dinner([("Cy", avoided)])
    _ = dinner.cook("Rice", dish)
    expect dinner.standings() == "Ann filled, Cy {standing}"
  })
}

test "an oil whose source the pantry lacks rules out every oil" {
  (dish, standings) = each(
    ("rice, olive oil", "Cy gap, Di filled"),
    ("rice, carrots", "Cy to_check, Di filled"),
    ("rice, sesame", "Cy to_check, Di gap"),
  )
  play(() => {
    dinner = Dinner([("Cy", "palm oil"), ("Di", "sesame oil")])
    _ = dinner.cook("Bowl", dish)
    expect dinner.standings() == "Ann filled, {standings}"
  })
}

test "an apostrophe or an amount leaves no doubt, but an unknown word or cups after a food do" {
  (dish, standings) = each(
    ("2 cups rice, lamb's lettuce", "Cy filled, Di to_check, Ed filled"),
    ("rice, milk", "Cy gap, Di gap, Ed filled"),
    ("rice cups", "Cy to_check, Di to_check, Ed to_check"),
  )
  play(() => {
    dinner = Dinner([("Cy", "I'm vegan"), ("Di", "can't eat cow's milk"), ("Ed", "lamb")])
    _ = dinner.cook("Bowl", dish)
    expect dinner.standings() == "Ann filled, {standings}"
  })
}
