import ./foods
import ./helpers/matching { rules_out }
import ./reading { knows_ingredient, knows_restriction }

test "no word has two roles, or is a food" {
  expect roles.size == listed.size
  expect roles.keys().filter(stem => foods.named(stem) is not none) == []
}

// So a word can't be passed over without someone deciding that it isn't a food.
test "only words that name no food are ever passed over" {
  no_foods = stems_in("""
    a all allergic allergy am an and any anything avoid boiled bunch can canned chopped cooked cups
    dark diced dried eat extra free fresh fried frozen g grated hot i in intolerance intolerant kg
    large lb m ml no not of or oz pinch plain please products purpose raw roasted rolled s sliced
    small smoked sour t tablespoons tbsp teaspoons to toasted tsp unsalted virgin whole with
    black brown green ground red sweet white yellow
    """)
  passed_over = roles.keys().filter(stem => knows_restriction("vegan no {stem}"))
  for stem in passed_over { expect no_foods.has(stem) }
}

test "a word of each role does what its row says" {
  (word, keeps_plain, only_describes, is_passed_over) = each(
    ("chopped", true, true, true),
    ("tbsp", true, true, true),
    ("200g", true, true, true),
    ("organic", false, true, false),
    ("fried", false, true, true),
    ("oil", true, false, false),
    ("sauce", false, false, false),
    ("seeds", true, false, false),
    ("s", true, false, true),
    ("please", false, false, true),
    ("durian", false, false, false),
  )
  expect knows_ingredient("{word} butter") == keeps_plain
  expect rules_out("dairy", "vegan {word} butter") != only_describes
  expect knows_restriction("vegan {word}") == is_passed_over
}
