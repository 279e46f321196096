import ../../share/pantry
import ../helpers/matching { rules_out }

test "a restriction can be a diet, or be worded as people say it" {
  expect rules_out("vegetarian", each("chicken stock", "gelatin", "anchovies"))
  expect rules_out("vegan", "honey") and not rules_out("vegetarian", "honey")
  expect not rules_out("vegan", "vegan mayo")
  expect rules_out(each("gluten-free", "celiac", "allergic to wheat"), "bread")
  expect rules_out("raw red onion", "shallots") and not rules_out("raw red onion", "red lentils")
  expect rules_out("oil", "olive oil")
}

test "no part of a restriction is dropped" {
  expect rules_out("pork and seeds", "pumpkin seeds")
  expect rules_out("treenuts", "walnuts") and rules_out("shell fish", "prawns")
}

test "a guest who names a food by how it's prepared still avoids the food" {
  expect rules_out("chili powder", "chili flakes") and rules_out("fried fish", "fried cod")
  expect rules_out("peanut butter cups", "peanut butter")
}

test "a guest who names something made of a food avoids that food" {
  missed = pantry.names.filter(name => {
    (first, rest) = name.cut(' ')
    is_made_of_it =
      rest is not none and foods.named(words.key(first)) is not none and rules_out(first, name)
    is_made_of_it and not rules_out(name, first)
  })

  expect missed == []
}

test "a list of foods without commas loses none of them" {
  (before, after) = each(("kiwi ", ""), ("", " kiwi"), ("no kiwi ", " please"))
  missed = pantry.names.flat_map(name => {
    listed = name.words().list().filter(word => foods.named(words.key(word)) is not none)
    lost = listed.filter(food => not rules_out("{before}{name}{after}", food))
    lost.map(food => "{food} in {name}")
  })

  expect missed == []
}

test "seeds are avoided in their own right, after a food that isn't one" {
  for food in pantry.commonly_avoided.filter(it => it != "sesame") {
    expect rules_out("{food} seeds", "chia seeds") and not knows_restriction("{food} seeds")
  }

  seeds = "{each("sesame", "sunflower", "pumpkin", "mustard", "chia", "flax")} seeds"
  expect knows_restriction(seeds) and knows_ingredient(seeds)
  expect not rules_out(seeds, "cumin seeds")
}

// ## Every word of a restriction

// These name foods, though the pantry doesn't have them by themselves.
const vague_foods = [
  "oil", "oils", "powder", "juice", "zest", "leaves", "leaf", "flakes", "sauce", "paste", "extract",
  "syrup", "seeds", "greens", "sweets", "whites", "grounds", "red 40", "yellow 5",
]

test "any food in a restriction is ruled out, or else the restriction isn't understood" {
  (before, after) = each(
    ("vegan no ", ""),
    ("", "-free vegan"),
    ("no ", " vegetarian"),
    ("gluten ", " sesame"),
    ("alcohol ", ""),
    ("", " dairy"),
    ("peanuts ", " sugar"),
    ("peanut-free ", "-free"),
    ("allergic to any raw ", " with kiwi"),
    ("peanut oil ", ""),
  )
  dropped = (pantry.names + vague_foods.map(it => Text(it))).filter(food => {
    name = "{before}{food}{after}"
    knows_restriction(name) and not rules_out(name, food)
  })

  expect dropped == []
}

test "words that together name one food stay that one food" {
  (name, food, unlike) = each(
    ("peanut oil", "peanuts", "olive oil"),
    ("toasted sesame seed oil", "sesame", "olive oil"),
    ("vegan no olive oil", "olives", "sunflower oil"),
    ("dairy soybean oil", "soy", "olive oil"),
    ("citrus juice", "lemon", "apple juice"),
    ("lemon zest", "lemon", "orange zest"),
    ("garlic powder", "garlic", "cocoa powder"),
    ("bay leaves", "bay", "mint leaves"),
    ("red pepper flakes", "chili", "coconut flakes"),
    ("fish sauce", "fish", "tomato sauce"),
    ("tomato paste", "tomatoes", "garlic paste"),
    ("almond extract", "almonds", "vanilla extract"),
    ("corn syrup", "corn", "maple syrup"),
    ("egg whites", "eggs", "white rice"),
    ("soy milk", "soy", "milk"),
  )
  expect knows_restriction(name) and rules_out(name, food) and not rules_out(name, unlike)
}
