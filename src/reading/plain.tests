import ../../share/pantry

test "a sauce or a substitute isn't vouched for, since its name doesn't say all that's in it" {
  expect not knows_ingredient(
    each("soy sauce", "black bean sauce", "vegan cheese", "dairy-free milk")
  )
}

test "a plain food is vouched for, however it's cut or measured" {
  expect knows_ingredient(
    each(
      "rice",
      "butter",
      "flour",
      "chicken",
      "olive oil",
      "toasted sesame oil",
      "2 cups flour",
      "rice 2 cups",
      "200g rice",
      "2tbsp butter",
      "salt and pepper",
      "prawns",
    )
  )
}

test "every plain food in the pantry is read as one" {
  expect (pantry.plain_foods + pantry.plain_phrases).filter(it => not knows_ingredient(it)) == []
}

test "two foods in a name make a recipe, unless they're the same food" {
  (name, is_one_food) = each(
    ("butter chicken", false),
    ("eggplant parmesan", false),
    ("chicken stock", false),
    ("cheddar cheese", true),
    ("egg yolks", true),
    ("whole wheat flour", true),
  )
  expect knows_ingredient(name) == is_one_food
}
