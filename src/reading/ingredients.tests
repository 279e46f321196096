import ../../share/pantry
import ../helpers/matching { rules_out }

// ## What a name says it's free of

test "\"free\" and \"vegan\" take away just what they say" {
  expect not rules_out("gluten", "gluten-free pasta") and not rules_out("dairy", "Vegan butter")
  expect not rules_out("dairy", "dairy-free pesto") and rules_out("nuts", "dairy-free pesto")
  expect rules_out("dairy", each("lactose-free milk", "non-vegan cheese", "vegan butter or ghee"))
  expect rules_out("eggs", each("eggs free range", "free-range eggs"))
  expect rules_out("gluten", "wheat-free bread") and rules_out("wheat", "gluten-free wheat starch")
}

const descriptions = [
  "plain", "all-purpose", "self-raising", "strong white", "organic", "unsalted", "shredded", "dark",
  "old-fashioned", "wholegrain", "low-fat", "sugar-free", "2 cups",
]

type Choices = List<u8> where it.size <= 3

fn described(choices: Choices) -> Text {
  choices.map(choice => descriptions[Int(choice) % descriptions.size]).join(" ")
}

test "describing a food doesn't change what it's free of" (before: Choices, after: Choices) {
  (label, avoided) = each(("gluten-free", "gluten"), ("vegan", "dairy"), ("lactose-free", "dairy"))
  for food in ["flour", "oats", "pasta", "cookies", "butter", "cheese", "chocolate", "pesto"] {
    name = "{described(before)} {label} {described(after)} {food}"
    expect rules_out(avoided, name) == rules_out(avoided, "{label} {food}")
    expect not knows_ingredient(name)
  }
}

test "\"free\" and \"vegan\" never reach another food, however it's described" (choices: Choices) {
  for between in ["or", "and", "with", "in", "plus", "not", ",", "/", "pasta", "udon", "sauce"] {
    expect rules_out("gluten", "gluten-free {between} {described(choices)} flour")
    expect rules_out("dairy", "vegan {described(choices)} {between} butter")
  }

  for denial in ["not", "non", "partly", "plain or"] {
    expect rules_out("dairy", "{denial} {described(choices)} vegan butter")
  }
}

test "saying what a food is free of never takes away the food" (choices: Choices, pick: u16) {
  food = pantry.names[Int(pick) % pantry.names.size]
  name = "{described(choices)} {food} free {each("of", "from", "of all", "of raw")} salt"
  for avoided in pantry.commonly_avoided {
    if rules_out(avoided, food) { expect rules_out(avoided, name) }
  }
}

// ## What a name says outright

fn says(listed: Str, avoided: Str) -> Bool {
  restriction(avoided).any(term => outright(listed).has(term))
}

test "a name says its own words and foods, their namesakes, and what those are kinds of" {
  (name, avoided) = each(
    ("mayo", "mayonnaise"),
    ("Grandma's durian sauce", "durian"),
    ("fresh pasta", "pasta"),
    ("lasagna noodles", "noodles"),
    ("cheesecake", "cake"),
    ("peanut butter", "peanuts"),
    ("peanut butter cups", "legumes"),
    ("shoyu", "soy"),
    ("beer", "alcohol"),
    ("vermouth", "wine"),
    ("dressing, with beer", "alcohol"),
  )
  expect says(name, avoided)
}

test "a plain food in a name keeps all that it has, even inside a word" {
  (name, avoided) = each(
    ("flour", "gluten"),
    ("flour tortillas", "gluten"),
    ("mixed nuts", "peanuts"),
    ("oat milk", "gluten"),
    ("ice cream", "dairy"),
    ("cheesecake", "dairy"),
    ("eggnog", "eggs"),
    ("oatmeal", "gluten"),
    ("meatballs", "vegetarian"),
    ("lactose-free ice cream", "dairy"),
  )
  expect says(name, avoided)
}

test "a name doesn't say what its food often has, what it sounds like, or what it's free of" {
  (name, avoided) = each(
    ("mayonnaise", "soy"),
    ("mayonnaise", "eggs"),
    ("soy sauce", "gluten"),
    ("beer", "gluten"),
    ("ham", "pork"),
    ("cheesecake", "eggs"),
    ("fried chicken", "gluten"),
    ("peanut butter cups", "dairy"),
    ("peanut butter cookies", "dairy"),
    ("wheat-free bread", "gluten"),
    ("gluten-free chocolate cake", "gluten"),
  )
  expect rules_out(avoided, name) and not says(name, avoided)
}

test "every food says itself, and a plain one says all that it rules out" {
  expect pantry.names.filter(name => not says(name, name)) == []
  for name in pantry.plain_foods + pantry.plain_phrases {
    expect outright(name).sorted() == ingredient(name).sorted()
  }
}

test "a name says nothing outright that it doesn't rule out" (other: u16, choices: Choices) {
  before = each("", "zz", "vegan ", "gluten-free ", "nut-free ", "salt, ")
  for food in pantry.names {
    name = "{described(choices)} {before}{food} {pantry.names[Int(other) % pantry.names.size]}"
    ruled_out = ingredient(name)
    expect outright(name).all(term => ruled_out.has(term))
  }
}
