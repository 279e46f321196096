import ../share/pantry

pub fn rules_out(avoided: Str, listed: Str) -> Bool {
  restriction(avoided).any(term => ingredient(listed).has(term))
}

test "spelling doesn't hide an ingredient" {
  expect rules_out(
    "Peanuts",
    each("peanut", " PEANUTS ", "roasted peanuts", "🥜peanuts", "groundnut oil", "200g peanuts"),
  )
  expect rules_out("jalapeno", "Jalapeños") and rules_out("prawns", "shrimp")
}

test "a family rules out its kinds, and what's made from them" {
  expect rules_out(
    each("dairy", "milk", "lactose"),
    each("butter", "grated Parmesan", "pesto", "sour cream"),
  )
  expect rules_out("gluten", each("plain flour", "soy sauce", "panko", "beer", "pearl barley"))
  expect rules_out("fish", each("fish sauce", "Worcestershire sauce", "Caesar dressing"))
  expect rules_out("nuts", each("peanut butter", "marzipan", "pine nuts"))
}

test "a vague ingredient may be any of its kinds" {
  expect rules_out(each("peanuts", "walnuts"), "mixed nuts") and rules_out("pork", "sausages")
  expect not rules_out("walnuts", "almonds") and not rules_out("pork", "chicken")
}

test "a look-alike isn't mistaken for the real thing" {
  expect not rules_out(
    "dairy",
    each("coconut milk", "peanut butter", "butternut squash", "cream of tartar"),
  )
  expect not rules_out("gluten", each("buckwheat", "rice flour", "corn tortillas"))
  expect not rules_out("nuts", each("nutmeg", "coconut", "water chestnuts"))
  expect not rules_out("eggs", "eggplant")
}

test "several foods in one entry all count" {
  expect rules_out("dairy", each("peanuts, butter", "coconut/milk", "oil or butter", "rice & milk"))
  expect rules_out("no pork or durian please", each("bacon", "durian"))
  expect rules_out("shellfish", "XO sauce (scallops)")
}

test "a food is found inside a longer word" {
  expect rules_out("dairy", each("cheesecake", "buttercream", "creamy dressing"))
  expect rules_out("fish", "swordfish") and rules_out("gluten", "wholewheat")
  expect rules_out("eggs", each("eggwash", "eggwhites")) and rules_out("soy", "soymilk")
}

test "every food is found at either end of a word, with its own words run together" {
  (before, after) = each(("zz", ""), ("", "zz"))
  missed = pantry.names.filter(name => {
    joined = name.replace(" ", "").replace("'", "")
    not rules_out(name, "{before}{joined}{after}")
  })

  expect missed == []
}

test "three letters of a food's name aren't that food" {
  short_names = pantry.names.filter(name => name.size == 4 and not name.ends_with("s"))
  mistaken = short_names.filter(name => rules_out(name, "{name.first_bytes(3)}zz"))
  expect mistaken == ["soya"]  // Soy is a name too.
}

test "\"free\" and \"vegan\" take away just what they say" {
  expect not rules_out("gluten", "gluten-free pasta") and not rules_out("dairy", "Vegan butter")
  expect not rules_out("dairy", "dairy-free pesto") and rules_out("nuts", "dairy-free pesto")
  expect rules_out("dairy", each("lactose-free milk", "non-vegan cheese", "vegan butter or ghee"))
  expect rules_out("eggs", each("eggs free range", "free-range eggs"))
  expect rules_out("gluten", "wheat-free bread") and rules_out("wheat", "gluten-free wheat starch")
}

test "a restriction can be a diet, or be worded as people say it" {
  expect rules_out("vegetarian", each("chicken stock", "gelatin", "anchovies"))
  expect rules_out("vegan", "honey") and not rules_out("vegetarian", "honey")
  expect not rules_out("vegan", "vegan mayo")
  expect rules_out(each("gluten-free", "celiac", "allergic to wheat"), "bread")
  expect rules_out("raw red onion", "shallots") and not rules_out("raw red onion", "red lentils")
  expect rules_out("oil", "olive oil")
}

test "what the pantry doesn't know is matched by its words" {
  expect rules_out("Durian", "fresh durians") and not rules_out("durian", "mango")
  unknown = each("durian", "penuts", "Grandma's sauce", "sauce", "?")
  expect not knows_ingredient(unknown) and not knows_restriction(unknown)
  expect knows_restriction(each("toasted sesame oil", "gluten-free", "vegan"))
}

test "a known food doesn't vouch for something unknown beside it" {
  pictures = "🥜🦐🥛🌶☕✳⛔🫘".chars.list().map(picture => "{picture}")
  for unknown in pictures + ["durian", "花生", "арахис", "5spice", "7up", "1000island"] {
    for between in [" ", ", ", " and ", " (", "-"] {
      for name in ["rice{between}{unknown}", "{unknown}{between}rice"] {
        expect not knows_ingredient(name) and not knows_restriction(name)
        expect rules_out(unknown, name) and rules_out(name, unknown)
      }
    }
  }
}

test "a sauce or a substitute isn't vouched for, since its name doesn't say all that's in it" {
  expect not knows_ingredient(
    each("soy sauce", "black bean sauce", "vegan cheese", "dairy-free milk")
  )
}

test "a plain food is vouched for, however it's cut or measured" {
  expect knows_ingredient(
    each(
      "rice",
      "butter",
      "flour",
      "chicken",
      "olive oil",
      "toasted sesame oil",
      "2 cups flour",
      "rice 2 cups",
      "200g rice",
      "2tbsp butter",
      "salt and pepper",
      "prawns",
    )
  )
}

test "every plain food in the pantry is read as one" {
  expect (pantry.plain_foods + pantry.plain_phrases).filter(it => not knows_ingredient(it)) == []
}

test "two foods in a name make a recipe, unless they're the same food" {
  (name, is_one_food) = each(
    ("butter chicken", false),
    ("eggplant parmesan", false),
    ("chicken stock", false),
    ("cheddar cheese", true),
    ("egg yolks", true),
    ("whole wheat flour", true),
  )
  expect knows_ingredient(name) == is_one_food
}

test "everyday words aren't taken for foods" {
  expect not rules_out("alcohol", "extra virgin olive oil")
  expect not rules_out("gluten", each("toasted almonds", "a bunch of parsley"))
  expect not rules_out("pork", "graham crackers")
}

test "no part of a restriction is dropped" {
  expect rules_out("pork and seeds", "pumpkin seeds")
  expect rules_out("treenuts", "walnuts") and rules_out("shell fish", "prawns")
}

test "a guest who names a food by how it's prepared still avoids the food" {
  expect rules_out("chili powder", "chili flakes") and rules_out("fried fish", "fried cod")
  expect rules_out("peanut butter cups", "peanut butter")
}

test "a guest who names something made of a food avoids that food" {
  missed = pantry.names.filter(name => {
    (first, rest) = name.cut(' ')
    is_made_of_it =
      rest is not none and foods.named(words.key(first)) is not none and rules_out(first, name)
    is_made_of_it and not rules_out(name, first)
  })

  expect missed == []
}

test "a list of foods without commas loses none of them" {
  (before, after) = each(("kiwi ", ""), ("", " kiwi"), ("no kiwi ", " please"))
  missed = pantry.names.flat_map(name => {
    listed = name.words().list().filter(word => foods.named(words.key(word)) is not none)
    lost = listed.filter(food => not rules_out("{before}{name}{after}", food))
    lost.map(food => "{food} in {name}")
  })

  expect missed == []
}

test "seeds are avoided in their own right, after a food that isn't one" {
  for food in pantry.commonly_avoided.filter(it => it != "sesame") {
    expect rules_out("{food} seeds", "chia seeds") and not knows_restriction("{food} seeds")
  }

  seeds = "{each("sesame", "sunflower", "pumpkin", "mustard", "chia", "flax")} seeds"
  expect knows_restriction(seeds) and knows_ingredient(seeds)
  expect not rules_out(seeds, "cumin seeds")
}

test "any name rules out itself" (name: Text) { expect rules_out(name, name) }

test "a food is never hidden by the one that's listed beside it" (first: u16, second: u16) {
  (food, other) =
    (pantry.names[Int(first) % pantry.names.size], pantry.names[Int(second) % pantry.names.size])
  expect rules_out(food, each("{food}, {other}", "{other} and {food}", "{other} ({food})"))
}

const descriptions = [
  "plain", "all-purpose", "self-raising", "strong white", "organic", "unsalted", "shredded", "dark",
  "old-fashioned", "wholegrain", "low-fat", "sugar-free", "2 cups",
]

type Choices = List<u8> where it.size <= 3

fn described(choices: Choices) -> Text {
  choices.map(choice => descriptions[Int(choice) % descriptions.size]).join(" ")
}

test "describing a food doesn't change what it's free of" (before: Choices, after: Choices) {
  (label, avoided) = each(("gluten-free", "gluten"), ("vegan", "dairy"), ("lactose-free", "dairy"))
  for food in ["flour", "oats", "pasta", "cookies", "butter", "cheese", "chocolate", "pesto"] {
    name = "{described(before)} {label} {described(after)} {food}"
    expect rules_out(avoided, name) == rules_out(avoided, "{label} {food}")
    expect not knows_ingredient(name)
  }
}

test "\"free\" and \"vegan\" never reach another food, however it's described" (choices: Choices) {
  for between in ["or", "and", "with", "in", "plus", "not", ",", "/", "pasta", "udon", "sauce"] {
    expect rules_out("gluten", "gluten-free {between} {described(choices)} flour")
    expect rules_out("dairy", "vegan {described(choices)} {between} butter")
  }

  for denial in ["not", "non", "partly", "plain or"] {
    expect rules_out("dairy", "{denial} {described(choices)} vegan butter")
  }
}

test "saying what a food is free of never takes away the food" (choices: Choices, pick: u16) {
  food = pantry.names[Int(pick) % pantry.names.size]
  name = "{described(choices)} {food} free {each("of", "from", "of all", "of raw")} salt"
  for avoided in pantry.commonly_avoided {
    if rules_out(avoided, food) { expect rules_out(avoided, name) }
  }
}

test "a look-alike is only what it is, unless its words are listed apart" {
  for (name, sounds_like, really) in foods.look_alikes {
    expect not rules_out(sounds_like, name) and not rules_out(name, sounds_like)
    expect rules_out(really, name) and knows_ingredient(name)
    expect rules_out(sounds_like, name.replace(" ", ", "))
    expect rules_out(sounds_like, name.replace(" ", " and "))
  }
}

// ## What a name says outright

fn says(listed: Str, avoided: Str) -> Bool {
  restriction(avoided).any(term => outright(listed).has(term))
}

test "a name says its own words and foods, their namesakes, and what those are kinds of" {
  (name, avoided) = each(
    ("mayo", "mayonnaise"),
    ("Grandma's durian sauce", "durian"),
    ("fresh pasta", "pasta"),
    ("lasagna noodles", "noodles"),
    ("cheesecake", "cake"),
    ("peanut butter", "peanuts"),
    ("peanut butter cups", "legumes"),
    ("shoyu", "soy"),
    ("beer", "alcohol"),
    ("vermouth", "wine"),
    ("dressing, with beer", "alcohol"),
  )
  expect says(name, avoided)
}

test "a plain food in a name keeps all that it has, even inside a word" {
  (name, avoided) = each(
    ("flour", "gluten"),
    ("flour tortillas", "gluten"),
    ("mixed nuts", "peanuts"),
    ("oat milk", "gluten"),
    ("ice cream", "dairy"),
    ("cheesecake", "dairy"),
    ("eggnog", "eggs"),
    ("oatmeal", "gluten"),
    ("meatballs", "vegetarian"),
    ("lactose-free ice cream", "dairy"),
  )
  expect says(name, avoided)
}

test "a name doesn't say what its food often has, what it sounds like, or what it's free of" {
  (name, avoided) = each(
    ("mayonnaise", "soy"),
    ("mayonnaise", "eggs"),
    ("soy sauce", "gluten"),
    ("beer", "gluten"),
    ("ham", "pork"),
    ("cheesecake", "eggs"),
    ("fried chicken", "gluten"),
    ("peanut butter cups", "dairy"),
    ("peanut butter cookies", "dairy"),
    ("wheat-free bread", "gluten"),
    ("gluten-free chocolate cake", "gluten"),
  )
  expect rules_out(avoided, name) and not says(name, avoided)
}

test "every food says itself, and a plain one says all that it rules out" {
  expect pantry.names.filter(name => not says(name, name)) == []
  for name in pantry.plain_foods + pantry.plain_phrases {
    expect outright(name).sorted() == ingredient(name).sorted()
  }
}

test "a name says nothing outright that it doesn't rule out" (other: u16, choices: Choices) {
  before = each("", "zz", "vegan ", "gluten-free ", "nut-free ", "salt, ")
  for food in pantry.names {
    name = "{described(choices)} {before}{food} {pantry.names[Int(other) % pantry.names.size]}"
    ruled_out = ingredient(name)
    expect outright(name).all(term => ruled_out.has(term))
  }
}

// ## Every word of a restriction

// These name foods, though the pantry doesn't have them by themselves.
const vague_foods = [
  "oil", "oils", "powder", "juice", "zest", "leaves", "leaf", "flakes", "sauce", "paste", "extract",
  "syrup", "seeds", "greens", "sweets", "whites", "grounds", "red 40", "yellow 5",
]

test "any food in a restriction is ruled out, or else the restriction isn't understood" {
  (before, after) = each(
    ("vegan no ", ""),
    ("", "-free vegan"),
    ("no ", " vegetarian"),
    ("gluten ", " sesame"),
    ("alcohol ", ""),
    ("", " dairy"),
    ("peanuts ", " sugar"),
    ("peanut-free ", "-free"),
    ("allergic to any raw ", " with kiwi"),
    ("peanut oil ", ""),
  )
  dropped = (pantry.names + vague_foods.map(it => Text(it))).filter(food => {
    name = "{before}{food}{after}"
    knows_restriction(name) and not rules_out(name, food)
  })

  expect dropped == []
}

test "words that together name one food stay that one food" {
  (name, food, unlike) = each(
    ("peanut oil", "peanuts", "olive oil"),
    ("toasted sesame seed oil", "sesame", "olive oil"),
    ("vegan no olive oil", "olives", "sunflower oil"),
    ("dairy soybean oil", "soy", "olive oil"),
    ("citrus juice", "lemon", "apple juice"),
    ("lemon zest", "lemon", "orange zest"),
    ("garlic powder", "garlic", "cocoa powder"),
    ("bay leaves", "bay", "mint leaves"),
    ("red pepper flakes", "chili", "coconut flakes"),
    ("fish sauce", "fish", "tomato sauce"),
    ("tomato paste", "tomatoes", "garlic paste"),
    ("almond extract", "almonds", "vanilla extract"),
    ("corn syrup", "corn", "maple syrup"),
    ("egg whites", "eggs", "white rice"),
    ("soy milk", "soy", "milk"),
  )
  expect knows_restriction(name) and rules_out(name, food) and not rules_out(name, unlike)
}
