// Which restrictions match which ingredients. Each part has its own tests too.
import ../share/pantry
import ./helpers/matching { look_alikes, rules_out }

test "spelling doesn't hide an ingredient" {
  expect rules_out(
    "Peanuts",
    each("peanut", " PEANUTS ", "roasted peanuts", "🥜peanuts", "groundnut oil", "200g peanuts"),
  )
  expect rules_out("jalapeno", "Jalapeños") and rules_out("prawns", "shrimp")
}

test "a family rules out its kinds, and what's made from them" {
  expect rules_out(
    each("dairy", "milk", "lactose"),
    each("butter", "grated Parmesan", "pesto", "sour cream"),
  )
  expect rules_out("gluten", each("plain flour", "soy sauce", "panko", "beer", "pearl barley"))
  expect rules_out("fish", each("fish sauce", "Worcestershire sauce", "Caesar dressing"))
  expect rules_out("nuts", each("peanut butter", "marzipan", "pine nuts"))
}

test "a vague ingredient may be any of its kinds" {
  expect rules_out(each("peanuts", "walnuts"), "mixed nuts") and rules_out("pork", "sausages")
  expect not rules_out("walnuts", "almonds") and not rules_out("pork", "chicken")
}

test "a look-alike isn't mistaken for the real thing" {
  expect not rules_out(
    "dairy",
    each("coconut milk", "peanut butter", "butternut squash", "cream of tartar"),
  )
  expect not rules_out("gluten", each("buckwheat", "rice flour", "corn tortillas"))
  expect not rules_out("nuts", each("nutmeg", "coconut", "water chestnuts"))
  expect not rules_out("eggs", "eggplant")
}

test "several foods in one name all count" {
  expect rules_out("dairy", each("peanuts, butter", "coconut/milk", "oil or butter", "rice & milk"))
  expect rules_out("no pork or durian please", each("bacon", "durian"))
  expect rules_out("shellfish", "XO sauce (scallops)")
}

test "a food is found inside a longer word" {
  expect rules_out("dairy", each("cheesecake", "buttercream", "creamy dressing"))
  expect rules_out("fish", "swordfish") and rules_out("gluten", "wholewheat")
  expect rules_out("eggs", each("eggwash", "eggwhites")) and rules_out("soy", "soymilk")
}

test "every food is found at either end of a word, with its own words run together" {
  (before, after) = each(("zz", ""), ("", "zz"))
  missed = pantry.names.filter(name => {
    joined = name.replace(" ", "").replace("'", "")
    not rules_out(name, "{before}{joined}{after}")
  })

  expect missed == []
}

test "three letters of a food's name aren't that food" {
  short_names = pantry.names.filter(name => name.size == 4 and not name.ends_with("s"))
  mistaken = short_names.filter(name => rules_out(name, "{name.first_bytes(3)}zz"))
  expect mistaken == ["soya"]  // Soy is a name too.
}

test "what the pantry doesn't know is matched by its words" {
  expect rules_out("Durian", "fresh durians") and not rules_out("durian", "mango")
  unknown = each("durian", "penuts", "Grandma's sauce", "sauce", "?")
  expect not knows_ingredient(unknown) and not knows_restriction(unknown)
  expect knows_restriction(each("toasted sesame oil", "gluten-free", "vegan"))
}

test "a known food doesn't vouch for something unknown beside it" {
  pictures = "🥜🦐🥛🌶☕✳⛔🫘".chars.list().map(picture => "{picture}")
  for unknown in pictures + ["durian", "花生", "арахис", "5spice", "7up", "1000island"] {
    for between in [" ", ", ", " and ", " (", "-"] {
      for name in ["rice{between}{unknown}", "{unknown}{between}rice"] {
        expect not knows_ingredient(name) and not knows_restriction(name)
        expect rules_out(unknown, name) and rules_out(name, unknown)
      }
    }
  }
}

test "everyday words aren't taken for foods" {
  expect not rules_out("alcohol", "extra virgin olive oil")
  expect not rules_out("gluten", each("toasted almonds", "a bunch of parsley"))
  expect not rules_out("pork", "graham crackers")
}

test "any name rules out itself" (name: Text) { expect rules_out(name, name) }

test "a food is never hidden by the one that's listed beside it" (first: u16, second: u16) {
  (food, other) =
    (pantry.names[Int(first) % pantry.names.size], pantry.names[Int(second) % pantry.names.size])
  expect rules_out(food, each("{food}, {other}", "{other} and {food}", "{other} ({food})"))
}

test "a look-alike is only what it is, unless its words are listed apart" {
  for (name, sounds_like, really) in look_alikes {
    expect not rules_out(sounds_like, name) and not rules_out(name, sounds_like)
    expect rules_out(really, name) and knows_ingredient(name)
    expect rules_out(sounds_like, name.replace(" ", ", "))
    expect rules_out(sounds_like, name.replace(" ", " and "))
  }
}
