// These catch a slip in share/pantry.stet, which would otherwise hide an allergen.
import ./helpers/matching { look_alikes }

fn has(food: Str, part: Str) -> Bool { may_have(words.key(food)).has(words.key(part)) }

expect has("pesto", "parmesan") and has("pesto", "dairy") and has("pesto", "milk")
expect has("pesto", "nuts") and not has("pesto", "feta") and not has("pesto", "peanuts")
expect has("cheese", "feta") and not has("milk", "feta")
expect has("aioli", "eggs") and has("teriyaki", "gluten")

test "no list has two sentences for a food, since the second would replace the first" {
  list = each(
    pantry.kinds, pantry.found_in, pantry.other_names, pantry.named_after, pantry.diets,
    pantry.prepared_when, pantry.made_from,
  )
  expect links(list).size == pantry.sentences(list).size
}

test "the lists call each food by its usual name" {
  for other_name, _ in usual_names {
    expect not kinds.has(other_name) and not families.has(other_name) and not parts.has(other_name)
    expect not parts.any((_, foods) => foods.has(other_name))
    expect not namesakes.any((food, foods) => food == other_name or foods.has(other_name))
  }
}

test "whatever a product is made from is in the pantry, by its usual name" {
  for food in sources.values().flat_map(it => it) { expect named(food) == food }
}

test "every name can be found, and is told from the others" {
  expect by_name.size == pantry.names.size
  for name in pantry.names + pantry.commonly_avoided {
    expect words.phrases(name) is [phrase] and phrase.size <= longest_name
    expect named(words.key(name)) is not none
  }
}

test "a name of several words has each food that it mentions, unless it only imitates that" {
  imitated = [
    "milk", "butter", "cream", "yogurt", "flour", "noodles", "tortillas", "potatoes", "chestnuts",
    "water", "stock",
  ].map(name => words.key(name))
  for name, food in by_name {
    if name == "shell fish" { continue }  // That's a way to spell shellfish, which aren't fish.
    if food == words.key("lasagna sheets") { continue }  // Those go into lasagna.
    if look_alikes.any(it => words.key(it.0) == name) { continue }
    for word in name.words() {
      if named(word) is some(part) and not imitated.has(part) { expect may_have(food).has(part) }
    }
  }
}
