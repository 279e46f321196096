// Whether an ingredient is plain, so that nobody has to check it.
part of reading

// Whether it only names plain foods. If not, people are told to check it themselves.
pub fn knows_ingredient(text: Str) -> Bool {
  listed = items(text).filter(item => not item.is_empty())
  not listed.is_empty() and listed.all(item => is_plain(item))
}

const cups = words.key("cups")

// Any word that isn't known to keep a food plain may hide more. A sauce has more in it than its
// name says, and a substitute such as dairy-free cheese may well be cashews.
fn is_plain(item: [Term]) -> Bool {
  // Straight after a food, cups are sweets and not an amount.
  for at in 1..item.size {
    if item[at].key == cups and item[at - 1].is_food { return false }
  }

  if foods.has_recipe_word(item.map(term => term.key)) { return false }
  foods.is_plain(item.filter(term => not term.role().keeps_plain).map(term => term.key))
}
