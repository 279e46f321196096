// Looks foods up in the pantry. A food is known by the `words.key` of its usual name.
import ../share/pantry
import ../share/words

// For each food, the foods that it leads to.
type Links = Map<Text, List<Text>>

const kinds = links(pantry.kinds)
const families = reversed(kinds)
const parts = reversed(links(pantry.found_in))
const diets = links(pantry.diets)
const namesakes = reversed(links(pantry.named_after))
const prepared_when = links(pantry.prepared_when)
const sources = links(pantry.made_from)
const usual_names = reversed(links(pantry.other_names))

const by_name = Map.of(pantry.names, name => (words.key(name), usual_name(words.key(name))))
const by_spelling = Map.of(pantry.names.flat_map(name => spellings(name)), pair => pair)
const guesses = Map.of(by_name.values(), food => (food, guess(food)))

const plain = Set.of(
  pantry.plain_foods.map(name => List.filled(1, words.key(name)))
    + pantry.plain_phrases.map(name => words.key(name).words().list().map(usual_name))
)

// The most words in any food's name.
pub const longest_name = 3

pub fn named(key: Str) -> Text? { by_name.get(key) }

// Whether these foods, named one after another, are a single plain food. Each word of "cheddar
// cheese" speaks of the same thing, but "chicken parmesan" is a recipe.
pub fn is_plain(run: List<Text>) -> Bool {
  [first, second] = run else return plain.has(run)
  is_one_food = may_have(first).has(second) or may_have(second).has(first)
  plain.has(run) or (is_one_food and plain.has([first]) and plain.has([second]))
}

// Whether one of these words makes a recipe of one of these foods, as "canned" does of chili.
pub fn has_recipe_word(keys: [Text]) -> Bool {
  keys.any(word => prepared_when.get(word) is some(foods) and foods.any(food => keys.has(food)))
}

// Whether this food and the word after it name one thing, as "peanut" and "oil" do.
pub fn is_source(food: Str, word: Str) -> Bool {
  sources.get(word) is some(listed) and reached(families, food).any(it => listed.has(it))
}

// The foods that an unknown word begins or ends with, as "cheesecake" and "hotdogs" do.
pub fn within(word: Str) -> List<Text> {
  var found = List<Text>()
  for size in 3..=word.size {
    for piece in [word.bytes[..size], word.bytes[word.size - size..]] {
      text = piece.utf8() else continue
      if (by_spelling.get(text) else by_spelling.get(words.stem(text))) is some(food) {
        found.push(food)
      }
    }
  }

  found
}

// The ways that a name can be part of a longer word, each with its food. A long stem is one, as in
// "cheesy", but a short one would put wine in "wings".
fn spellings(name: Str) -> List<(Text, Text)> {
  joined = words.phrases(name).flat_map(phrase => phrase.map(word => word.spelling)).join("")
  var found: List<Text> = [joined, "{joined}s"]
  if not joined.ends_with("ss") and joined.strip_suffix("s") is some(singular) {
    found.push(singular)
  }

  if words.stem(joined).size > 3 { found.push(words.stem(joined)) }
  found.map(spelling => (spelling, usual_name(words.key(name))))
}

// Everything that someone who eats this food may be eating, including the food itself.
pub fn may_have(food: Str) -> List<Text> { guesses.get(food) else [] }

// What's there for certain if a name says this food. That's all of a plain one, but of a prepared
// one it's only itself and whatever it's a kind of.
pub fn surely_has(food: Str) -> List<Text> {
  if is_plain([Text(food)]) { may_have(food) } else { reached(families, food) }
}

// The food, its kinds, their kinds and so on.
pub fn with_kinds(food: Str) -> List<Text> { reached(kinds, food) }

// The food, the one that it's named after, and so on.
pub fn with_namesakes(food: Str) -> List<Text> { reached(namesakes, food) }

// What a word such as "vegan" rules out.
pub fn ruled_out_by(diet: Str) -> List<Text>? { diets.get(diet) }

// A food may be any of its kinds, and belongs to their families, but isn't those families' other
// kinds. So pesto has parmesan, cheese and dairy, and no feta.
fn guess(food: Str) -> List<Text> {
  var found = List<Text>(), visited = Set<Text>(), waiting: List<Text> = [Text(food)]
  while waiting.pop() is some(next) {
    if not visited.add(next) { continue }
    for related in with_kinds(next).flat_map(kind => reached(families, kind)) {
      if found.has(related) { continue }
      found.push(related)
      waiting.append(parts.get(related) else [])
    }
  }

  found
}

fn reached(by: Links, food: Str) -> List<Text> {
  var found = List<Text>(), waiting: List<Text> = [Text(food)]
  while waiting.pop() is some(next) {
    if found.has(next) { continue }
    waiting.append(by.get(next) else [])
    found.push(next)
  }

  found
}

fn usual_name(key: Str) -> Text { usual_names.get(key)?.first() else key }

fn links(list: Str) -> Links {
  Map.of(
    pantry.sentences(list),
    sentence => (words.key(sentence.food), sentence.others.map(name => words.key(name))),
  )
}

fn reversed(forward: Links) -> Links {
  var backward = Links()
  for food, others in forward {
    for other in others { backward.get_or_insert(other, []).push(food) }
  }

  backward
}
