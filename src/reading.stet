// Reads what cooks and guests have typed as *terms*, which are foods from the pantry and words that
// aren't in it. A guest avoids an ingredient if the two have a term in common. When in doubt this
// adds a term, since that can only make a dish count for fewer people.
import unicode
import ./foods
import ./vocabulary { Role }
import ./words { Word }

// A food, whose name may have several words, or else one word.
data Term { key: Text, is_food: Bool, written: List<Word> }

fn Term.role(self) -> Role { vocabulary.role_of(@key) }

// "Bass" and "citrus" aren't.
fn Term.is_plural(self) -> Bool {
  spelling = @written[@written.size - 1].spelling
  spelling.ends_with("s") and not spelling.ends_with("ss") and not spelling.ends_with("us")
}

const cups = words.key("cups")

pub fn ingredient(text: Str) -> List<Text> {
  claim result.has(spelling(text))

  name_terms(text, contents_of)
}

// Those of an ingredient's terms that its name says outright, which no list of contents can deny.
pub fn outright(text: Str) -> List<Text> {
  claim result.has(spelling(text))

  name_terms(text, said_by)
}

// `foods_in` gives the foods that one term of the name stands for.
fn name_terms(text: Str, foods_in: fn(Term) -> List<Text>) -> List<Text> {
  claim result.has(spelling(text))

  var terms = List<Text>()
  for at, phrase in words.phrases(text) {
    named = terms_in(phrase)
    terms.append(
      if at == 0 { qualified_contents(named, foods_in) } else { named.flat_map(foods_in) }
    )
    terms.append(phrase.map(word => word.stem).filter(stem => foods.named(stem) is none))
  }

  with_spelling(terms, text)
}

pub fn restriction(text: Str) -> List<Text> {
  claim result.has(spelling(text))

  with_spelling(avoided_terms(text).flat_map(avoided_by), text)
}

// However odd a name is, it matches itself. The quotes keep this term from matching a word.
fn spelling(text: Str) -> Text { "“{unicode.name_key(text)}”" }

fn with_spelling(terms: [Text], text: Str) -> List<Text> {
  var distinct: List<Text> = [spelling(text)]
  for term in terms {
    if not distinct.has(term) { distinct.push(term) }
  }

  distinct
}

// Whether it only names plain foods. If not, people are told to check it themselves.
pub fn knows_ingredient(text: Str) -> Bool {
  listed = items(text).filter(item => not item.is_empty())
  not listed.is_empty() and listed.all(item => is_plain(item))
}

// Any word that isn't known to keep a food plain may hide more. A sauce has more in it than its
// name says, and a substitute such as dairy-free cheese may well be cashews.
fn is_plain(item: [Term]) -> Bool {
  // Straight after a food, cups are sweets and not an amount.
  for at in 1..item.size {
    if item[at].key == cups and item[at - 1].is_food { return false }
  }

  if foods.has_recipe_word(item.map(term => term.key)) { return false }
  foods.is_plain(item.filter(term => not term.role().keeps_plain).map(term => term.key))
}

pub fn knows_restriction(text: Str) -> Bool {
  terms = avoided_terms(text)
  not terms.is_empty()
    and terms.all(term => term.is_food or foods.ruled_out_by(term.key) is not none)
}

fn avoided_terms(text: Str) -> List<Term> { items(text).flat_map(item => avoided_in(item)) }

fn avoided_in(item: [Term]) -> List<Term> {
  // With nothing else to go on, as in the second half of "pork and oil", every word counts.
  if not item.any(term => term.role().is_avoided is :always) { return item }

  var avoided = List<Term>()
  for at, term in item {
    if is_avoided(term, item[..at].last()) { avoided.push(term) }
  }

  // Several things may be a list that has no commas, so "eggs soy milk" has soy and milk too.
  if avoided.size == 1 { avoided } else { avoided + avoided.flat_map(foods_in_name) }
}

// Someone who avoids "raw red onion" needn't miss the red lentils.
fn is_avoided(term: Term, before: read Term?) -> Bool {
  match term.role().is_avoided {
    :always => true
    :by_itself => not ends_name(term, before)
    :in_plural => term.is_plural() and not ends_name(term, before)
    :after_quality => before?.role() == :quality
    :not_at_all => false
  }
}

// "Peanut oil" and "egg whites" are each one name, but "peanuts oil" is a list.
fn ends_name(term: Term, before: read Term?) -> Bool {
  before is some(food) and not food.is_plural() and foods.is_source(food.key, term.key)
}

fn foods_in_name(term: Term) -> List<Term> {
  term.written.map(word => first_term([word])).filter(it => it.is_food)
}

// The terms of each thing that the text lists.
fn items(text: Str) -> List<List<Term>> {
  var found = List<List<Term>>()
  for phrase in words.phrases(text) {
    var item = List<Term>()
    for term in terms_in(phrase) {
      if term.key is "and" | "or" { found.push(replace(edit item, [])) } else { item.push(term) }
    }

    found.push(item)
  }

  found
}

fn avoided_by(term: Term) -> List<Text> {
  if foods.ruled_out_by(term.key) is some(ruled_out) { return ruled_out }
  foods_named_by(term) + foods.with_namesakes(term.key)
}

fn foods_named_by(term: Term) -> List<Text> {
  if term.is_food { return [term.key] }
  if term.role().may_hide_food { foods.within(term.written[0].spelling) } else { [] }
}

// Takes the longest name that fits each time, so that coconut milk isn't milk.
fn terms_in(phrase: [Word]) -> List<Term> {
  var terms = List<Term>(), at = 0
  while at < phrase.size {
    term = first_term(phrase[at..])
    at += term.written.size
    terms.push(term)
  }

  terms
}

fn first_term(phrase: [Word]) -> Term {
  for size in reverse 1..=min(phrase.size, foods.longest_name) {
    if foods.named(words.phrase_key(phrase[..size])) is some(key) {
      return Term { key, is_food: true, written: phrase[..size] }
    }
  }

  Term { key: phrase[0].stem, is_food: false, written: phrase[..1] }
}

// "Gluten-free" and "vegan" are only believed of a name's first food, and only if the other words
// before it just describe it. That keeps the eggs in "eggs free range", the cheese in "non-vegan
// cheese", and the gluten in "gluten-free or plain flour".
fn qualified_contents(terms: [Term], foods_in: fn(Term) -> List<Text>) -> List<Text> {
  var found = List<Text>(), absent = List<Text>(), at = 0
  while terms.get(at) is some(term) {
    if qualifier(terms[at..]) is some((denied, size)) {
      absent.append(denied)
      at += size
    } else if term.is_food {
      left = foods_in(term).filter(part => part == term.key or not absent.has(part))
      return found + left + terms[at + 1..].flat_map(foods_in)
    } else if term.role().only_describes {
      found.append(foods_in(term))  // There's salt in "salted".
      at += 1
    } else {
      break
    }
  }

  terms.flat_map(foods_in)
}

// The foods that the first terms say are absent, and how many terms say so.
fn qualifier(terms: [Term]) -> (List<Text>, Int)? {
  [first, second, ..] = terms else return none
  if first.is_food and second.key == words.key("free") {
    // In "milk free of lactose", the milk is there.
    return if terms.get(2)?.key == "of" { none } else { (foods.with_kinds(first.key), 2) }
  }

  ruled_out = try foods.ruled_out_by(first.key)
  (ruled_out.flat_map(food => foods.with_kinds(food)), 1)
}

fn contents_of(term: Term) -> List<Text> {
  foods_named_by(term).flat_map(food => foods.contents(food))
}

// There's cream in "ice cream" and eggs in "eggnog", but a food that the term only sounds like
// doesn't count, so there's no butter in "peanut butter".
fn said_by(term: Term) -> List<Text> {
  guessed = contents_of(term)
  named = foods_named_by(term).flat_map(food => foods.with_namesakes(food))
  spelled = term.written.flat_map(word => foods.within(word.spelling))
  (named + spelled)
    .filter(food => guessed.has(food))
    .flat_map(food => foods.certain_contents(food))
    .filter(food => guessed.has(food))
}
