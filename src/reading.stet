// Reads what cooks and guests have typed as *terms*, which are foods from the pantry and words that
// aren't in it. A guest avoids an ingredient if the two have a term in common. When in doubt this
// adds a term, since that can only make a dish count for fewer people.
import unicode
import ./foods
import ./words { Word }

// A food, whose name may have several words, or else one word.
data Term { key: Text, is_food: Bool, written: List<Word> }

fn Term.is_number_or_in(self, set: Set<Text>) -> Bool { is_number(@key) or set.has(@key) }

// "Bass" and "citrus" aren't.
fn Term.is_plural(self) -> Bool {
  spelling = @written[@written.size - 1].spelling
  spelling.ends_with("s") and not spelling.ends_with("ss") and not spelling.ends_with("us")
}

// "200g" is one, but "5spice" isn't.
fn is_number(word: Str) -> Bool {
  (digits, unit) = unicode.split_prefix_where(word, letter => letter.is_digit())
  not digits.is_empty() and (unit.is_empty() or amounts.has(unit))
}

// A plain food is still plain with these words beside it.
const qualities = word_set("""
  raw cooked fresh dried ground chopped sliced grated roasted toasted smoked boiled canned frozen
  whole plain unsalted extra virgin large small red green yellow white black brown dark sweet sour
  hot rolled diced all purpose
  """)
const amounts = word_set("a an of bunch pinch cups tbsp tsp tablespoons teaspoons g kg ml oz lb")

const forms = word_set("oil powder juice zest leaves leaf flakes")
const products = forms.union(word_set("sauce paste extract syrup"))

const harmless = qualities.union(amounts).union(forms).union(word_set("seeds s"))

// These can't name a food, join two of them, or deny anything.
const descriptive = qualities.union(amounts).union(word_set("""
  organic certified homemade natural pure self raising rising baking multi multipurpose strong
  bleached unbleached wholemeal wholegrain multigrain grain fine finely coarse sifted instant quick
  cooking porridge jumbo old fashioned steel cut salted sweetened unsweetened low reduced full fat
  sodium light heavy double single whipping whipped soft softened melted shredded crumbled crushed
  cubed mild sharp mature greek italian thick thin mini baked fried crispy crunchy
  """))

// Someone who avoids "raw red onion" needn't miss the red lentils.
const filler = qualities.union(amounts).union(products).union(word_set("""
  and or in with no not any anything i m am can t s eat avoid please free allergy allergic to
  intolerant intolerance products fried
  """))

const cups = words.key("cups")

fn word_set(list: Str) -> Set<Text> {
  Set.of(words.phrases(list).flat_map(phrase => phrase.map(word => word.stem)))
}

pub fn ingredient(text: Str) -> List<Text> {
  claim result.has(spelling(text))

  name_terms(text, contents_of)
}

// Those of an ingredient's terms that its name says outright, which no list of contents can deny.
pub fn outright(text: Str) -> List<Text> {
  claim result.has(spelling(text))

  name_terms(text, said_by)
}

// `foods_in` gives the foods that one term of the name stands for.
fn name_terms(text: Str, foods_in: fn(Term) -> List<Text>) -> List<Text> {
  claim result.has(spelling(text))

  var terms = List<Text>()
  for at, phrase in words.phrases(text) {
    named = terms_in(phrase)
    terms.append(
      if at == 0 { qualified_contents(named, foods_in) } else { named.flat_map(foods_in) }
    )
    terms.append(phrase.map(word => word.stem).filter(stem => foods.named(stem) is none))
  }

  with_spelling(terms, text)
}

pub fn restriction(text: Str) -> List<Text> {
  claim result.has(spelling(text))

  with_spelling(telling_terms(text).flat_map(avoided_by), text)
}

// However odd a name is, it matches itself. The quotes keep this term from matching a word.
fn spelling(text: Str) -> Text { "“{unicode.name_key(text)}”" }

fn with_spelling(terms: [Text], text: Str) -> List<Text> {
  var distinct: List<Text> = [spelling(text)]
  for term in terms {
    if not distinct.has(term) { distinct.push(term) }
  }

  distinct
}

// Whether it only names plain foods. If not, people are told to check it themselves.
pub fn knows_ingredient(text: Str) -> Bool {
  listed = items(text).filter(item => not item.is_empty())
  not listed.is_empty() and listed.all(item => is_plain(item))
}

// Any word that isn't known to be harmless may hide more. A sauce has more in it than its name
// says, and a substitute such as dairy-free cheese may well be cashews.
fn is_plain(item: [Term]) -> Bool {
  // Straight after a food, cups are sweets and not an amount.
  for at in 1..item.size {
    if item[at].key == cups and item[at - 1].is_food { return false }
  }

  if foods.has_recipe_word(item.map(term => term.key)) { return false }
  foods.is_plain(item.filter(term => not term.is_number_or_in(harmless)).map(term => term.key))
}

pub fn knows_restriction(text: Str) -> Bool {
  terms = telling_terms(text)
  not terms.is_empty()
    and terms.all(term => term.is_food or foods.ruled_out_by(term.key) is not none)
}

// Leaves out the filler, unless an item has nothing else, as in "pork and oil". An item with
// several things in it may be a list that has no commas, so "eggs soy milk" has soy and milk too.
fn telling_terms(text: Str) -> List<Term> {
  items(text).flat_map(terms => {
    telling = terms.filter(term => not term.is_number_or_in(filler))
    if telling.is_empty() { return copy terms }
    things = telling + foods_in_filler(terms)
    if things.size == 1 { things } else { things + things.flat_map(foods_in_name) }
  })
}

// Some filler names a food of its own, as in "vegan no oil", "nuts greens" or "dairy red 40".
// It doesn't in "peanut oil", though it does in "peanuts oil", which is a list.
fn foods_in_filler(item: [Term]) -> List<Term> {
  var found = List<Term>()
  for at, term in item {
    before = item[..at].last()
    names_food = products.has(term.key)
      or (qualities.has(term.key) and term.is_plural())
      or (is_number(term.key) and before is some(word) and qualities.has(word.key))
    ends_name =
      before is some(food) and not food.is_plural() and foods.is_source(food.key, term.key)
    if names_food and not ends_name { found.push(term) }
  }

  found
}

fn foods_in_name(term: Term) -> List<Term> {
  term.written.map(word => first_term([word])).filter(it => it.is_food)
}

// The terms of each thing that the text lists.
fn items(text: Str) -> List<List<Term>> {
  var found = List<List<Term>>()
  for phrase in words.phrases(text) {
    var item = List<Term>()
    for term in terms_in(phrase) {
      if term.key is "and" | "or" { found.push(replace(edit item, [])) } else { item.push(term) }
    }

    found.push(item)
  }

  found
}

fn avoided_by(term: Term) -> List<Text> {
  if foods.ruled_out_by(term.key) is some(ruled_out) { return ruled_out }
  foods_named_by(term) + foods.with_namesakes(term.key)
}

// Filler isn't searched, or there would be gin in "virgin" and toast in "toasted".
fn foods_named_by(term: Term) -> List<Text> {
  if term.is_food { return [term.key] }
  if filler.has(term.key) { [] } else { foods.within(term.written[0].spelling) }
}

// Takes the longest name that fits each time, so that coconut milk isn't milk.
fn terms_in(phrase: [Word]) -> List<Term> {
  var terms = List<Term>(), at = 0
  while at < phrase.size {
    term = first_term(phrase[at..])
    at += term.written.size
    terms.push(term)
  }

  terms
}

fn first_term(phrase: [Word]) -> Term {
  for size in reverse 1..=min(phrase.size, foods.longest_name) {
    if foods.named(words.phrase_key(phrase[..size])) is some(key) {
      return Term { key, is_food: true, written: phrase[..size] }
    }
  }

  Term { key: phrase[0].stem, is_food: false, written: phrase[..1] }
}

// "Gluten-free" and "vegan" are only believed of a name's first food, and only if the other words
// before it just describe it. That keeps the eggs in "eggs free range", the cheese in "non-vegan
// cheese", and the gluten in "gluten-free or plain flour".
fn qualified_contents(terms: [Term], foods_in: fn(Term) -> List<Text>) -> List<Text> {
  var found = List<Text>(), absent = List<Text>(), at = 0
  while terms.get(at) is some(term) {
    if qualifier(terms[at..]) is some((denied, size)) {
      absent.append(denied)
      at += size
    } else if term.is_food {
      left = foods_in(term).filter(part => part == term.key or not absent.has(part))
      return found + left + terms[at + 1..].flat_map(foods_in)
    } else if term.is_number_or_in(descriptive) {
      found.append(foods_in(term))  // There's salt in "salted".
      at += 1
    } else {
      break
    }
  }

  terms.flat_map(foods_in)
}

// The foods that the first terms say are absent, and how many terms say so.
fn qualifier(terms: [Term]) -> (List<Text>, Int)? {
  [first, second, ..] = terms else return none
  if first.is_food and second.key == words.key("free") {
    // In "milk free of lactose", the milk is there.
    return if terms.get(2)?.key == "of" { none } else { (foods.with_kinds(first.key), 2) }
  }

  ruled_out = try foods.ruled_out_by(first.key)
  (ruled_out.flat_map(food => foods.with_kinds(food)), 1)
}

fn contents_of(term: Term) -> List<Text> {
  foods_named_by(term).flat_map(food => foods.contents(food))
}

// There's cream in "ice cream" and eggs in "eggnog", but a food that the term only sounds like
// doesn't count, so there's no butter in "peanut butter".
fn said_by(term: Term) -> List<Text> {
  guessed = contents_of(term)
  named = foods_named_by(term).flat_map(food => foods.with_namesakes(food))
  spelled = term.written.flat_map(word => foods.within(word.spelling))
  (named + spelled)
    .filter(food => guessed.has(food))
    .flat_map(food => foods.certain_contents(food))
    .filter(food => guessed.has(food))
}
