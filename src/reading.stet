// Reads what cooks and guests have typed as *terms*, which are foods from the pantry and words that
// aren't in it. A guest avoids an ingredient if the two have a term in common. When in doubt this
// adds a term, since that can only make a dish count for fewer people.
//
// This file splits text into terms, and each of its parts answers one question about them. A new
// food goes in share/pantry.stet, and any other word in vocabulary.stet.
import unicode
import ../share/words { Word }
import ./foods
import ./vocabulary { Role }

part reading/ingredients, reading/restrictions, reading/plain

// A food, whose name may have several words, or else one word.
data Term { key: Text, is_food: Bool, written: List<Word> }

fn Term.role(self) -> Role { vocabulary.role_of(@key) }

// The terms of each thing that the text lists.
fn items(text: Str) -> List<List<Term>> {
  var found = List<List<Term>>()
  for phrase in words.phrases(text) {
    var item = List<Term>()
    for term in terms_in(phrase) {
      if term.key is "and" | "or" { found.push(replace(edit item, [])) } else { item.push(term) }
    }

    found.push(item)
  }

  found
}

// Takes the longest name that fits each time, so that coconut milk isn't milk.
fn terms_in(phrase: [Word]) -> List<Term> {
  var terms = List<Term>(), at = 0
  while at < phrase.size {
    term = first_term(phrase[at..])
    at += term.written.size
    terms.push(term)
  }

  terms
}

fn first_term(phrase: [Word]) -> Term {
  for size in reverse 1..=min(phrase.size, foods.longest_name) {
    if foods.named(words.phrase_key(phrase[..size])) is some(key) {
      return Term { key, is_food: true, written: phrase[..size] }
    }
  }

  Term { key: phrase[0].stem, is_food: false, written: phrase[..1] }
}

fn foods_named_by(term: Term) -> List<Text> {
  if term.is_food { return [term.key] }
  if term.role().may_hide_food { foods.within(term.written[0].spelling) } else { [] }
}

// However odd a name is, it matches itself. The quotes keep this term from matching a word.
fn spelling(text: Str) -> Text { "“{unicode.name_key(text)}”" }

fn with_spelling(terms: [Text], text: Str) -> List<Text> {
  var distinct: List<Text> = [spelling(text)]
  for term in terms {
    if not distinct.has(term) { distinct.push(term) }
  }

  distinct
}
