// The four ways to decide that two names are the same. All of them ignore case, and spaces at
// either end. This is what else each one ignores:
//
//                  How a letter   Spaces between   Accents   Plurals and
//                  is encoded     words                      hyphens
//   are_same       no             no               no        no
//   list_key       yes            no               no        no
//   label_key      yes            yes              yes       no
//   food_key       yes            yes              yes       yes
//
// The first two decide what someone may enter, so they keep apart whatever they might have meant to
// differ. The others only decide how it's shown. None of them says whether a guest avoids an
// ingredient, which is for src/reading.stet.
import text_search
import unicode
import ./words

// ## What someone has typed

// For code that the page runs, to see whether a typed food is already in its list. `list_key` would
// add 19 KB to the page.
pub fn are_same(name: Str, other: Str) -> Bool {
  text_search.equals_no_case(unicode.trim(name), unicode.trim(other))
}

pub fn is_listed(name: Str, names: [Text]) -> Bool { names.any(other => are_same(name, other)) }

// For the server, which refuses a list of ingredients, entries or courses that has a name twice.
// Unlike `are_same`, it takes "é" for "e" with a combining accent, and "ß" for "SS".
pub fn list_key(name: Str) -> Text { unicode.name_key(name) }

// The first name that has the same `list_key` as an earlier one.
pub fn first_repeat(names: [Text]) -> Text? {
  claim if result is none { names.all_distinct(name => name) }

  var keys = Set<Text>()
  for name in names {
    if not keys.add(list_key(name)) { return name }
  }

  none
}

// ## What's shown

// For the names of dishes and their cooks, which get labels if a guest could take one for another.
// "Pâté" is easily read as "pate", but "Egg" and "Eggs" can be told apart.
pub fn label_key(name: Str) -> Text {
  unicode.words(text_search.fold(unicode.name_key(name))).join(" ")
}

pub type FoodKey = words(Text) | spelling(Text)

// For restrictions, so that the menu asks for a dish without each food once. "Eggs" and "egg" are
// one food, but a name with no words, such as "?", only matches its spelling.
pub fn food_key(name: Str) -> FoodKey {
  key = words.key(name)
  if key.bytes.all(byte => byte == ',') { :spelling(unicode.name_key(name)) } else { :words(key) }
}
