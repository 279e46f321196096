// Reduces what people type to words that can be compared, whatever their case, accents or number.
import text_search
import unicode

// `spelling` is in lower case, and has no accents.
pub data Word { spelling: Text, stem: Text }

// Returns each run of words that has no punctuation in it. Keeping those apart stops "peanuts,
// butter" from being read as peanut butter.
pub fn phrases(text: Str) -> List<List<Word>> {
  var plain = ""
  for letter in text_search.fold(text).chars {
    if unicode.is_letter(letter) or letter.is_digit() {
      plain.push_char(letter)
    } else if is_picture(letter) {
      plain.add(" {letter} ")
    } else {
      plain.push(if letter.is_space() or letter is '-' | '\'' | '’' { ' ' } else { ',' })
    }
  }

  plain.split(',').list().map(phrase => {
    phrase.words().list().map(word => Word { spelling: word, stem: stem(word) })
  })
}

// An emoji may stand for a food, so each is a word. One that's too new to be known is unassigned.
fn is_picture(letter: Char) -> Bool {
  unicode.category(letter) is :other_symbol | :private_use | :unassigned
}

// The same for "Pine nuts" and "pine-nut".
pub fn key(text: Str) -> Text { phrases(text).map(phrase => phrase_key(phrase)).join(",") }

pub fn phrase_key(phrase: [Word]) -> Text { phrase.map(word => word.stem).join(" ") }

// A word and its plural have the same stem, such as "berri" or "tomato".
pub fn stem(word: Str) -> Text {
  var rest = Text(word)
  if rest.size > 3 and rest.ends_with("s") and not rest.ends_with("ss") {
    rest.truncate(rest.size - 1)
  }

  if rest.size > 3 and rest.ends_with("e") { rest.truncate(rest.size - 1) }
  if rest.size > 3 and rest.strip_suffix("y") is some(start) { return "{start}i" }
  rest
}

expect key("Anchovies") == key("anchovy") and key("tomatoes") == key("tomato")
expect key(" Pine-Nuts ") == key("pine nut") and key("JALAPEÑOS") == key("jalapeno")
expect key("peanuts, butter") != key("peanut butter")
