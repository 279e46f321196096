// What an ingredient's name may have in it, and how much of that it says outright.
part of reading

// Every term that the name may stand for.
pub fn ingredient(text: Str) -> List<Text> {
  claim result.has(spelling(text))

  name_terms(text, guessed_from)
}

// Those of an ingredient's terms that its name says outright, which no list of contents can deny.
pub fn outright(text: Str) -> List<Text> {
  claim result.has(spelling(text))

  name_terms(text, said_by)
}

// `foods_in` gives the foods that one term of the name stands for.
fn name_terms(text: Str, foods_in: fn(Term) -> List<Text>) -> List<Text> {
  claim result.has(spelling(text))

  var terms = List<Text>()
  for at, phrase in words.phrases(text) {
    named = terms_in(phrase)
    terms.append(if at == 0 { without_denied(named, foods_in) } else { named.flat_map(foods_in) })
    terms.append(phrase.map(word => word.stem).filter(stem => foods.named(stem) is none))
  }

  with_spelling(terms, text)
}

// "Gluten-free" and "vegan" are only believed of a name's first food, and only if the other words
// before it just describe it. That keeps the eggs in "eggs free range", the cheese in "non-vegan
// cheese", and the gluten in "gluten-free or plain flour".
fn without_denied(terms: [Term], foods_in: fn(Term) -> List<Text>) -> List<Text> {
  var found = List<Text>(), absent = List<Text>(), at = 0
  while terms.get(at) is some(term) {
    if qualifier(terms[at..]) is some((denied, size)) {
      absent.append(denied)
      at += size
    } else if term.is_food {
      left = foods_in(term).filter(part => part == term.key or not absent.has(part))
      return found + left + terms[at + 1..].flat_map(foods_in)
    } else if term.role().only_describes {
      found.append(foods_in(term))  // There's salt in "salted".
      at += 1
    } else {
      break
    }
  }

  terms.flat_map(foods_in)
}

// The foods that the first terms say are absent, and how many terms say so.
fn qualifier(terms: [Term]) -> (List<Text>, Int)? {
  [first, second, ..] = terms else return none
  if first.is_food and second.key == words.key("free") {
    // In "milk free of lactose", the milk is there.
    return if terms.get(2)?.key == "of" { none } else { (foods.with_kinds(first.key), 2) }
  }

  ruled_out = try foods.ruled_out_by(first.key)
  (ruled_out.flat_map(food => foods.with_kinds(food)), 1)
}

fn guessed_from(term: Term) -> List<Text> {
  foods_named_by(term).flat_map(food => foods.may_have(food))
}

// There's cream in "ice cream" and eggs in "eggnog", but a food that the term only sounds like
// doesn't count, so there's no butter in "peanut butter".
fn said_by(term: Term) -> List<Text> {
  guessed = guessed_from(term)
  named = foods_named_by(term).flat_map(food => foods.with_namesakes(food))
  spelled = term.written.flat_map(word => foods.within(word.spelling))
  (named + spelled)
    .filter(food => guessed.has(food))
    .flat_map(food => foods.surely_has(food))
    .filter(food => guessed.has(food))
}
