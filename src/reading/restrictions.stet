// What a restriction rules out, and whether it's understood.
part of reading

// Every term that it rules out.
pub fn restriction(text: Str) -> List<Text> {
  claim result.has(spelling(text))

  with_spelling(avoided_terms(text).flat_map(avoided_by), text)
}

// Whether all that it avoids is foods or diets. If not, every dish is to check for its guest.
pub fn knows_restriction(text: Str) -> Bool {
  terms = avoided_terms(text)
  not terms.is_empty()
    and terms.all(term => term.is_food or foods.ruled_out_by(term.key) is not none)
}

fn avoided_terms(text: Str) -> List<Term> { items(text).flat_map(item => avoided_in(item)) }

fn avoided_in(item: [Term]) -> List<Term> {
  // With nothing else to go on, as in the second half of "pork and oil", every word counts.
  if not item.any(term => term.role().is_avoided is :always) { return item }

  var avoided = List<Term>()
  for at, term in item {
    if is_avoided(term, item[..at].last()) { avoided.push(term) }
  }

  // Several things may be a list that has no commas, so "eggs soy milk" has soy and milk too.
  if avoided.size == 1 { avoided } else { avoided + avoided.flat_map(foods_in_name) }
}

// Someone who avoids "raw red onion" needn't miss the red lentils.
fn is_avoided(term: Term, before: read Term?) -> Bool {
  match term.role().is_avoided {
    :always => true
    :by_itself => not ends_name(term, before)
    :in_plural => term.is_plural() and not ends_name(term, before)
    :after_quality => before?.role() == :quality
    :not_at_all => false
  }
}

// "Peanut oil" and "egg whites" are each one name, but "peanuts oil" is a list.
fn ends_name(term: Term, before: read Term?) -> Bool {
  before is some(food) and not food.is_plural() and foods.is_source(food.key, term.key)
}

// "Bass" and "citrus" aren't.
fn Term.is_plural(self) -> Bool {
  spelling = @written[@written.size - 1].spelling
  spelling.ends_with("s") and not spelling.ends_with("ss") and not spelling.ends_with("us")
}

fn foods_in_name(term: Term) -> List<Term> {
  term.written.map(word => first_term([word])).filter(it => it.is_food)
}

fn avoided_by(term: Term) -> List<Text> {
  if foods.ruled_out_by(term.key) is some(ruled_out) { return ruled_out }
  foods_named_by(term) + foods.with_namesakes(term.key)
}
