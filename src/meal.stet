// Which dishes count for a guest. reading.stet turns what people typed into the terms here.

// `unclear` has those of their restrictions that aren't understood.
pub data Guest { id: Text, terms: Set<Text>, unclear: List<Text> }

// An entry that couldn't be checked, or with no entry, the ingredient's own name. That goes for a
// prepared food, as well as for one that isn't in the pantry.
pub data Unchecked { ingredient: Text, entry: Text? = none }

pub data Ingredient {
  name: Text,
  terms: List<Text>,
  is_on_side: Bool,
  is_essential: Bool,
  contents: List<Text>,
  is_complete: Bool,    // Its contents are taken to be everything.
  guessed: List<Text>,  // If so, the terms that its name would have had otherwise.
  unchecked: List<Unchecked>,
}

pub data Dish {
  id: Text,
  name: Text,
  cook_id: Text,
  ingredients: List<Ingredient>,
  is_finished: Bool,
}

pub fn Guest.avoids(self, ingredient: Ingredient) -> Bool {
  claim result == any term in ingredient.terms { @terms.has(term) }

  ingredient.terms.any(term => @terms.has(term))
}

// Whether they'd avoid it, but for the cook's word that its contents are everything.
pub fn Guest.relies_on(self, ingredient: Ingredient) -> Bool {
  ingredient.guessed.any(term => @terms.has(term)) and not @avoids(ingredient)
}

pub fn Dish.counts_for(self, guest: Guest) -> Bool {
  // The rule, as NOTES.md has it.
  spec is_safe = every it in @ingredients { it.is_on_side or not guest.avoids(it) }
  spec has_some_left = any it in @ingredients { not guest.avoids(it) }
  claim result == (@is_finished and is_safe and has_some_left)

  @is_finished
    and not @ingredients.any(it => it.spoils_for(guest))
    and not @ingredients.all(it => guest.avoids(it))
}

pub fn Ingredient.spoils_for(self, guest: Guest) -> Bool { not @is_on_side and guest.avoids(self) }

// `course` is all the dishes of one course.
pub fn on_plate(course: [Dish], guest: Guest) -> List<Dish> {
  claim result == course.filter(dish => dish.counts_for(guest))

  // The harm: nobody is handed a dish that has, or may yet have, something they avoid mixed in.
  claim every dish in result {
    dish.is_finished and every it in dish.ingredients {
      every term in it.terms { it.is_on_side or not guest.terms.has(term) }
    }
  }

  course.filter(dish => dish.counts_for(guest))
}

pub fn has_gap(course: [Dish], guest: Guest) -> Bool {
  claim result == on_plate(course, guest).is_empty()

  not course.any(dish => dish.counts_for(guest))
}

// ## What couldn't be checked

pub fn Guest.should_ask_about(self, ingredient: Ingredient) -> Bool {
  not ingredient.unchecked.is_empty() and not @terms.is_empty()
}

pub fn Dish.is_to_check_for(self, guest: Guest) -> Bool {
  // The harm: a warning is never given in place of ruling a dish out.
  claim if result {
    every it in @ingredients {
      every term in it.terms { it.is_on_side or not guest.terms.has(term) }
    }
  }

  @has_doubt_for(guest) and @counts_for(guest)
}

pub fn Dish.has_doubt_for(self, guest: Guest) -> Bool {
  not guest.unclear.is_empty() or @ingredients.any(it => guest.should_ask_about(it))
}

pub type Standing = gap | to_check | filled

pub fn standing(course: [Dish], guest: Guest) -> Standing {
  claim (result is :gap) == has_gap(course, guest)

  // The harm: nobody is shown as fed, with no warning, unless some dish was checked in full against
  // all that they avoid. Nor is anyone warned who has such a dish.
  claim (result is :filled) == any dish in course {
    dish.counts_for(guest)
      and guest.unclear.is_empty()
      and (guest.terms.is_empty() or every it in dish.ingredients { it.unchecked.is_empty() })
  }

  if course.any(dish => not dish.has_doubt_for(guest) and dish.counts_for(guest)) { return :filled }
  if has_gap(course, guest) { :gap } else { :to_check }
}
