// Which dishes count for a guest. reading.stet turns what people typed into the terms here.

pub data Guest { id: Text, terms: Set<Text> }
pub data Ingredient { name: Text, terms: List<Text>, is_on_side: Bool }

pub data Dish {
  id: Text,
  name: Text,
  cook_id: Text,
  ingredients: List<Ingredient>,
  is_finished: Bool,
}

pub fn Guest.avoids(self, ingredient: Ingredient) -> Bool {
  claim result == any term in ingredient.terms { @terms.has(term) }

  ingredient.terms.any(term => @terms.has(term))
}

pub fn Dish.counts_for(self, guest: Guest) -> Bool {
  // The rule, as NOTES.md has it.
  spec is_safe = every it in @ingredients { it.is_on_side or not guest.avoids(it) }
  spec has_some_left = any it in @ingredients { not guest.avoids(it) }
  claim result == (@is_finished and is_safe and has_some_left)

  @is_finished
    and not @ingredients.any(it => it.spoils_for(guest))
    and not @ingredients.all(it => guest.avoids(it))
}

pub fn Ingredient.spoils_for(self, guest: Guest) -> Bool { not @is_on_side and guest.avoids(self) }

// `course` is all the dishes of one course.
pub fn on_plate(course: [Dish], guest: Guest) -> List<Dish> {
  claim result == course.filter(dish => dish.counts_for(guest))

  // The harm: nobody is handed a dish that has, or may yet have, something they avoid mixed in.
  claim every dish in result {
    dish.is_finished and every it in dish.ingredients {
      every term in it.terms { it.is_on_side or not guest.terms.has(term) }
    }
  }

  course.filter(dish => dish.counts_for(guest))
}

pub fn has_gap(course: [Dish], guest: Guest) -> Bool {
  claim result == on_plate(course, guest).is_empty()

  not course.any(dish => dish.counts_for(guest))
}
