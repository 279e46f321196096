// Which gaps would close if a cook left one ingredient out.
import ./meal { Dish, Guest, Ingredient }

// `dish` and `ingredient` are positions, and `fed` has the ids of the guests whose gap would close.
pub data Change { dish: Size, ingredient: Size, fed: List<Text> }

// Returns each change to this course that feeds someone, takes a dish away from nobody, and leaves
// what's essential alone.
pub fn for_course(course: [Dish], guests: [Guest]) -> List<Change> {
  claim every change in result {
    change.dish < course.size
      and change.ingredient < course[change.dish].ingredients.size
      and is_worthwhile(course, change.dish, change.ingredient, guests)
      and change.fed == newly_fed(course, change.dish, change.ingredient, guests)
  }

  claim every position in 0..course.size {
    every at in 0..course[position].ingredients.size {
      if is_worthwhile(course, position, at, guests) {
        any change in result { change.dish == position and change.ingredient == at }
      }
    }
  }

  hungry = guests.filter(guest => meal.has_gap(course, guest))
  var found = List<Change>()
  for position, dish in course {
    for at in 0..dish.ingredients.size {
      if dish.ingredients[at].is_essential { continue }
      fed = won_over(dish, at, hungry)
      if not fed.is_empty() and loses_nobody(dish, without(dish, at), guests) {
        found.push(Change { dish: position, ingredient: at, fed })
      }
    }
  }

  found
}

// Only a guest who avoids the ingredient can gain by its going, so the rest needn't be tried.
fn won_over(dish: Dish, at: Size, hungry: [Guest]) -> List<Text> {
  require at < dish.ingredients.size
  proved require every guest in hungry { not dish.counts_for(guest) }
  claim result == hungry.filter(guest => without(dish, at).counts_for(guest)).map(guest => guest.id)

  changed = without(dish, at)
  hungry
    .filter(guest => guest.avoids(dish.ingredients[at]) and changed.counts_for(guest))
    .map(guest => guest.id)
}

pub fn without(dish: Dish, at: Size) -> Dish {
  require at < dish.ingredients.size
  claim result.ingredients == dish.ingredients[..at] + dish.ingredients[at + 1..]
  claim result.is_finished == dish.is_finished

  var changed = copy dish
  _ = changed.ingredients.remove(at)
  changed
}

pub fn with_on_side(dish: Dish, at: Size) -> Dish {
  require at < dish.ingredients.size

  var changed = copy dish
  changed.ingredients[at].is_on_side = true
  changed
}

// Leaving the bread out of bread and cheese leaves nothing for a guest who was skipping the cheese.
fn loses_nobody(dish: Dish, changed: Dish, guests: [Guest]) -> Bool {
  claim result == every guest in guests {
    if dish.counts_for(guest) { changed.counts_for(guest) }
  }

  guests.all(guest => changed.counts_for(guest) or not dish.counts_for(guest))
}

// ## For the claims

pub spec fn newly_fed(course: [Dish], position: Size, at: Size, guests: [Guest]) -> [Text] {
  require position < course.size and at < course[position].ingredients.size

  guests
    .filter(guest => meal.has_gap(course, guest))
    .filter(guest => without(course[position], at).counts_for(guest))
    .map(guest => guest.id)
}

pub spec fn is_worthwhile(course: [Dish], position: Size, at: Size, guests: [Guest]) -> Bool {
  require position < course.size and at < course[position].ingredients.size

  not course[position].ingredients[at].is_essential
    and not newly_fed(course, position, at, guests).is_empty()
    and loses_nobody(course[position], without(course[position], at), guests)
}

// Whether `changed` is the dish with this ingredient either left out or served on the side.
pub spec fn is_adjusted(changed: Dish, dish: Dish, at: Size) -> Bool {
  require at < dish.ingredients.size

  (earlier, later) = (dish.ingredients[..at], dish.ingredients[at + 1..])
  on_side = Ingredient { ..dish.ingredients[at], is_on_side: true }
  changed.is_finished == dish.is_finished
    and (changed.ingredients == earlier + later
      or changed.ingredients == earlier + [on_side] + later)
}

// Whether `after` has the course's dishes, in any order, with `changed` in place of one.
pub spec fn is_swapped(after: [Dish], course: [Dish], position: Size, changed: Dish) -> Bool {
  after.has(changed)
    and every i, dish in course { i == position or after.has(dish) }
    and every dish in after {
      dish == changed or any i, other in course { i != position and other == dish }
    }
}

// The harm: a cook who makes a change that was offered is never let down, whether they leave the
// ingredient out or serve it on the side. In the course as it is `after` that, the guests who have
// lost a gap are just those who were named, and everyone who could eat the dish still can.
pub proof fn change_keeps_its_word(
  course: [Dish],
  guests: [Guest],
  change: Change,
  changed: Dish,
  after: [Dish],
) {
  require for_course(course, guests).has(change)
  require change.dish < course.size and change.ingredient < course[change.dish].ingredients.size
  require is_adjusted(changed, course[change.dish], change.ingredient)
  require is_swapped(after, course, change.dish, changed)

  claim change.fed
    == guests
      .filter(it => meal.has_gap(course, it))
      .filter(it => not meal.has_gap(after, it))
      .map(it => it.id)
  claim every guest in guests {
    if meal.has_gap(after, guest) { meal.has_gap(course, guest) }
  }

  claim every guest in guests {
    if course[change.dish].counts_for(guest) { changed.counts_for(guest) }
  }

  dish = course[change.dish]
  prove every guest in guests {
    changed.counts_for(guest) == without(dish, change.ingredient).counts_for(guest)
  } by {
    either_way_suits(guest, dish, change.ingredient, changed)
  }

  prove every guest in guests.filter(it => meal.has_gap(course, it)) {
    without(dish, change.ingredient).counts_for(guest) == (not meal.has_gap(after, guest))
  }
}

// The two ways only differ for a guest who would lose the dish if the ingredient were left out.
proof fn either_way_suits(guest: Guest, dish: Dish, at: Size, changed: Dish) {
  require at < dish.ingredients.size and is_adjusted(changed, dish, at)
  require if dish.counts_for(guest) { without(dish, at).counts_for(guest) }
  claim changed.counts_for(guest) == without(dish, at).counts_for(guest)
}
