// Proves that a suggestion's buttons do what it says, from the query that offers it to the rows
// that are saved afterward. Nothing calls this code.
import server/backend { User }
import ./access
import ./changes { Change }
import ./dishes { Adjustment }
import ./form_types { Recipe }
import ./meal { Dish, Guest }
import ./spread { CourseDishes, Spread }
import ./state { State }
import ./suggestions { Suggestion }

// A cook presses either button of any suggestion that they're sent. It comes true in the dish's
// course, and no other course gains or loses a gap.
pub fn do_what_was_said(
  edit db: State,
  user: User,
  potluck_id: Text,
  rank: Size,
  adjustment: Adjustment,
) -> ProofOnly<Bool> {
  claim if succeeds { result }

  before = Spread(db, access.viewer(db, user, potluck_id))
  suggestion = copy suggestions.ranked(user, db, potluck_id).get(rank) else return proof_only(true)
  dish_id = suggestion.dish_id

  // `State.invariants` rules this out.
  if db.dishes.get((potluck_id, dish_id)) is some(dish)
      and not state.lists_each_name_once(dish.recipe) {
    return proof_only(true)
  }

  spec was = db
  dishes.adjust(user, edit db, potluck_id, dish_id, suggestion.ingredient, adjustment)
  after = Spread(db, access.viewer(db, user, potluck_id))

  prove every i, course in before.courses {
    every change in changes.for_course(course.dishes, before.guests) {
      if suggestion.is_true_to(before, course, change, user.id) {
        came_true(suggestion, adjustment, before, course, after.courses[i])
      }
    }
  } by {
    saving_makes_the_change(
      was,
      db,
      potluck_id,
      before,
      course,
      after.courses[i],
      change,
      adjustment,
    )
  }

  prove every i, course in before.courses {
    has_dish(course, dish_id) or has_same_gaps(before, course, after.courses[i])
  } by {
    other_dishes_stay(was, db, potluck_id, course, after.courses[i], dish_id)
  }

  proof_only(
    any i,
    course in before.courses {
      came_true(suggestion, adjustment, before, course, after.courses[i])
    }
      and every i,
    course in before.courses {
      has_dish(course, dish_id) or has_same_gaps(before, course, after.courses[i])
    },
  )
}

// The gaps that have closed are just those of the guests who were named, and none has opened. Those
// of them who now have the course to check are just those whom that button warned of.
spec fn came_true(
  suggestion: Suggestion,
  adjustment: Adjustment,
  potluck: Spread,
  before: CourseDishes,
  after: CourseDishes,
) -> Bool {
  warned = match adjustment {
    :leave_out => suggestion.to_check_if_left_out
    :serve_on_side => suggestion.to_check_if_on_side
  }

  has_dish(before, suggestion.dish_id)
    and potluck.are_names_of(suggestion.fed, newly_fed(potluck, before, after))
    and potluck.are_names_of(warned, newly_to_check(potluck, before, after))
    and opens_no_gap(potluck, before, after)
}

spec fn has_dish(course: CourseDishes, id: Str) -> Bool {
  any dish in course.dishes { dish.id == id }
}

spec fn newly_fed(potluck: Spread, before: CourseDishes, after: CourseDishes) -> [Guest] {
  potluck.guests
    .filter(it => meal.has_gap(before.dishes, it))
    .filter(it => not meal.has_gap(after.dishes, it))
}

spec fn newly_to_check(potluck: Spread, before: CourseDishes, after: CourseDishes) -> [Guest] {
  potluck.guests.filter(it => {
    meal.has_gap(before.dishes, it) and meal.standing(after.dishes, it) is :to_check
  })
}

spec fn opens_no_gap(potluck: Spread, before: CourseDishes, after: CourseDishes) -> Bool {
  every guest in potluck.guests {
    if meal.has_gap(after.dishes, guest) { meal.has_gap(before.dishes, guest) }
  }
}

spec fn has_same_gaps(potluck: Spread, before: CourseDishes, after: CourseDishes) -> Bool {
  every guest in potluck.guests {
    meal.has_gap(after.dishes, guest) == meal.has_gap(before.dishes, guest)
  }
}

// ## Lemmas

spec fn adjusted(dish: Dish, at: Size, adjustment: Adjustment) -> Dish {
  require at < dish.ingredients.size

  match adjustment {
    :leave_out => changes.without(dish, at)
    :serve_on_side => changes.with_on_side(dish, at)
  }
}

proof fn saving_makes_the_change(
  was: State,
  now: State,
  potluck_id: Text,
  potluck: Spread,
  before: CourseDishes,
  after: CourseDishes,
  change: Change,
  adjustment: Adjustment,
) {
  require before.id == after.id
  require before.has_saved_dishes(was, potluck_id) and after.has_saved_dishes(now, potluck_id)
  require changes.for_course(before.dishes, potluck.guests).has(change)
  require before.dishes.get(change.dish) is some(dish)
    and dish.ingredients.get(change.ingredient) is some(ingredient)
    and dishes.has_adjusted(now, was, (potluck_id, dish.id), ingredient.name, adjustment)
    and was.dishes.row((potluck_id, dish.id)) is some(saved)
    and saved.recipe.ingredients.all_distinct(it => it.name)
  claim potluck.are_names_of(potluck.names(change.fed), newly_fed(potluck, before, after))
  claim opens_no_gap(potluck, before, after)
  claim suggestions.doubters(
    potluck,
    adjusted(before.dishes[change.dish], change.ingredient, adjustment),
    change.fed,
  ) == newly_to_check(potluck, before, after)

  dish = before.dishes[change.dish]
  other_dishes_stay(was, now, potluck_id, before, after, dish.id)
  prove has_dish(after, dish.id)
  if after.dishes.first_where(it => it.id == dish.id) is some(changed) {
    changes.change_keeps_its_word(before.dishes, potluck.guests, change, changed, after.dishes)
    expected = adjusted(dish, change.ingredient, adjustment)
    prove changed.ingredients == expected.ingredients
      and changed.is_finished == expected.is_finished
    doubts_are_foretold(potluck, before, after, change, changed, expected)
  }
}

// A guest who had a gap has only the changed dish to eat, so its doubts are the course's.
proof fn doubts_are_foretold(
  potluck: Spread,
  before: CourseDishes,
  after: CourseDishes,
  change: Change,
  changed: Dish,
  expected: Dish,
) {
  require changes.is_swapped(after.dishes, before.dishes, change.dish, changed)
  require changed.ingredients == expected.ingredients
    and changed.is_finished == expected.is_finished
  require change.fed == newly_fed(potluck, before, after).map(it => it.id)
  claim suggestions.doubters(potluck, expected, change.fed)
    == newly_to_check(potluck, before, after)

  fed = newly_fed(potluck, before, after)
  prove every guest in potluck.guests { change.fed.has(guest.id) == fed.has(guest) } by {
    is_known_by_id(guest, fed, potluck.guests)
  }

  prove every guest in potluck.guests {
    change.fed.has(guest.id)
      == (meal.has_gap(before.dishes, guest) and not meal.has_gap(after.dishes, guest))
  }

  prove every guest in potluck.guests {
    if meal.has_gap(before.dishes, guest) and not meal.has_gap(after.dishes, guest) {
      (meal.standing(after.dishes, guest) is :to_check) == expected.has_doubt_for(guest)
    }
  }

  filter_same(
    potluck.guests,
    it => change.fed.has(it.id) and expected.has_doubt_for(it),
    it => meal.has_gap(before.dishes, it) and meal.standing(after.dishes, it) is :to_check,
  )
}

proof fn is_known_by_id(guest: Guest, some_guests: [Guest], guests: [Guest]) {
  require guests.all_distinct(it => it.id) and guests.has(guest)
  require every it in some_guests { guests.has(it) }
  claim some_guests.map(it => it.id).has(guest.id) == some_guests.has(guest)
}

proof fn other_dishes_stay(
  was: State,
  now: State,
  potluck_id: Text,
  before: CourseDishes,
  after: CourseDishes,
  dish_id: Text,
) {
  require before.id == after.id and now.dishes.differs_only_at(was.dishes, (potluck_id, dish_id))
  require before.has_saved_dishes(was, potluck_id) and after.has_saved_dishes(now, potluck_id)
  claim every dish in before.dishes { dish.id == dish_id or after.dishes.has(dish) }
  claim every dish in after.dishes { dish.id == dish_id or before.dishes.has(dish) }

  prove every dish in before.dishes {
    every other in after.dishes {
      if dish.id == other.id and dish.id != dish_id { dish == other }
    }
  } by {
    if was.dishes.row((potluck_id, dish.id)) is some(saved) {
      is_read_one_way(saved.recipe, dish, other)
    }
  }
}

proof fn is_read_one_way(recipe: Recipe, dish: Dish, other: Dish) {
  require spread.follows_recipe(dish, recipe) and spread.follows_recipe(other, recipe)
  claim dish.ingredients == other.ingredients
}
