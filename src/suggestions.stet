// The small changes that would feed the most people.
import server/backend { User }
import ./access
import ./changes { Change }
import ./meal { Dish, Guest }
import ./spread { CourseDishes, Spread }
import ./state { State }

pub data Suggestion {
  dish_id: Text,
  dish_name: Text,
  cook_name: Text,
  is_mine: Bool,
  ingredient: Text,
  fed: List<Text>,         // The guests whose gap in this course would close.
  made_whole: List<Text>,  // Those of them who have no other gap.

  // Those of them for whom the dish would be to check. An ingredient that's on the side still
  // brings its doubts, so the two changes can differ.
  to_check_if_left_out: List<Text>,
  to_check_if_on_side: List<Text>,
}

// Those that close the most gaps come first, and then those that complete the most plates.
export query ranked(user: User, db: State, potluck_id: Text) -> List<Suggestion> {
  claim succeeds == access.is_guest(db, user.id, potluck_id)
  claim if succeeds {
    are_the_changes(result, Spread(db, access.viewer(db, user, potluck_id)), user.id)
  }

  claim if succeeds {
    every i, later in result {
      every earlier in result[..i] {
        earlier.fed.size > later.fed.size
          or (earlier.fed.size == later.fed.size
            and earlier.made_whole.size >= later.made_whole.size)
      }
    }
  }

  // The harm, in terms of the saved rows alone: nobody is advised to leave out what's essential.
  claim if succeeds {
    every it in result { it.names_optional_ingredient(db, potluck_id) }
  }

  potluck = Spread(db, access.viewer(db, user, potluck_id))
  found = suggest(potluck, user.id)
  prove every it in found {
    every course in potluck.courses {
      every change in changes.for_course(course.dishes, potluck.guests) {
        if it.is_true_to(potluck, course, change, user.id) {
          it.names_optional_ingredient(db, potluck_id)
        }
      }
    }
  } by {
    spares_essentials(it, potluck, course, change, user.id, db, potluck_id)
  }

  found.sorted_by(it => (-it.fed.size, -it.made_whole.size))
}

fn suggest(potluck: Spread, user_id: Str) -> List<Suggestion> {
  claim are_the_changes(result, potluck, user_id)

  one_short = guests_with_one_gap(potluck)
  var found = List<Suggestion>()
  for course in potluck.courses {
    offered = changes.for_course(course.dishes, potluck.guests)
    found.append(offered.map(change => Suggestion(potluck, course, change, one_short, user_id)))
  }

  found
}

fn Suggestion.new(
  potluck: Spread,
  course: CourseDishes,
  change: Change,
  one_short: Set<Text>,
  user_id: Str,
) -> Suggestion {
  proved require every id: Text { one_short.has(id) == has_one_gap(potluck, id) }
  claim result.is_true_to(potluck, course, change, user_id)

  dish = course.dishes[change.dish]
  Suggestion {
    dish_id: dish.id,
    dish_name: potluck.label_of(dish).on_card,
    cook_name: potluck.name_of(dish.cook_id),
    is_mine: dish.cook_id == user_id,
    ingredient: dish.ingredients[change.ingredient].name,
    fed: change.fed.map(id => potluck.name_of(id)),
    made_whole: change.fed.filter(id => one_short.has(id)).map(id => potluck.name_of(id)),
    to_check_if_left_out: to_check(potluck, changes.without(dish, change.ingredient), change.fed),
    to_check_if_on_side: to_check(
      potluck,
      changes.with_on_side(dish, change.ingredient),
      change.fed,
    ),
  }
}

// The changed dish counts for everyone who is fed, so any doubt makes it one to check.
fn to_check(potluck: Spread, changed: Dish, fed: [Text]) -> List<Text> {
  claim potluck.are_names_of(result, doubters(potluck, changed, fed))

  potluck.names_where(guest => fed.has(guest.id) and changed.has_doubt_for(guest))
}

fn guests_with_one_gap(potluck: Spread) -> Set<Text> {
  claim every id: Text { result.has(id) == has_one_gap(potluck, id) }

  var ids = Set<Text>()
  for guest in potluck.guests {
    if potluck.courses.count(course => meal.has_gap(course.dishes, guest)) == 1 {
      ids.add(guest.id)
    }
  }

  ids
}

// ## For the claims

// Each is a change that changes.stet offers, and none of those is left out.
spec fn are_the_changes(shown: [Suggestion], potluck: Spread, user_id: Str) -> Bool {
  is_complete = every course in potluck.courses {
    every change in changes.for_course(course.dishes, potluck.guests) {
      any it in shown { it.is_true_to(potluck, course, change, user_id) }
    }
  }

  is_complete and every it in shown {
    any course in potluck.courses {
      any change in changes.for_course(course.dishes, potluck.guests) {
        it.is_true_to(potluck, course, change, user_id)
      }
    }
  }
}

pub spec fn Suggestion.is_true_to(
  self,
  potluck: Spread,
  course: CourseDishes,
  change: Change,
  user_id: Str,
) -> Bool {
  opaque

  course.dishes.get(change.dish) is some(dish)
    and @dish_id == dish.id
    and potluck.labels.get(dish.id)?.on_card == @dish_name
    and potluck.people.get(dish.cook_id)?.name == @cook_name
    and @is_mine == (dish.cook_id == user_id)
    and dish.ingredients.get(change.ingredient)?.name == @ingredient
    and @fed == potluck.names(change.fed)
    and @made_whole == potluck.names(change.fed.filter(id => has_one_gap(potluck, id)))
    and potluck.are_names_of(
      @to_check_if_left_out,
      doubters(potluck, changes.without(dish, change.ingredient), change.fed),
    )
    and potluck.are_names_of(
      @to_check_if_on_side,
      doubters(potluck, changes.with_on_side(dish, change.ingredient), change.fed),
    )
}

pub spec fn doubters(potluck: Spread, changed: Dish, fed: [Text]) -> [Guest] {
  potluck.guests.filter(guest => fed.has(guest.id) and changed.has_doubt_for(guest))
}

// `State.invariants` says that no other ingredient of the dish has that name.
spec fn Suggestion.names_optional_ingredient(self, db: State, potluck_id: Str) -> Bool {
  dish = db.dishes.row((potluck_id, @dish_id)) else return false
  any listed in dish.recipe.ingredients { listed.name == @ingredient and not listed.is_essential }
}

spec fn has_one_gap(potluck: Spread, id: Str) -> Bool {
  any guest in potluck.guests {
    guest.id == id and potluck.courses.count(course => meal.has_gap(course.dishes, guest)) == 1
  }
}

proof fn spares_essentials(
  shown: Suggestion,
  potluck: Spread,
  course: CourseDishes,
  change: Change,
  user_id: Str,
  db: State,
  potluck_id: Str,
) {
  require shown.is_true_to(potluck, course, change, user_id)
  require course.has_saved_dishes(db, potluck_id)
  require changes.for_course(course.dishes, potluck.guests).has(change)
  claim shown.names_optional_ingredient(db, potluck_id)
}
