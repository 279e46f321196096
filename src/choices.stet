// One guest's way through the menu: what they can eat, what to skip, and why the rest is out.
import calls
import json { Json }
import server/backend { User }
import ./access
import ./entries
import ./meal { Dish, Guest, Standing, Unchecked }
import ./plates { Plate }
import ./reading
import ./spread { CourseDishes, Spread }
import ./state { State }

pub data CooksList { key ingredient: Text, contents: List<Text> }

pub data Choice {
  key dish_id: Text,
  name: Text,
  cook_name: Text,
  is_finished: Bool,
  is_to_check: Bool,
  mixed_in: List<Text>,        // What the guest avoids, and can't leave.
  to_skip: List<Text>,         // What they avoid that's on the side.
  unchecked: List<Unchecked>,  // What the pantry can't vouch for.
  relied_on: List<CooksList>,  // What they'd avoid, but for the cook's word that this is all of it.
}

// A page that was opened before a deploy asks for the field by this name.
pub Choice is Json { unchecked as "unknown" }

pub data CourseChoices {
  key id: Text,
  name: Text,
  standing: Standing,
  on_plate: List<Choice>,
  ruled_out: List<Choice>,
}

// `unclear` has those of their restrictions that aren't understood.
pub data GuestChoices { plate: Plate, unclear: List<Text>, courses: List<CourseChoices> }

export query of_guest(user: User, db: State, potluck_id: Text, guest_id: Text) -> GuestChoices {
  claim succeeds
    == (access.is_guest(db, user.id, potluck_id) and access.is_guest(db, guest_id, potluck_id))
  claim if succeeds {
    result.plate.guest_id == guest_id
      and result.is_true_to(Spread(db, access.viewer(db, user, potluck_id)), user.id)
  }

  // The harm, in terms of the saved rows alone.
  claim if succeeds {
    every course in result.courses {
      every choice in course.on_plate { choice.is_safe_to_take(db, potluck_id, guest_id) }
    }
  }

  // Nor can they take one dish for another, in any course.
  claim if succeeds {
    every course in result.courses {
      every other in result.courses { course.reads_apart_from(other) }
    }
  }

  potluck = Spread(db, access.viewer(db, user, potluck_id))
  person = potluck.people.get(guest_id) else fail calls.not_found("They aren't on the guest list.")
  plate = Plate(potluck, guest_id, person, user.id)
  guest = potluck.guest(guest_id) else return GuestChoices { plate, unclear: [], courses: [] }
  courses = potluck.courses.map(it => CourseChoices(potluck, it, guest))
  prove every i, course in courses {
    every choice in course.on_plate { choice.is_safe_to_take(db, potluck_id, guest_id) }
  } by {
    offers_only_safe_dishes(course, potluck, potluck.courses[i], guest, db, potluck_id)
  }

  prove every i, course in courses { course.uses_labels(potluck) } by {
    labels_every_dish(course, potluck, potluck.courses[i], guest)
  }

  GuestChoices { plate, unclear: guest.unclear, courses }
}

fn CourseChoices.new(potluck: Spread, course: CourseDishes, guest: Guest) -> CourseChoices {
  claim result.is_true_to(potluck, course, guest)

  others = course.dishes.filter(dish => not dish.counts_for(guest))
  CourseChoices {
    id: course.id,
    name: course.name,
    standing: meal.standing(course.dishes, guest),
    on_plate: meal.on_plate(course.dishes, guest).map(dish => Choice(potluck, dish, guest)),
    ruled_out: others.map(dish => Choice(potluck, dish, guest)),
  }
}

fn Choice.new(potluck: Spread, dish: Dish, guest: Guest) -> Choice {
  claim result.is_true_to(potluck, dish, guest)

  unchecked = dish.ingredients.flat_map(it => it.unchecked)
  Choice {
    dish_id: dish.id,
    name: potluck.label_of(dish).on_plate,
    cook_name: potluck.name_of(dish.cook_id),
    is_finished: dish.is_finished,
    is_to_check: dish.is_to_check_for(guest),
    mixed_in: names(dish.ingredients.filter(it => it.spoils_for(guest))),
    to_skip: names(dish.ingredients.filter(it => it.is_on_side and guest.avoids(it))),
    unchecked: if guest.terms.is_empty() { [] } else { unchecked },
    relied_on: dish.ingredients
      .filter(it => guest.relies_on(it))
      .map(it => CooksList { ingredient: it.name, contents: it.contents }),
  }
}

fn names(ingredients: [meal.Ingredient]) -> List<Text> { ingredients.map(it => it.name) }

// ## For the claims

// The dish's list is finished, and the guest is told of all that matches their restrictions.
spec fn Choice.is_safe_to_take(self, db: State, potluck_id: Str, guest_id: Str) -> Bool {
  opaque

  dish = db.dishes.row((potluck_id, @dish_id)) else return false
  restrictions = access.saved_restrictions(db, guest_id) else return false
  dish.recipe.is_finished and every listed in dish.recipe.ingredients {
    every restriction in restrictions {
      every term in reading.restriction(restriction) { @accounts_for(listed, term) }
    }
  }
}

// An ingredient that has this term in its name or in an entry is on the side, and they're told to
// skip it. The one exception is a ticked name that doesn't say so outright, and then they're shown
// the cook's list.
spec fn Choice.accounts_for(self, listed: entries.Ingredient, term: Text) -> Bool {
  opaque

  if listed.is_on_side and @to_skip.has(listed.name) { return true }
  if any entry in listed.contents { reading.ingredient(entry).has(term) } { return false }
  if not spread.goes_by_list(listed) { return not reading.ingredient(listed.name).has(term) }
  is_shown = any list in @relied_on {
    list.ingredient == listed.name and list.contents == listed.contents.map(entry => Text(entry))
  }

  not reading.outright(listed.name).has(term)
    and (is_shown or not reading.ingredient(listed.name).has(term))
}

spec fn CourseChoices.reads_apart_from(self, other: CourseChoices) -> Bool {
  every first in @on_plate + @ruled_out {
    every second in other.on_plate + other.ruled_out {
      first.dish_id == second.dish_id or first.name != second.name
    }
  }
}

spec fn CourseChoices.uses_labels(self, potluck: Spread) -> Bool {
  every it in @on_plate + @ruled_out { potluck.labels.get(it.dish_id)?.on_plate == it.name }
}

spec fn GuestChoices.is_true_to(self, potluck: Spread, user_id: Str) -> Bool {
  @plate.is_true_to(potluck, user_id)
    and @courses.size == @plate.courses.size
    and every guest in potluck.guests {
      if guest.id == @plate.guest_id {
        @unclear == guest.unclear
          and every i, course in @courses { course.is_true_to(potluck, potluck.courses[i], guest) }
      }
    }
}

spec fn CourseChoices.is_true_to(
  self,
  potluck: Spread,
  course: CourseDishes,
  guest: Guest,
) -> Bool {
  counting = course.dishes.filter(dish => dish.counts_for(guest))
  others = course.dishes.filter(dish => not dish.counts_for(guest))
  @id == course.id
    and @name == course.name
    and @standing == meal.standing(course.dishes, guest)
    and @on_plate.size == counting.size
    and @ruled_out.size == others.size
    and every i, dish in counting { @on_plate[i].is_true_to(potluck, dish, guest) }
    and every i, dish in others { @ruled_out[i].is_true_to(potluck, dish, guest) }
}

spec fn Choice.is_true_to(self, potluck: Spread, dish: Dish, guest: Guest) -> Bool {
  opaque

  listed = dish.ingredients
  trusted = listed.filter(it => guest.relies_on(it))
  @dish_id == dish.id
    and potluck.labels.get(dish.id)?.on_plate == @name
    and potluck.people.get(dish.cook_id)?.name == @cook_name
    and @is_finished == dish.is_finished
    and @mixed_in == listed.filter(it => guest.avoids(it) and not it.is_on_side).map(it => it.name)
    and @to_skip == listed.filter(it => guest.avoids(it) and it.is_on_side).map(it => it.name)
    and @unchecked
      == (if guest.terms.is_empty() { [] } else { listed.flat_map(it => it.unchecked) })
    and @relied_on == trusted.map(it => CooksList { ingredient: it.name, contents: it.contents })
    and @is_to_check == (dish.counts_for(guest) and @unchecked.size + guest.unclear.size > 0)
}

proof fn labels_every_dish(
  shown: CourseChoices,
  potluck: Spread,
  course: CourseDishes,
  guest: Guest,
) {
  require shown.is_true_to(potluck, course, guest)
  claim shown.uses_labels(potluck)
}

proof fn offers_only_safe_dishes(
  shown: CourseChoices,
  potluck: Spread,
  course: CourseDishes,
  guest: Guest,
  db: State,
  potluck_id: Str,
) {
  require shown.is_true_to(potluck, course, guest) and course.has_saved_dishes(db, potluck_id)
  require potluck.people.get(guest.id)?.avoids is some(saved)
    and access.saved_restrictions(db, guest.id) == saved
    and spread.has_restrictions(guest, saved)
  claim every choice in shown.on_plate { choice.is_safe_to_take(db, potluck_id, guest.id) }

  prove every i, dish in course.dishes.filter(it => it.counts_for(guest)) {
    shown.on_plate[i].is_safe_to_take(db, potluck_id, guest.id)
  } by {
    prove dish.counts_for(guest) and shown.on_plate[i].is_true_to(potluck, dish, guest)
    prove db.dishes.row((potluck_id, dish.id)) is some(saved)
      and spread.follows_recipe(dish, saved.recipe)
    if db.dishes.row((potluck_id, dish.id)) is some(saved) {
      prove every at, listed in saved.recipe.ingredients {
        every term: Text {
          if guest.terms.has(term) { shown.on_plate[i].accounts_for(listed, term) }
        }
      } by {
        tells_of_ingredient(shown.on_plate[i], potluck, dish, guest, dish.ingredients[at], listed)
      }
    }
  }
}

proof fn tells_of_ingredient(
  shown: Choice,
  potluck: Spread,
  dish: Dish,
  guest: Guest,
  ingredient: meal.Ingredient,
  listed: entries.Ingredient,
) {
  require dish.counts_for(guest) and shown.is_true_to(potluck, dish, guest)
  require dish.ingredients.has(ingredient) and spread.follows_listing(ingredient, listed)
  claim every term: Text {
    if guest.terms.has(term) { shown.accounts_for(listed, term) }
  }

  prove if guest.avoids(ingredient) { listed.is_on_side and shown.to_skip.has(listed.name) }
  prove if guest.relies_on(ingredient) {
    shown.relied_on.has(CooksList { ingredient: ingredient.name, contents: ingredient.contents })
  }
}
