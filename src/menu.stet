// The dishes at a potluck, and who can eat each of them.
import unicode
import server/backend { User }
import ../share/pantry
import ../share/same_name { food_key }
import ../share/words
import ./access
import ./meal { Dish, Guest, Ingredient, Unchecked }
import ./spread { CourseDishes, Spread }
import ./state { State }

part menu/preview

pub data MenuIngredient {
  name: Text,
  is_on_side: Bool,
  contents: List<Text>,
  is_complete: Bool,
  unchecked: List<Unchecked>,
  avoided_by: List<Text>,
  relied_on_by: List<Text>,  // The guests who would avoid it if it weren't complete.
}

pub data MenuDish {
  key id: Text,
  name: Text,
  cook_name: Text,
  is_mine: Bool,
  is_finished: Bool,
  ingredients: List<MenuIngredient>,
  may_contain: List<Text>,  // Out of the foods that are commonly avoided.
  eater_count: Int,
  unchecked_for: List<Text>,  // Its eaters who have a restriction that isn't understood.
}

pub data MenuCourse {
  key id: Text,
  name: Text,
  dishes: List<MenuDish>,
  hungry: List<Text>,      // The guests who have a gap here.
  they_avoid: List<Text>,  // A dish that had none of these would feed them all.
}

pub data Menu { courses: List<MenuCourse>, answered_count: Int }

export query whole(user: User, db: State, potluck_id: Text) -> Menu {
  claim succeeds == access.is_guest(db, user.id, potluck_id)
  claim if succeeds {
    result.is_true_to(Spread(db, access.viewer(db, user, potluck_id)), user.id)
  }

  potluck = Spread(db, access.viewer(db, user, potluck_id))
  courses = potluck.courses.map(course => MenuCourse(potluck, course, user.id))
  Menu { courses, answered_count: potluck.guests.size }
}

fn MenuCourse.new(potluck: Spread, course: CourseDishes, user_id: Str) -> MenuCourse {
  claim result.is_true_to(potluck, course, user_id)

  hungry = potluck.guests.filter(guest => meal.has_gap(course.dishes, guest))
  MenuCourse {
    id: course.id,
    name: course.name,
    dishes: course.dishes.map(dish => MenuDish(potluck, dish, user_id)),
    hungry: hungry.map(guest => potluck.name_of(guest.id)),
    they_avoid: avoided_by_any(potluck, hungry),
  }
}

fn avoided_by_any(potluck: Spread, guests: [Guest]) -> List<Text> {
  claim names_all_they_avoid(result, potluck, guests)

  avoided = guests.flat_map(guest => potluck.people.get(guest.id)?.avoids else List<Text>())
  by_food = Map.of(avoided, name => (food_key(name), name))
  prove every name in avoided {
    by_food.get(food_key(name)) is some(other)
      and food_key(other) == food_key(name)
      and by_food.values().has(other)
  }

  prove every guest in guests {
    if potluck.people.get(guest.id)?.avoids is some(names) {
      every name in names { avoided.has(name) }
    }
  }

  by_food.values()
}

fn MenuDish.new(potluck: Spread, dish: Dish, user_id: Str) -> MenuDish {
  claim result.is_true_to(potluck, dish, user_id)

  MenuDish {
    id: dish.id,
    name: potluck.label_of(dish).on_card,
    cook_name: potluck.name_of(dish.cook_id),
    is_mine: dish.cook_id == user_id,
    is_finished: dish.is_finished,
    ingredients: dish.ingredients.map(ingredient => MenuIngredient(potluck, ingredient)),
    may_contain: common_foods_in(dish),
    eater_count: potluck.guests.count(guest => dish.counts_for(guest)),
    unchecked_for: unchecked_for(potluck, dish),
  }
}

const common_terms = pantry.commonly_avoided.map(name => (name, words.key(name)))

fn common_foods_in(dish: Dish) -> List<Text> {
  claim names_common_foods(result, dish)

  present = common_terms.filter(((_, term)) => dish.ingredients.any(it => it.terms.has(term)))
  present.map(((name, _)) => name)
}

fn unchecked_for(potluck: Spread, dish: Dish) -> List<Text> {
  claim potluck.are_names_of(result, unclear_eaters(potluck, dish))

  potluck.names_where(guest => not guest.unclear.is_empty() and dish.counts_for(guest))
}

fn MenuIngredient.new(potluck: Spread, ingredient: Ingredient) -> MenuIngredient {
  claim result.is_true_to(potluck, ingredient)

  MenuIngredient {
    name: ingredient.name,
    is_on_side: ingredient.is_on_side,
    contents: ingredient.contents,
    is_complete: ingredient.is_complete,
    unchecked: ingredient.unchecked,
    avoided_by: potluck.names_where(guest => guest.avoids(ingredient)),
    relied_on_by: potluck.names_where(guest => guest.relies_on(ingredient)),
  }
}

// ## For the claims

spec fn Menu.is_true_to(self, potluck: Spread, user_id: Str) -> Bool {
  @answered_count == potluck.guests.size
    and @courses.size == potluck.courses.size
    and every i, course in potluck.courses { @courses[i].is_true_to(potluck, course, user_id) }
}

spec fn MenuCourse.is_true_to(self, potluck: Spread, course: CourseDishes, user_id: Str) -> Bool {
  with_gap = potluck.guests.filter(guest => meal.has_gap(course.dishes, guest))
  @id == course.id
    and @name == course.name
    and potluck.are_names_of(@hungry, with_gap)
    and names_all_they_avoid(@they_avoid, potluck, with_gap)
    and @dishes.size == course.dishes.size
    and every i, dish in course.dishes { @dishes[i].is_true_to(potluck, dish, user_id) }
}

// It has each of their restrictions, in somebody's spelling, and nothing else.
spec fn names_all_they_avoid(listed: [Text], potluck: Spread, guests: [Guest]) -> Bool {
  is_complete = every guest in guests {
    if potluck.people.get(guest.id)?.avoids is some(names) {
      every name in names {
        any other in listed { food_key(other) == food_key(name) }
      }
    }
  }

  is_complete and every name in listed {
    any guest in guests {
      potluck.people.get(guest.id)?.avoids is some(names) and names.has(name)
    }
  }
}

// That shares `food_key` with the code. So this says that one name only stands for another if
// they're spelled alike, or else they have words and every one of those agrees.
pub proof fn keeps_foods_apart(name: Str, other: Str) {
  claim if (words.key(name), words.key(other)) returns (key, other_key) {
    if food_key(name) == food_key(other) {
      unicode.name_key(name) == unicode.name_key(other)
        or (key == other_key and any byte in key.bytes { byte != ',' })
    }
  }
}

spec fn MenuDish.is_true_to(self, potluck: Spread, dish: Dish, user_id: Str) -> Bool {
  @id == dish.id
    and potluck.labels.get(dish.id)?.on_card == @name
    and potluck.people.get(dish.cook_id)?.name == @cook_name
    and @is_mine == (dish.cook_id == user_id)
    and @is_finished == dish.is_finished
    and @eater_count == potluck.guests.count(guest => dish.counts_for(guest))
    and potluck.are_names_of(@unchecked_for, unclear_eaters(potluck, dish))
    and @ingredients.size == dish.ingredients.size
    and every i, ingredient in dish.ingredients { @ingredients[i].is_true_to(potluck, ingredient) }
    and names_common_foods(@may_contain, dish)
}

spec fn unclear_eaters(potluck: Spread, dish: Dish) -> [Guest] {
  potluck.guests.filter(guest => dish.counts_for(guest) and guest.unclear.size > 0)
}

// Those on the side count too.
spec fn names_common_foods(listed: [Text], dish: Dish) -> Bool {
  every food: Text {
    listed.has(food) == any (name, term) in common_terms {
      name == food and any it in dish.ingredients { it.terms.has(term) }
    }
  }
}

spec fn MenuIngredient.is_true_to(self, potluck: Spread, ingredient: Ingredient) -> Bool {
  @name == ingredient.name
    and @is_on_side == ingredient.is_on_side
    and @contents == ingredient.contents
    and @is_complete == ingredient.is_complete
    and @unchecked == ingredient.unchecked
    and potluck.are_names_of(@avoided_by, potluck.guests.filter(guest => guest.avoids(ingredient)))
    and potluck.are_names_of(
      @relied_on_by,
      potluck.guests.filter(guest => guest.relies_on(ingredient)),
    )
}
