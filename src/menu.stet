// The dishes at a potluck, and who can eat each of them.
import unicode
import server/backend { User }
import ../share/pantry
import ./access
import ./changes
import ./entries { Ingredients, Recipe }
import ./meal { Dish, Ingredient }
import ./spread { CourseDishes, Spread }
import ./state { State }
import ./words

pub data MenuIngredient { name: Text, is_on_side: Bool, is_known: Bool, avoided_by: List<Text> }

pub data MenuDish {
  key id: Text,
  name: Text,
  cook_name: Text,
  is_mine: Bool,
  is_finished: Bool,
  ingredients: List<MenuIngredient>,
  may_contain: List<Text>,  // Out of the foods that are commonly avoided.
  eater_count: Int,
  unchecked_for: List<Text>,  // Its eaters who have a restriction that isn't understood.
}

pub data MenuCourse {
  key id: Text,
  name: Text,
  dishes: List<MenuDish>,
  hungry: List<Text>,      // The guests who have a gap here.
  they_avoid: List<Text>,  // A dish that had none of these would feed them all.
}

pub data Menu { courses: List<MenuCourse>, answered_count: Int }

export query whole(user: User, db: State, potluck_id: Text) -> Menu {
  potluck = Spread(db, access.viewer(db, user, potluck_id))
  courses = potluck.courses.map(course => MenuCourse(potluck, course, user.id))
  Menu { courses, answered_count: potluck.guests.size }
}

fn MenuCourse.new(potluck: Spread, course: CourseDishes, user_id: Str) -> MenuCourse {
  hungry = potluck.guests.filter(guest => meal.has_gap(course.dishes, guest))
  avoided = hungry.flat_map(guest => potluck.people.get(guest.id)?.avoids else List<Text>())
  MenuCourse {
    id: course.id,
    name: course.name,
    dishes: course.dishes.map(dish => MenuDish(potluck, dish, user_id)),
    hungry: hungry.map(guest => potluck.name_of(guest.id)),
    they_avoid: Map.of(avoided, name => (food_key(name), name)).values(),
  }
}

// "Eggs" and "egg" are one food, but a name with no words, such as "🥜", only matches its spelling.
fn food_key(name: Str) -> Text {
  key = words.key(name)
  if key.bytes.all(byte => byte == ',') { unicode.name_key(name) } else { key }
}

const common_terms = pantry.commonly_avoided.map(name => (name, words.key(name)))

fn MenuDish.new(potluck: Spread, dish: Dish, user_id: Str) -> MenuDish {
  present = common_terms.filter(((_, term)) => dish.ingredients.any(it => it.terms.has(term)))
  MenuDish {
    id: dish.id,
    name: dish.name,
    cook_name: potluck.name_of(dish.cook_id),
    is_mine: dish.cook_id == user_id,
    is_finished: dish.is_finished,
    ingredients: dish.ingredients.map(ingredient => MenuIngredient(potluck, ingredient)),
    may_contain: present.map(((name, _)) => name),
    eater_count: potluck.guests.count(guest => dish.counts_for(guest)),
    unchecked_for: unchecked_for(potluck, dish),
  }
}

fn unchecked_for(potluck: Spread, dish: Dish) -> List<Text> {
  potluck.names_where(guest => not guest.unclear.is_empty() and dish.counts_for(guest))
}

fn MenuIngredient.new(potluck: Spread, ingredient: Ingredient) -> MenuIngredient {
  MenuIngredient {
    name: ingredient.name,
    is_on_side: ingredient.is_on_side,
    is_known: ingredient.is_known,
    avoided_by: potluck.names_where(guest => guest.avoids(ingredient)),
  }
}

// ## While a cook is typing

pub data Advice { ingredient: MenuIngredient, gaps_closed: Int }

pub data Preview {
  eater_count: Int,
  answered_count: Int,
  unchecked_for: List<Text>,
  advice: List<Advice>,
}

// What the dish would do if it were saved, with its list finished, in place of `dish_id`.
export query preview(
  user: User,
  db: State,
  potluck_id: Text,
  dish_id: Text?,
  course_id: Text,
  ingredients: Ingredients,
) -> Preview {
  potluck = Spread(db, access.viewer(db, user, potluck_id))
  dish = spread.read_dish("", user.id, Recipe {
    name: "Draft",
    course_id,
    ingredients,
    is_finished: true,
  })

  var course = potluck.courses.filter(it => it.id == course_id).flat_map(it => it.dishes)
  course.retain(other => other.id != dish_id)
  course.insert(0, dish)

  offered = changes.for_course(course, potluck.guests).filter(change => change.dish == 0)
  var advice =
    dish.ingredients.map(it => Advice { ingredient: MenuIngredient(potluck, it), gaps_closed: 0 })
  for change in offered { advice[change.ingredient].gaps_closed = change.fed.size }

  eater_count = potluck.guests.count(guest => dish.counts_for(guest))
  Preview {
    eater_count,
    answered_count: potluck.guests.size,
    unchecked_for: unchecked_for(potluck, dish),
    advice,
  }
}
