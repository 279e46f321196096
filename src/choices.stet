// One guest's way through the menu: what they can eat, what to skip, and why the rest is out.
import calls
import server/backend { User }
import ./access
import ./meal { Dish, Guest, Standing }
import ./plates { Plate }
import ./spread { CourseDishes, Spread }
import ./state { State }

pub data Choice {
  key dish_id: Text,
  name: Text,
  cook_name: Text,
  is_finished: Bool,
  is_to_check: Bool,
  mixed_in: List<Text>,  // What the guest avoids, and can't leave.
  to_skip: List<Text>,   // What they avoid that's on the side.
  unknown: List<Text>,   // What the pantry can't vouch for.
}

pub data CourseChoices {
  key id: Text,
  name: Text,
  standing: Standing,
  on_plate: List<Choice>,
  ruled_out: List<Choice>,
}

// `unclear` has those of their restrictions that aren't understood.
pub data GuestChoices { plate: Plate, unclear: List<Text>, courses: List<CourseChoices> }

export query of_guest(user: User, db: State, potluck_id: Text, guest_id: Text) -> GuestChoices {
  potluck = Spread(db, access.viewer(db, user, potluck_id))
  person = potluck.people.get(guest_id) else fail calls.not_found("They aren't on the guest list.")
  plate = Plate(potluck, guest_id, person, user.id)
  guest = potluck.guest(guest_id) else return GuestChoices { plate, unclear: [], courses: [] }
  courses = potluck.courses.map(it => CourseChoices(potluck, it, guest))
  GuestChoices { plate, unclear: guest.unclear, courses }
}

fn CourseChoices.new(potluck: Spread, course: CourseDishes, guest: Guest) -> CourseChoices {
  others = course.dishes.filter(dish => not dish.counts_for(guest))
  CourseChoices {
    id: course.id,
    name: course.name,
    standing: meal.standing(course.dishes, guest),
    on_plate: meal.on_plate(course.dishes, guest).map(dish => Choice(potluck, dish, guest)),
    ruled_out: others.map(dish => Choice(potluck, dish, guest)),
  }
}

fn Choice.new(potluck: Spread, dish: Dish, guest: Guest) -> Choice {
  Choice {
    dish_id: dish.id,
    name: dish.name,
    cook_name: potluck.name_of(dish.cook_id),
    is_finished: dish.is_finished,
    is_to_check: dish.is_to_check_for(guest),
    mixed_in: names(dish.ingredients.filter(it => it.spoils_for(guest))),
    to_skip: names(dish.ingredients.filter(it => it.is_on_side and guest.avoids(it))),
    unknown: names(dish.ingredients.filter(it => guest.should_ask_about(it))),
  }
}

fn names(ingredients: [meal.Ingredient]) -> List<Text> { ingredients.map(it => it.name) }
