// What each guest could eat, and where they have nothing.
import server/backend { User }
import ./access
import ./meal { Dish, Guest, Standing }
import ./spread { Person, Spread }
import ./state { State }

pub data PlateCourse { key id: Text, name: Text, dishes: List<Text>, standing: Standing }

// Until a guest has answered, `avoids` is none and there are no courses.
pub data Plate {
  key guest_id: Text,
  name: Text,
  is_mine: Bool,
  avoids: List<Text>?,
  courses: List<PlateCourse>,
}

// The user's own plate comes first.
export query all(user: User, db: State, potluck_id: Text) -> List<Plate> {
  potluck = Spread(db, access.viewer(db, user, potluck_id))
  plates = potluck.people.map((id, person) => Plate(potluck, id, person, user.id))
  plates.sorted_by(plate => not plate.is_mine)
}

pub fn Plate.new(potluck: Spread, guest_id: Str, person: Person, user_id: Str) -> Plate {
  var courses = List<PlateCourse>()
  if potluck.guest(guest_id) is some(guest) {
    for course in potluck.courses {
      on_plate = meal.on_plate(course.dishes, guest)
      dishes = on_plate.map(dish => label(dish, guest))
      standing = meal.standing(on_plate, guest)
      courses.push(PlateCourse { id: course.id, name: course.name, dishes, standing })
    }
  }

  Plate {
    guest_id,
    name: person.name,
    is_mine: guest_id == user_id,
    avoids: person.avoids,
    courses,
  }
}

// A dish's name alone would suggest that all of it is safe.
fn label(dish: Dish, guest: Guest) -> Text {
  to_skip = dish.ingredients.filter(it => guest.avoids(it)).map(it => it.name)
  if to_skip.is_empty() { dish.name } else { "{dish.name} (skip {to_skip.join(", ")})" }
}
