// What each guest could eat, and where they have nothing.
import json { Json }
import server/backend { User }
import ./access
import ./meal { Dish, Guest, Standing }
import ./spread { CourseDishes, Person, Spread }
import ./state { State }

// `caption` is the dish's label, and what to skip.
pub data PlateDish { caption: Text, is_to_check: Bool }

// A page that was opened before a deploy asks for the field by this name.
pub PlateDish is Json { caption as "label" }

pub data PlateCourse { key id: Text, name: Text, dishes: List<PlateDish>, standing: Standing }

// Until a guest has answered, `avoids` is none and there are no courses.
pub data Plate {
  key guest_id: Text,
  name: Text,
  is_mine: Bool,
  avoids: List<Text>?,
  courses: List<PlateCourse>,
}

// The user's own plate comes first.
export query all(user: User, db: State, potluck_id: Text) -> List<Plate> {
  claim succeeds == access.is_guest(db, user.id, potluck_id)
  claim if succeeds {
    are_everyones(result, Spread(db, access.viewer(db, user, potluck_id)), user.id)
  }

  potluck = Spread(db, access.viewer(db, user, potluck_id))
  plates = potluck.people.map((id, person) => Plate(potluck, id, person, user.id))
  prove plates.map(plate => plate.guest_id) == potluck.people.keys()
  prove every plate in plates { plate.is_true_to(potluck, user.id) }
  plates.sorted_by(plate => not plate.is_mine)
}

pub fn Plate.new(potluck: Spread, guest_id: Str, person: Person, user_id: Str) -> Plate {
  proved require potluck.people.get(guest_id) == person
  claim result.guest_id == guest_id and result.is_true_to(potluck, user_id)

  var courses = List<PlateCourse>()
  if potluck.guest(guest_id) is some(guest) {
    courses = potluck.courses.map(course => PlateCourse(potluck, course, guest))
  }

  Plate {
    guest_id,
    name: person.name,
    is_mine: guest_id == user_id,
    avoids: person.avoids,
    courses,
  }
}

fn PlateCourse.new(potluck: Spread, course: CourseDishes, guest: Guest) -> PlateCourse {
  claim result.is_true_to(potluck, course, guest)

  on_plate = meal.on_plate(course.dishes, guest)
  dishes = on_plate.map(dish => PlateDish {
    caption: caption(potluck, dish, guest),
    is_to_check: dish.has_doubt_for(guest),
  })

  PlateCourse { id: course.id, name: course.name, dishes, standing: meal.standing(on_plate, guest) }
}

// A dish's name alone would suggest that all of it is safe.
fn caption(potluck: Spread, dish: Dish, guest: Guest) -> Text {
  name = potluck.label_of(dish).on_plate
  to_skip = dish.ingredients.filter(it => guest.avoids(it)).map(it => it.name)
  if to_skip.is_empty() { name } else { "{name} (skip {to_skip.join(", ")})" }
}

// ## For the claims

spec fn are_everyones(plates: [Plate], potluck: Spread, user_id: Str) -> Bool {
  is_permutation(plates.map(plate => plate.guest_id), potluck.people.keys())
    and every plate in plates { plate.is_true_to(potluck, user_id) }
}

pub spec fn Plate.is_true_to(self, potluck: Spread, user_id: Str) -> Bool {
  opaque

  potluck.people.get(@guest_id) is some(person)
    and @name == person.name
    and @is_mine == (@guest_id == user_id)
    and @avoids == person.avoids
    and @courses.size == (if person.avoids is none { 0 } else { potluck.courses.size })
    and every guest in potluck.guests {
      if guest.id == @guest_id {
        every i, course in @courses { course.is_true_to(potluck, potluck.courses[i], guest) }
      }
    }
}

spec fn PlateCourse.is_true_to(self, potluck: Spread, course: CourseDishes, guest: Guest) -> Bool {
  counting = course.dishes.filter(dish => dish.counts_for(guest))
  @id == course.id
    and @name == course.name
    and @standing == meal.standing(course.dishes, guest)
    and @dishes.size == counting.size
    and every i, dish in counting {
      potluck.labels.get(dish.id)?.on_plate is some(name)
        and says_what_to_skip(@dishes[i].caption, name, dish, guest)
        and @dishes[i].is_to_check == dish.is_to_check_for(guest)
    }
}

spec fn says_what_to_skip(text: Str, name: Str, dish: Dish, guest: Guest) -> Bool {
  avoided = dish.ingredients.filter(it => guest.avoids(it)).map(it => it.name)
  if avoided.is_empty() { text == name } else { text == "{name} (skip {avoided.join(", ")})" }
}
