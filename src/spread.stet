// One potluck's guests and dishes, read into the form that meal.stet's rules take. Nothing that's
// worked out from this is saved, so no plate can be out of date.
import ./access { Viewer }
import ./account
import ./entries { Recipe }
import ./meal { Dish, Guest, Ingredient }
import ./reading
import ./state { State }

// `avoids` is none until they've answered.
pub data Person { name: Text, avoids: List<Text>? }
pub data CourseDishes { id: Text, name: Text, dishes: List<Dish> }

pub data Spread {
  people: Map<Text, Person>,  // Everyone, by id.
  guests: List<Guest>,        // Only those who have said what they avoid.
  courses: List<CourseDishes>,
}

pub fn Spread.new(db: State, viewer: Viewer) -> Spread {
  people = Map.of(viewer.guest_ids(db), id => {
    (id, Person { name: account.name_of(db, id), avoids: viewer.restrictions_of(db, id) })
  })

  var guests = List<Guest>()
  for id, person in people {
    if person.avoids is some(names) { guests.push(read_guest(id, names)) }
  }

  saved = viewer.dishes(db)
  courses = viewer.courses.map(course => CourseDishes {
    id: course.id,
    name: course.name,
    dishes: saved
      .filter(((_, dish)) => dish.recipe.course_id == course.id)
      .map(((id, dish)) => read_dish(id, dish.cook_id, dish.recipe)),
  })

  Spread { people, guests, courses }
}

fn read_guest(id: Str, avoids: [Text]) -> Guest {
  Guest {
    id,
    terms: Set.of(avoids.flat_map(name => reading.restriction(name))),
    unclear: avoids.filter(name => not reading.knows_restriction(name)),
  }
}

pub fn read_dish(id: Str, cook_id: Str, recipe: Recipe) -> Dish {
  ingredients = recipe.ingredients.map(it => Ingredient {
    name: it.name,
    terms: reading.ingredient(it.name),
    is_on_side: it.is_on_side,
    is_known: reading.knows_ingredient(it.name),
  })

  Dish { id, name: recipe.name, cook_id, ingredients, is_finished: recipe.is_finished }
}

pub fn Spread.guest(self, id: Str) -> read Guest? {
  from self

  @guests.first_where(it => it.id == id)
}

pub fn Spread.name_of(self, id: Str) -> Text {
  @people.get(id)?.name else panic("every cook is a guest")
}

pub fn Spread.names_where(self, is_wanted: fn(Guest) -> Bool) -> List<Text> {
  var names = List<Text>()
  for guest in @guests {
    if is_wanted(guest) { names.push(@name_of(guest.id)) }
  }

  names
}
