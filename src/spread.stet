// One potluck's guests and dishes, read into the form that meal.stet's rules take. Nothing that's
// worked out from this is saved, so no plate can be out of date.
import ./access { Viewer }
import ./account
import ./form_types { Recipe }
import ./labels { Label, Listing }
import ./meal { Dish, Guest, Ingredient, Unchecked }
import ./reading
import ./state { State }
import ./entries

// `avoids` is none until they've answered.
pub data Person { name: Text, avoids: List<Text>? }
pub data CourseDishes { id: Text, name: Text, dishes: List<Dish> }

pub type Spread {
  pub readonly people: Map<Text, Person>,  // Everyone, by id.
  pub readonly guests: List<Guest>,        // Only those who have said what they avoid.
  pub readonly courses: List<CourseDishes>,
  pub readonly labels: Map<Text, Label>,  // By dish id.
}
  claim are_those_who_answered(@guests, @people)
  claim labels.read_apart(@labels)

pub fn Spread.new(db: State, viewer: Viewer) -> Spread {
  claim are_saved_people(result.people, db, viewer.potluck_id)
  claim are_labels_of_saved_dishes(result.labels, db, viewer.potluck_id)
  claim result.courses.size == viewer.courses.size
  claim every i, course in result.courses {
    course.id == viewer.courses[i].id
      and course.name == viewer.courses[i].name
      and course.has_saved_dishes(db, viewer.potluck_id)
  }

  seated = viewer.guest_ids(db).map(id => {
    (id, Person { name: account.name_of(db, id), avoids: viewer.restrictions_of(db, id) })
  })

  people = Map.of(seated, pair => pair)
  saved = viewer.dishes(db)
  courses = viewer.courses.map(course => CourseDishes {
    id: course.id,
    name: course.name,
    dishes: saved
      .filter(((_, dish)) => dish.recipe.course_id == course.id)
      .map(((id, dish)) => read_dish(id, dish.cook_id, dish.recipe)),
  })

  prove every course in courses { course.has_saved_dishes(db, viewer.potluck_id) }

  listings = saved.map(((id, dish)) => Listing {
    id,
    name: dish.recipe.name,
    cook_name: people.get(dish.cook_id)?.name else panic("every cook is a guest"),
  })

  Spread { guests: read_guests(people), people, courses, labels: labels.tell_apart(listings) }
}

fn read_guests(people: Map<Text, Person>) -> List<Guest> {
  claim are_those_who_answered(result, people)

  var guests = List<Guest>()
  for id, person in people {
    invariant every guest in guests { not _rest.has(guest.id) }
    invariant guests.all_distinct(guest => guest.id)
    invariant every other_id, other in people {
      _rest.has(other_id) or other.avoids is none or any guest in guests { guest.id == other_id }
    }

    if person.avoids is some(names) { guests.push(read_guest(id, names)) }
  }

  guests
}

fn read_guest(id: Str, avoids: [Text]) -> Guest {
  claim result.id == id and has_restrictions(result, avoids)

  Guest {
    id,
    terms: Set.of(avoids.flat_map(name => reading.restriction(name))),
    unclear: avoids.filter(name => not reading.knows_restriction(name)),
  }
}

pub fn read_dish(id: Str, cook_id: Str, recipe: Recipe) -> Dish {
  claim result.id == id and result.cook_id == cook_id and follows_recipe(result, recipe)

  ingredients = recipe.ingredients.map(read_ingredient)
  Dish { id, name: recipe.name, cook_id, ingredients, is_finished: recipe.is_finished }
}

fn read_ingredient(listed: entries.Ingredient) -> Ingredient {
  claim follows_listing(result, listed)

  (name, contents) = (listed.name, listed.contents)

  // A draft may be ticked before it has any entries.
  is_complete = listed.is_complete and not contents.is_empty()
  var terms = if is_complete { reading.outright(name) } else { reading.ingredient(name) }
  terms.append(contents.flat_map(entry => reading.ingredient(entry)))

  var unchecked = contents
    .filter(entry => not reading.knows_ingredient(entry))
    .map(entry => Unchecked { ingredient: name, entry: Text(entry) })
  if not is_complete and not reading.knows_ingredient(name) {
    unchecked.insert(0, Unchecked { ingredient: name })
  }

  Ingredient {
    name,
    terms,
    is_on_side: listed.is_on_side,
    is_essential: listed.is_essential,
    contents: contents.map(entry => Text(entry)),
    is_complete,
    guessed: if is_complete { reading.ingredient(name) } else { [] },
    unchecked,
  }
}

pub fn Spread.guest(self, id: Str) -> read Guest? {
  from self

  @guests.first_where(it => it.id == id)
}

pub fn Spread.name_of(self, id: Str) -> Text {
  @people.get(id)?.name else panic("every cook is a guest")
}

pub fn Spread.label_of(self, dish: Dish) -> Label {
  @labels.get(dish.id) else panic("every dish has a label")
}

pub fn Spread.names_where(self, is_wanted: fn(Guest) -> Bool) -> List<Text> {
  claim @are_names_of(result, @guests.filter(is_wanted))

  var names = List<Text>()
  for guest in @guests {
    if is_wanted(guest) { names.push(@name_of(guest.id)) }
  }

  names
}

// ## For the claims

pub spec fn Spread.names(self, ids: [Text]) -> [Text] {
  ids.map(id => @people.get(id)?.name else "")
}

pub spec fn Spread.are_names_of(self, names: [Text], guests: [Guest]) -> Bool {
  names == guests.map(guest => @people.get(guest.id)?.name else "")
}

pub spec fn are_saved_people(people: Map<Text, Person>, db: State, potluck_id: Str) -> Bool {
  every id: Text { people.has(id) == db.seats.has((potluck_id, id)) }
    and every id, person in people {
      person.name == (db.names.row(id) else "")
        and person.avoids == access.saved_restrictions(db, id)
    }
}

spec fn are_labels_of_saved_dishes(by_id: Map<Text, Label>, db: State, potluck_id: Str) -> Bool {
  every id: Text {
    if db.dishes.row((potluck_id, id)) is some(saved) {
      by_id.get(id) is some(label)
        and label.is_for(saved.recipe.name, db.names.row(saved.cook_id) else "")
    }
  }
}

// Everyone who has answered is there once, with all that they avoid, and nobody else is.
pub spec fn are_those_who_answered(guests: [Guest], people: Map<Text, Person>) -> Bool {
  guests.all_distinct(guest => guest.id)
    and every guest in guests {
      people.get(guest.id)?.avoids is some(names) and has_restrictions(guest, names)
    }
    and every id, person in people {
      if person.avoids is not none {
        any guest in guests { guest.id == id }
      }
    }
}

pub spec fn has_restrictions(guest: Guest, names: [Text]) -> Bool {
  guest.unclear == names.filter(name => not reading.knows_restriction(name)) and every term: Text {
    guest.terms.has(term) == any name in names { reading.restriction(name).has(term) }
  }
}

// Every dish that's saved in this course is there once, and no other is.
pub spec fn CourseDishes.has_saved_dishes(self, db: State, potluck_id: Str) -> Bool {
  @dishes.all_distinct(dish => dish.id)
    and every dish in @dishes {
      db.dishes.row((potluck_id, dish.id)) is some(saved)
        and saved.recipe.course_id == @id
        and saved.cook_id == dish.cook_id
        and follows_recipe(dish, saved.recipe)
    }
    and every id: Text {
      if db.dishes.row((potluck_id, id)) is some(saved) and saved.recipe.course_id == @id {
        any dish in @dishes { dish.id == id }
      }
    }
}

pub spec fn follows_recipe(dish: Dish, recipe: Recipe) -> Bool {
  dish.name == recipe.name
    and dish.is_finished == recipe.is_finished
    and dish.ingredients.size == recipe.ingredients.size
    and every i, listed in recipe.ingredients { follows_listing(dish.ingredients[i], listed) }
}

pub spec fn follows_listing(ingredient: Ingredient, listed: entries.Ingredient) -> Bool {
  opaque

  entry_terms = listed.contents.flat_map(entry => reading.ingredient(entry))
  unchecked_entries = listed.contents
    .filter(entry => not reading.knows_ingredient(entry))
    .map(entry => Unchecked { ingredient: listed.name, entry: Text(entry) })

  ingredient.name == listed.name
    and ingredient.is_on_side == listed.is_on_side
    and ingredient.is_essential == listed.is_essential
    and ingredient.contents == listed.contents.map(entry => Text(entry))
    and ingredient.is_complete == goes_by_list(listed)
    and if goes_by_list(listed) {
      ingredient.terms == reading.outright(listed.name) + entry_terms
        and ingredient.guessed == reading.ingredient(listed.name)
        and ingredient.unchecked == unchecked_entries
    } else {
      ingredient.terms == reading.ingredient(listed.name) + entry_terms
        and ingredient.guessed.is_empty()
        and if reading.knows_ingredient(listed.name) {
          ingredient.unchecked == unchecked_entries
        } else {
          ingredient.unchecked == [Unchecked { ingredient: listed.name }] + unchecked_entries
        }
    }
}

pub spec fn goes_by_list(listed: entries.Ingredient) -> Bool {
  listed.is_complete and listed.contents.size > 0
}
