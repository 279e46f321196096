// The small changes that would feed the most people.
import server/backend { User }
import ./access
import ./changes { Change }
import ./meal
import ./spread { CourseDishes, Spread }
import ./state { State }

pub data Suggestion {
  dish_id: Text,
  dish_name: Text,
  cook_name: Text,
  is_mine: Bool,
  ingredient: Text,
  fed: List<Text>,         // The guests whose gap in this course would close.
  made_whole: List<Text>,  // Those of them who have no other gap.
}

// Those that close the most gaps come first, and then those that complete the most plates.
export query ranked(user: User, db: State, potluck_id: Text) -> List<Suggestion> {
  potluck = Spread(db, access.viewer(db, user, potluck_id))
  one_short = guests_with_one_gap(potluck)
  var found = List<Suggestion>()
  for course in potluck.courses {
    for change in changes.for_course(course.dishes, potluck.guests) {
      dish = course.dishes[change.dish]
      found.push(Suggestion {
        dish_id: dish.id,
        dish_name: dish.name,
        cook_name: potluck.name_of(dish.cook_id),
        is_mine: dish.cook_id == user.id,
        ingredient: dish.ingredients[change.ingredient].name,
        fed: change.fed.map(id => potluck.name_of(id)),
        made_whole: change.fed.filter(id => one_short.has(id)).map(id => potluck.name_of(id)),
      })
    }
  }

  found.sorted_by(it => (-it.fed.size, -it.made_whole.size))
}

fn guests_with_one_gap(potluck: Spread) -> Set<Text> {
  var ids = Set<Text>()
  for guest in potluck.guests {
    if potluck.courses.count(course => meal.has_gap(course.dishes, guest)) == 1 {
      ids.add(guest.id)
    }
  }

  ids
}
