// Planning a potluck, and finding it again.
import calls { Edit, Seen }
import time
import server/backend { Tx, User }
import ../share/limits { max_potlucks }
import ./access { Viewer }
import ./account
import ./courses
import ./form_types { Course, CourseName, Occasion }
import ./state { Potluck, Seat, State }

pub data Summary {
  key id: Text,
  occasion: Occasion,
  courses: List<Course>,
  host_name: Text,
  is_host: Bool,
  guest_count: Int,
  bringing: List<Text>,  // The names of the user's own dishes.
  has_unfinished_dish: Bool,
}

fn Summary.new(db: State, viewer: Viewer) -> Summary {
  own_dishes = viewer.dishes(db).map(((_, dish)) => dish).filter(it => it.cook_id == viewer.user_id)
  Summary {
    id: viewer.potluck_id,
    occasion: viewer.occasion,
    courses: viewer.courses,
    host_name: account.name_of(db, viewer.host_id),
    is_host: viewer.is_host(),
    guest_count: viewer.guest_ids(db).size,
    bringing: own_dishes.map(dish => dish.recipe.name),
    has_unfinished_dish: own_dishes.any(dish => not dish.recipe.is_finished),
  }
}

// The user's potlucks, earliest first.
export query mine(user: User, db: State) -> List<Summary> {
  claim if succeeds {
    every summary in result { identical(summary, one(user, db, summary.id)) }
  }

  claim if succeeds {
    every id: Text {
      db.seats.has((id, user.id)) == any summary in result { summary.id == id }
    }
  }

  summaries = access.viewers(db, user).map(viewer => Summary(db, viewer))
  summaries.sorted_by(summary => summary.occasion.date)
}

export query one(user: User, db: State, potluck_id: Text) -> Summary {
  Summary(db, access.viewer(db, user, potluck_id))
}

// Returns the new potluck's id.
export mutation create(
  user: User,
  edit db: State,
  edit tx: Tx,
  occasion: Occasion,
  course_names: List<CourseName>,
) -> Text {
  if db.potlucks.count_by(it => it.host, user.id) >= max_potlucks {
    fail calls.invalid(
      "You can host up to {max_potlucks} potlucks, including past ones. Delete one to plan another."
    )
  }

  check_date(occasion.date, tx.now)
  named = course_names.map(name => Course { id: tx.new_id(), name })
  courses.validate(named)
  id = tx.new_id()
  db.potlucks.insert(id, Potluck(user.id, occasion, named, tx.new_id()))
  db.seats.insert((id, user.id), Seat { joined: tx.now })
  id
}

export mutation update(
  user: User,
  edit db: State,
  edit tx: Tx,
  potluck_id: Text,
  change: Edit<Occasion>,
) -> Occasion {
  var potluck = access.hosted(db, user, potluck_id)
  changed = change.over(potluck.occasion)
  if changed.date != potluck.occasion.date {
    check_date(changed.date, tx.now)

    // Its link ended with the old date, and would work again with the new one.
    if is_over(potluck.occasion.date, tx.now) { potluck.set_code(tx.new_id()) }
  }

  potluck.occasion = changed
  db.potlucks.put(potluck_id, potluck)
  changed
}

// This is refused once if someone has joined since the host looked.
export mutation delete(user: User, edit db: State, seen: Seen<Summary>) {
  claim every other_id: Text, dish_id: Text {
    other_id == seen.value.id
      or db.dishes.row((other_id, dish_id)) == (old db).dishes.row((other_id, dish_id))
  }

  id = seen.value.id
  _ = access.hosted(db, user, id)
  seen.check_unchanged(Summary(db, access.viewer(db, user, id)))
  _ = db.seats.remove_range(:under(id))
  _ = db.dishes.remove_range(:under(id))
  db.potlucks.remove(id)
}

// The server doesn't know where a potluck is, so a day is only over once it has ended everywhere.
pub fn is_over(date: time.Date, now: Moment) -> Bool { date < time.date(now - 12h) }

fn check_date(date: time.Date, now: Moment) {
  if is_over(date, now) {
    fail calls.invalid("That date has already passed.", field: "date")
  }
}
