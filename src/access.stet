// Who may see and do what. Queries and mutations get their rows from these functions, and don't
// test the user themselves.
import calls
import time
import server/backend { User }
import server/private_rows
import ./form_types { Course, Occasion }
import ./state { Dish, Potluck, Seat, State }

// ## Potlucks

// A user who is on a potluck's guest list, and the parts of that potluck that any guest may see.
// Only `viewer` makes one, so a function that takes it can't be used for a stranger.
pub check Viewer {
  pub readonly user_id: Text,
  pub readonly potluck_id: Text,
  pub readonly host_id: Text,
  pub readonly occasion: Occasion,
  pub readonly courses: List<Course>,
}

// A stranger gets the same answer whether or not the potluck exists.
pub const not_a_guest = "You aren't on this potluck's guest list, or it has been deleted."

pub fn viewer(db: State, user: User, potluck_id: Str) -> Viewer {
  claim succeeds == is_guest(db, user.id, potluck_id)
  claim if succeeds {
    result.user_id == user.id and result.potluck_id == potluck_id
  }

  claim if succeeds {
    db.potlucks.row(potluck_id) is some(saved)
      and result.host_id == saved.host_id
      and result.occasion == saved.occasion
      and result.courses == saved.courses
  }

  if not db.seats.has((potluck_id, user.id)) { fail calls.not_found(not_a_guest) }
  potluck = db.potlucks.get(potluck_id) else fail calls.not_found(not_a_guest)
  Potluck { host_id, occasion, courses, .. } = potluck
  Viewer { user_id: user.id, potluck_id, host_id, occasion, courses }
}

pub spec fn is_guest(db: State, user_id: Str, potluck_id: Str) -> Bool {
  db.potlucks.has(potluck_id) and db.seats.has((potluck_id, user_id))
}

// One for each potluck that the user is a guest at.
pub fn viewers(db: State, user: User) -> List<Viewer> {
  claim if succeeds {
    every it in result { identical(it, viewer(db, user, it.potluck_id)) }
  }

  claim if succeeds {
    every id: Text {
      db.seats.has((id, user.id)) == any it in result { it.potluck_id == id }
    }
  }

  keys = db.seats.all_with_key(it => it.guest, user.id).keys()
  keys.map(((potluck_id, _)) => viewer(db, user, potluck_id))
}

pub fn Viewer.is_host(self) -> Bool { @user_id == @host_id }

// Only its host gets the whole potluck, which has the invitation's code.
pub fn hosted(db: State, user: User, potluck_id: Str) -> Potluck {
  claim if succeeds { result.host_id == user.id }

  if not viewer(db, user, potluck_id).is_host() {
    fail calls.forbidden("Only the host can do that.")
  }

  db.potlucks.get(potluck_id) else fail calls.not_found(not_a_guest)
}

// All that an invitation's link shows to whoever has it.
pub data Invited { potluck_id: Text, host_id: Text, title: Text, date: time.Date }

pub fn invited(db: State, code: Str) -> Invited {
  claim succeeds == any id: Text { db.potlucks.row(id)?.code() == code }
  claim if succeeds {
    db.potlucks.row(result.potluck_id) is some(saved)
      and saved.code() == code
      and (result.host_id, result.title, result.date)
        == (saved.host_id, saved.occasion.title, saved.occasion.date)
  }

  (potluck_id, potluck) = db.potlucks.find(it => it.invitation, code)
    else fail calls.not_found("This invitation doesn't work any more. Ask the host for a new link.")
  Occasion { title, date, .. } = potluck.occasion
  Invited { potluck_id, host_id: potluck.host_id, title, date }
}

// ## Guests

// In the order that they joined.
pub fn Viewer.guest_ids(self, db: State) -> List<Text> {
  claim every id: Text { result.has(id) == db.seats.has((@potluck_id, id)) }

  by_arrival(@seats(db))
}

// With their guests' ids.
pub fn Viewer.seats(self, db: State) -> List<(Text, Seat)> {
  claim every (id, seat) in result { db.seats.row((@potluck_id, id)) == seat }
  claim every id: Text {
    if db.seats.row((@potluck_id, id)) is some(seat) { result.has((id, seat)) }
  }

  claim result.strictly_sorted((a, b) => a.0 < b.0)

  db.seats.all().under(@potluck_id).to_list().map(((key, seat)) => (key.1, seat))
}

fn by_arrival(seats: [(Text, Seat)]) -> List<Text> {
  seats.sorted_by(((_, seat)) => seat.joined).map(((id, _)) => id)
}

// ## Dishes

// With their ids, oldest first.
pub fn Viewer.dishes(self, db: State) -> List<(Text, Dish)> {
  claim every (id, dish) in result { db.dishes.row((@potluck_id, id)) == dish }
  claim every id: Text {
    if db.dishes.row((@potluck_id, id)) is some(dish) { result.has((id, dish)) }
  }

  claim result.all_distinct(((id, _)) => id) and result.strictly_sorted((a, b) => a.0 < b.0)

  db.dishes.all().under(@potluck_id).to_list().map(((key, dish)) => (key.1, dish))
}

pub fn Viewer.dish(self, db: State, dish_id: Str) -> Dish {
  db.dishes.get((@potluck_id, dish_id))
    else fail calls.not_found("That dish has been taken off the menu.")
}

pub fn Viewer.own_dish(self, db: State, dish_id: Str) -> Dish {
  // The rules would hold if every change were refused, so this says that a cook's never is.
  claim succeeds == (db.dishes.get((@potluck_id, dish_id))?.cook_id == @user_id)

  dish = @dish(db, dish_id)
  if dish.cook_id != @user_id { fail calls.forbidden("Only its cook can change a dish.") }
  dish
}

// ## Restrictions

pub fn own_restrictions(db: State, user: User) -> List<Text>? {
  claim result == saved_restrictions(db, user.id)

  stored = try db.diets.get(user.id)
  (try stored.read(private_rows.read_as(user.id))).avoids.map(name => Text(name))
}

pub fn Viewer.restrictions_of(self, db: State, guest_id: Str) -> List<Text>? {
  claim if result is not none { db.seats.has((@potluck_id, guest_id)) }
  claim if db.seats.has((@potluck_id, guest_id)) { result == saved_restrictions(db, guest_id) }

  if not db.seats.has((@potluck_id, guest_id)) { return none }
  stored = try db.diets.get(guest_id)
  (try stored.read(private_rows.read_as(guest_id))).avoids.map(name => Text(name))
}

// What someone has saved as their own list, or none if they haven't answered.
pub spec fn saved_restrictions(db: State, user_id: Str) -> List<Text>? {
  stored = try db.diets.row(user_id)
  (try stored.read(private_rows.read_as(user_id))).avoids.map(name => Text(name))
}
