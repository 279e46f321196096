// Leaving a potluck, and being taken off its guest list.
import calls
import server/backend { Tx, User }
import ./access
import ./state { State }

export mutation leave(user: User, edit db: State, potluck_id: Text) {
  claim if succeeds { not db.seats.has((potluck_id, user.id)) }

  if access.viewer(db, user, potluck_id).is_host() { fail calls.invalid(host_stays) }
  unseat(edit db, potluck_id, user.id)
}

// This replaces the invitation too, or they could come straight back.
export mutation remove(user: User, edit db: State, edit tx: Tx, potluck_id: Text, guest_id: Text) {
  claim if succeeds { not db.seats.has((potluck_id, guest_id)) }

  var potluck = access.hosted(db, user, potluck_id)
  if guest_id == potluck.host_id { fail calls.invalid(host_stays) }
  unseat(edit db, potluck_id, guest_id)
  potluck.set_code(tx.new_id())
  db.potlucks.put(potluck_id, potluck)
}

const host_stays = "A host can't leave their own potluck, but can delete it."

fn unseat(edit db: State, potluck_id: Str, guest_id: Str) {
  db.seats.remove((potluck_id, guest_id))
  for key in db.dishes.all().under(potluck_id).keys() {
    if db.dishes.get(key)?.cook_id == guest_id { db.dishes.remove(key) }
  }
}
