// People come to a potluck by a link that its host sends them.
import calls
import time
import server/backend { Now, Tx, User }
import ../share/limits { max_guests }
import ./access
import ./account
import ./potlucks
import ./state { Seat, State }

pub data Invitation {
  title: Text,
  date: time.Date,
  host_name: Text,
  is_over: Bool,
  is_signed_in: Bool,
}

export query code(user: User, db: State, potluck_id: Text) -> Text {
  claim succeeds
    == (access.is_guest(db, user.id, potluck_id)
      and db.potlucks.row(potluck_id)?.host_id == user.id)

  access.hosted(db, user, potluck_id).show_code()
}

// Ends the old link. Those who have already joined stay.
export mutation replace_code(user: User, edit db: State, edit tx: Tx, potluck_id: Text) {
  var potluck = access.hosted(db, user, potluck_id)
  potluck.set_code(tx.new_id())
  db.potlucks.put(potluck_id, potluck)
}

export query open(user: User?, db: State, now: Now, invitation_code: Text) -> Invitation by anyone {
  // Whoever has the link is shown this much, and whoever hasn't is shown nothing.
  claim if succeeds {
    any id: Text {
      db.potlucks.row(id) is some(saved)
        and saved.code() == invitation_code
        and result == Invitation {
          title: saved.occasion.title,
          date: saved.occasion.date,
          host_name: db.names.row(saved.host_id) else "",
          is_over: potlucks.is_over(saved.occasion.date, now),
          is_signed_in: user is not none,
        }
    }
  }

  invited = access.invited(db, invitation_code)
  Invitation {
    title: invited.title,
    date: invited.date,
    host_name: account.name_of(db, invited.host_id),
    is_over: potlucks.is_over(invited.date, now),
    is_signed_in: user is not none,
  }
}

// Returns the potluck's id. Accepting a second time changes nothing.
export mutation accept(user: User, edit db: State, edit tx: Tx, invitation_code: Text) -> Text {
  // Nobody gets a seat without the potluck's present code.
  claim every id: Text {
    if db.seats.has((id, user.id)) and not (old db).seats.has((id, user.id)) {
      (old db).potlucks.row(id)?.code() == invitation_code
    }
  }

  access.Invited { potluck_id, date, .. } = access.invited(db, invitation_code)
  if db.seats.has((potluck_id, user.id)) { return potluck_id }
  if potlucks.is_over(date, tx.now) { fail calls.invalid("This potluck has already happened.") }
  if db.seats.count_under(potluck_id) >= max_guests {
    fail calls.invalid("This potluck is full, with {max_guests} guests.")
  }

  db.seats.insert((potluck_id, user.id), Seat { joined: tx.now })
  potluck_id
}
