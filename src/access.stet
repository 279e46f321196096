// Who may see and do what. Queries and mutations get their rows from these functions, and don't
// test the user themselves.
import server/backend { User }
import ./state { Potluck, State }

pub fn potlucks_of(db: State, user: User) -> List<(Text, Potluck)> {
  db.potlucks.all().to_list().filter(((_, potluck)) => potluck.host_id == user.id)
}
