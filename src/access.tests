import server/access_test { Customer }
import server/scenarios
import ./account { joined }
import ./diets { avoid }
import ./dishes { bring }
import ./main { play }
import ./potlucks { planned_by }

// This finds each export by itself, and fails if a user can see or change what's another's.
test "each route keeps users apart" with scenarios {
  set_time_limit(5m)
  access_test.run(play, set_up_users, [
    :shared("/_calls/account/join"),
    :shared("/_calls/reset/*"),
    :shared_input("/_calls/invitations/*", "invitation_code"),
  ])
}

// This is called for each of two users, on one server.
fn set_up_users(name: Str) -> Customer {
  (user, signed_out) = (joined(name), joined("old-{name}"))
  expect signed_out.post("/_calls/sign_out", "").status() == 204
  avoid(user, ["{name} berries"])
  id = planned_by(user)
  _ = bring(user, id, "Main", "Stew", "{name} beans, rice")
  Customer { people: [user], refused: [(signed_out, "/_calls/account/my_name")] }
}
