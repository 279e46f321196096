import server/access_test { Customer }
import server/scenarios
import ./account { joined }
import ./diets { avoid }
import ./dishes { bring }
import ./main { play }
import ./potlucks { planned_by }
import ./menu

// This finds each export by itself, and fails if a user can see or change what's another's.
test "each route keeps users apart" with scenarios {
  set_time_limit(5m)
  access_test.run(play, set_up_users, [
    :shared("/_calls/account/join"),
    :shared("/_calls/reset/*"),
    :shared_input("/_calls/invitations/*", "invitation_code"),
  ])
}

// This is called for each of two users, on one server.
fn set_up_users(name: Str) -> Customer {
  (user, signed_out) = (joined(name), joined("old-{name}"))
  expect signed_out.post("/_calls/sign_out", "").status() == 204
  avoid(user, ["{name} berries"])
  id = planned_by(user)
  stew = bring(user, id, "Main", "{name} stew", "{name} berries, rice, salt")
  user.send(Server.dishes.adjust(id, stew, "salt", :serve_on_side))
  saved = user.send(Server.dishes.recipe(id, stew))
  _ = user.send(Server.menu.preview(id, stew, saved.course_id, saved.ingredients))
  Customer { people: [user], refused: [(signed_out, "/_calls/account/my_name")] }
}
