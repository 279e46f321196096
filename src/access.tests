import calls { Edit }
import test_tabs
import server/access_test { Customer }
import server/scenarios { TestClient, anonymous }
import server/two_worlds
import ../share/diet_change { DietChange }
import ./choices
import ./courses
import ./diets
import ./dishes
import ./form_types { Occasion, Recipe }
import ./guests
import ./helpers/accounts { joined }
import ./helpers/steps { avoid, bring, id_of, ingredients, occasion, planned_by }
import ./helpers/supper { Supper }
import ./invitations
import ./main { play }
import ./menu
import ./offers
import ./potlucks

with scenarios

// This finds each export by itself, and fails if one potluck's guests can see or change another's.
test "each route keeps potlucks apart" {
  set_time_limit(5m)
  access_test.run(play, set_up_potluck, [
    :shared("/_calls/account/join"),
    :shared("/_calls/reset/*"),
    :shared_input("/_calls/invitations/*", "invitation_code"),

    // The removed guest tries these on potlucks that they host themselves, and rightly keep.
    // guests.tests tries them on the one that they were removed from.
    :outlives_removal("/_calls/plates/all"),
    :outlives_removal("/_calls/menu/preview"),
    :outlives_removal("/_calls/choices/of_guest"),
  ])
}

// This plays the scene twice, changing only the secret, and fails if any route then sends an
// outsider something different.
test "nobody can tell what I avoid unless we share a potluck now" {
  set_time_limit(5m)
  two_worlds.run(play, worlds => {
    ann = joined("Ann")
    id = planned_by(ann)
    (bo, former_guest) = (steps.invited("Bo", ann, id), steps.invited("Cy", ann, id))
    friend_of_host = steps.invited("Di", ann, planned_by(ann))
    _ = former_guest.send(Server.choices.of_guest(id, id_of(bo, id)))
    former_guest.send(Server.guests.leave(id))
    ann.send(Server.invitations.replace_code(id))
    _ = worlds.secretly(
      owner: bo,
      outsiders: [former_guest, friend_of_host, anonymous()],
      () => bo.post_call(Server.diets.save(DietChange { was: [], now: ["pork"] })),
    )

    for outsider in [former_guest, friend_of_host, anonymous()] { probe(outsider, id, "") }
  })
}

// two_worlds can't find arguments for the preview or the offers by itself.
fn probe(outsider: TestClient, potluck_id: Str, course_id: Str) {
  _ = outsider.post_call(Server.menu.preview(potluck_id, none, course_id, ingredients("pork")))
  _ = outsider.post_call(Server.offers.matching("stew"))
}

// The proofs list today's exports by hand. This test also finds one that's added later.
test "a former guest can't tell what has happened at the potluck since" {
  set_time_limit(5m)
  secret = each("unfinished dish", "finished dish", "place")
  two_worlds.run(play, worlds => {
    ann = joined("Ann")
    id = planned_by(ann)
    (bo, former_guest) = (steps.invited("Bo", ann, id), steps.invited("Cy", ann, id))
    avoid(former_guest, ["pork"])
    ann.send(Server.guests.remove(id, id_of(former_guest, id)))
    stew = Recipe { name: "Stew", course_id: ann.send(Server.potlucks.one(id)).courses[0].id }
    finished = Recipe { ..stew, ingredients: ingredients("beef"), is_finished: true }
    moving = Edit.of(occasion(), Occasion { ..occasion(), place: "The park" })
    _ = worlds.secretly(owner: bo, outsiders: [former_guest, anonymous()], () => {
      match secret {
        "unfinished dish" => ann.post_call(Server.dishes.add(id, stew))
        "finished dish" => ann.post_call(Server.dishes.add(id, finished))
        else => ann.post_call(Server.potlucks.update(id, moving))
      }
    })

    for outsider in [former_guest, anonymous()] { probe(outsider, id, stew.course_id) }
  })
}

// two_worlds can't test this, since it has outsiders try each code that the host is shown.
test "only the host's screens are sent the link" with test_tabs {
  play(() => {
    Supper { id, ann, bo, .. } = Supper()
    code = ann.send(Server.invitations.code(id))
    expect not bo.open_tab("/").received_text().contains(code)
    for screen in ["", "/menu", "/guests", "/cards", "/plates/{id_of(ann, id)}", "/hosting"] {
      expect not bo.open_tab("/potlucks/{id}{screen}").received_text().contains(code)
    }

    expect ann.open_tab("/potlucks/{id}/hosting").received_text().contains(code)
  })
}

test "no screen is sent anyone's email address" with test_tabs {
  play(() => {
    Supper { id, ann, .. } = Supper()
    tab = ann.open_tab("/potlucks/{id}")
    for screen in ["Menu", "Guests", "Cards", "Hosting"] { tab.click(screen) }
    expect tab.received_text().contains("Flo") and not tab.received_text().contains("@example.com")
  })
}

// This is called for each of two hosts, on one server.
fn set_up_potluck(name: Str) -> Customer {
  (host, signed_out) = (joined(name), joined("old-{name}"))
  expect signed_out.post("/_calls/sign_out", "").status() == 204
  id = planned_by(host)
  (guest, removed) =
    (steps.invited("guest-{name}", host, id), steps.invited("left-{name}", host, id))
  avoid(host, ["{name} berries"])
  cook_for(name, host, id)
  Customer {
    people: [copy host, guest],
    refused: [(signed_out, "/_calls/account/my_name")],
    leavers: [(copy removed, host.new_call(Server.guests.remove(id, id_of(removed, id))))],
  }
}

// These calls need arguments that agree with each other, which the test can't make up.
fn cook_for(name: Str, cook: TestClient, id: Str) {
  stew = bring(cook, id, "Main", "{name} stew", "{name} berries, rice, salt")
  cook.send(Server.dishes.adjust(id, stew, "salt", :serve_on_side))
  cook.send(Server.dishes.mark_essential(id, stew, "rice"))
  _ = cook.send(Server.offers.matching("stew"))
  _ = cook.send(Server.offers.chosen(id, stew))
  saved = cook.send(Server.dishes.recipe(id, stew))
  _ = cook.send(Server.menu.preview(id, stew, saved.course_id, saved.ingredients))
  _ = cook.send(Server.dishes.update(id, stew, Edit.of(saved, Recipe { ..saved, name: "Hotpot" })))

  listed = cook.send(Server.potlucks.one(id)).courses
  cook.send(Server.courses.move(id, listed[2].id, listed[0].id))
}
