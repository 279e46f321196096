import test_tabs { css }
import server/scenarios { becomes_true }
import ./choices
import ./diets
import ./dishes
import ./helpers/accounts { joined }
import ./helpers/dinner { Dinner }
import ./helpers/steps { avoid, bring, id_of, invited, planned_by }
import ./helpers/supper { Supper }
import ./invitations
import ./main { play }
import ./menu
import ./plates
import ./potlucks
import ./suggestions

with scenarios

test "the guest list says what each person avoids, and has in each course" with test_tabs {
  play(() => {
    Supper { id, ann, .. } = Supper()
    tab = ann.open_tab("/potlucks/{id}/guests")
    expect tab.texts(css("tbody tr > :nth-child(1)")) == ["Ann", "Bo", "Cy", "Di", "Ed", "Flo"]
    expect tab.texts(css("tbody tr > :nth-child(2)")) == [
      "Eats everything", "dairy", "peanuts, meat", "gluten, dairy", "nuts, gluten",
      "Hasn't answered",
    ]
    expect tab.texts(css("tbody tr > :nth-child(4)"))
      == ["Lasagna, Curry", "Curry", "Nothing", "Curry", "Nothing", "–"]
    expect tab.texts(css("tbody tr > :nth-child(3)"))[..2]
      == ["Salad", "To check Salad (skip feta) (to check)"]

    tab.type("Search by name or food", "dairy")
    expect becomes_true(2s, () => tab.texts(css("tbody tr > :nth-child(1)")) == ["Bo", "Di"])
  })
}

test "a guest who leaves takes their dishes, and nobody else's" with test_tabs {
  play(() => {
    Supper { id, ann, bo, .. } = Supper()
    tab = bo.open_tab("/potlucks/{id}/guests")
    expect not tab.is_visible("Remove Cy")
    tab.click("Leave this potluck")
    tab.click("Leave")
    expect tab.is_visible("No potlucks coming up")

    hosts_tab = ann.open_tab("/potlucks/{id}/menu")
    expect hosts_tab.texts(css(".dish h3")) == ["Salad", "Lasagna", "Crumble", "Sorbet"]
  })
}

test "a guest who leaves can join again by the same link, with their list but not their dish"
    with test_tabs {
  play(() => {
    Dinner { id, ann, .. } = Dinner([])
    (code, cy) = (ann.send(Server.invitations.code(id)), invited("Cy", ann, id))
    avoid(cy, ["dairy"])
    _ = bring(cy, id, "Main", "Pilaf", "rice")
    cy.send(Server.guests.leave(id))
    expect cy.send(Server.invitations.accept(code)) == id
    expect cy.send(Server.diets.mine()) == some(["dairy"])

    tab = cy.open_tab("/potlucks/{id}/menu")
    expect tab.count(css(".dish")) == 0
    expect tab.texts(css(".prompt p"))
      == ["Nothing here for Ann and Cy. A dish without dairy would fix that."]
  })
}

test "a guest who is removed loses their open screen, and can't come back" with test_tabs {
  play(() => {
    Supper { id, ann, bo, .. } = Supper()
    (old_code, bos_tab) = (ann.send(Server.invitations.code(id)), bo.open_tab("/potlucks/{id}"))
    tab = ann.open_tab("/potlucks/{id}/guests")
    tab.click("Remove Bo")
    tab.click("Remove")

    expect becomes_true(
      5s,
      () => bos_tab.has_text(css("body"), "You aren't on this potluck's guest list"),
    )
    expect not bos_tab.has_text(css("body"), "Orchard Lane")
    expect bring(bo, id, "Main", "Stew", "beef") fails e and e.kind is :not_found
    expect bo.send(Server.invitations.accept(old_code)) fails e and e.kind is :not_found
  })
}

test "a guest who has been removed can't read anything of the potluck" {
  play(() => {
    Supper { id, ann, bo, curry_id, .. } = Supper()
    ann.send(Server.guests.remove(id, id_of(bo, id)))
    replies = [
      bo.post_call(Server.plates.all(id)),
      bo.post_call(Server.choices.of_guest(id, id_of(ann, id))),
      bo.post_call(Server.menu.whole(id)),
      bo.post_call(Server.menu.preview(id, none, "", [])),
      bo.post_call(Server.suggestions.ranked(id)),
      bo.post_call(Server.dishes.recipe(id, curry_id)),
    ]

    expect replies.all(reply => reply.contains("You aren't on this potluck's guest list"))
  })
}

test "only the host can remove a guest, and the host always stays" {
  play(() => {
    Supper { id, ann, bo, cy, .. } = Supper()
    expect bo.send(Server.guests.remove(id, id_of(cy, id))) fails e and e.kind is :forbidden
    expect ann.send(Server.guests.remove(id, id_of(ann, id))) fails e and e.message == host_stays
    expect ann.send(Server.guests.leave(id)) fails e and e.message == host_stays
  })
}

test "a cook and their dish leave together, even if the server crashes or its disk fails" {
  play(() => {
    ann = joined("Ann")
    id = planned_by(ann)
    bo = invited("Bo", ann, id)
    _ = bring(bo, id, "Starter", "Soup", "leeks")
    _ = simulate(() => bo.post_call(Server.guests.leave(id)))
    dish_count = ann.send(Server.menu.whole(id)).courses[0].dishes.size
    expect ann.send(Server.potlucks.one(id)).guest_count == 1 + dish_count
  })
}
