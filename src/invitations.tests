import test_tabs { css, open_tab }
import server/scenarios { anonymous, wait }
import ./helpers/accounts { join_by_form, joined }
import ./helpers/steps { bring, invited, planned_by }
import ./main { play }
import ./potlucks

with scenarios

test "a visitor follows the host's link, makes an account and joins" with test_tabs {
  play(() => {
    ann = joined("Ann")
    id = planned_by(ann)
    host_tab = ann.open_tab("/potlucks/{id}/hosting")
    host_tab.click("Copy link")
    path = "/join/{ann.send(Server.invitations.code(id))}"
    expect host_tab.copied() is some(link) and link.starts_with("http") and link.ends_with(path)

    tab = open_tab(path, browser: "phone")
    expect tab.is_visible("Ann has invited you to") and tab.is_visible("Spring supper")
    expect not tab.has_text(css("body"), "Orchard Lane")
    join_by_form(tab, "Bo")
    tab.click("Join the potluck")
    expect tab.address() == "/potlucks/{id}" and tab.is_visible("12 Orchard Lane")
    expect not tab.is_visible("Hosting")
  })
}

test "only the host can see or replace the link, and the old one then stops working" {
  play(() => {
    ann = joined("Ann")
    id = planned_by(ann)
    (bo, old_code) = (invited("Bo", ann, id), ann.send(Server.invitations.code(id)))
    expect bo.send(Server.invitations.code(id)) fails e and e.kind is :forbidden
    expect bo.send(Server.invitations.replace_code(id)) fails e and e.kind is :forbidden

    ann.send(Server.invitations.replace_code(id))
    expect anonymous().send(Server.invitations.open(old_code)) fails e and e.kind is :not_found
    expect joined("Cy").send(Server.invitations.accept(old_code)) fails e
      and e.message.contains("Ask the host for a new link")
    expect bo.send(Server.potlucks.one(id)).guest_count == 2
  })
}

test "accepting twice takes one seat" {
  play(() => {
    ann = joined("Ann")
    id = planned_by(ann)
    accepting = Server.invitations.accept(ann.send(Server.invitations.code(id)))
    expect invited("Bo", ann, id).send(accepting) == id
    expect ann.send(Server.potlucks.one(id)).guest_count == 2
  })
}

test "nobody joins a potluck that's over" with test_tabs {
  play(() => {
    ann = joined("Ann")
    old_code = ann.send(Server.invitations.code(planned_by(ann)))
    wait(24h * 14)
    bo = joined("Bo")
    tab = bo.open_tab("/join/{old_code}")
    expect tab.is_visible("This potluck has already happened.")
    expect not tab.is_visible("Join the potluck")
    expect bo.send(Server.invitations.accept(old_code)) fails e
      and e.message == "This potluck has already happened."
  })
}

test "moving a potluck replaces its link only if it's over, and the host is told" with test_tabs {
  play(() => {
    ann = joined("Ann")
    id = planned_by(ann)
    first_code = ann.send(Server.invitations.code(id))
    tab = ann.open_tab("/potlucks/{id}/hosting")
    tab.type("Date", "2027-03-20")
    tab.click("Save details")
    expect tab.is_visible("The details are saved.") and not tab.screen().contains("replaced")
    bo = joined("Bo")
    expect bo.send(Server.invitations.accept(first_code)) == id
    _ = bring(bo, id, "Main", "Stew", "beef")

    tab.close()
    wait(24h * 21)
    later_tab = ann.open_tab("/potlucks/{id}/hosting")
    later_tab.type("Place", "The park")
    later_tab.click("Save details")
    expect later_tab.is_visible("The details are saved.")
    expect ann.send(Server.invitations.code(id)) == first_code

    later_tab.type("Date", "2027-04-17")
    later_tab.set_network(each(:ok, :lost_reply(1)))
    later_tab.click("Save details")
    wait(45s)
    cy = joined("Cy")
    expect cy.send(Server.invitations.accept(first_code)) fails e and e.kind is :not_found
    expect later_tab.screen().contains("The old link had ended, so it has been replaced.")

    new_code = ann.send(Server.invitations.code(id))
    expect later_tab.value("Invitation link").ends_with("/join/{new_code}")
    expect cy.send(Server.invitations.accept(new_code)) == id
    expect bo.send(Server.potlucks.one(id)).bringing == ["Stew"]
  })
}
