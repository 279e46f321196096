import tasks
import test_tabs { css, open_tab }
import server/scenarios { wait }
import ./helpers/accounts { join_by_form, joined }
import ./helpers/steps { invited, occasion, planned_by }
import ./helpers/supper { Supper }
import ./invitations
import ./main { play }

with scenarios

test "a newcomer plans a potluck, and a sign-out clears every tab" with test_tabs {
  play(() => {
    tab = open_tab("/")
    join_by_form(tab, "Ann")
    expect tab.is_visible("No potlucks coming up")
    tab.click("Host a potluck")
    tab.type("Name", "Spring supper")
    tab.type("Date", "2027-02-13")
    tab.click("Create potluck")
    expect tab.is_visible("That date has already passed.")

    tab.type("Date", "2027-03-13")
    tab.click("Create potluck")
    expect tab.is_visible("Spring supper") and tab.is_visible("Saturday, March 13, 2027")

    other_tab = open_tab("/")
    other_tab.click("Account")
    other_tab.click("Sign out")
    expect tab.is_visible("Sign in") and not tab.is_visible("Spring supper")
  })
}

test "a new potluck survives a reload, with its courses" with test_tabs {
  play(() => {
    ann = joined("Ann")
    tab = ann.open_tab("/new")
    tab.type("Name", "Feast")
    tab.type("Date", "2027-03-13")
    tab.paste("Courses", "Cheese, Coffee")
    tab.click("Remove: Side")
    wait(2s)
    tab.reload()
    tab.click("Create potluck")
    expect ann.send(Server.potlucks.mine()) is [feast]
      and feast.occasion.title == "Feast"
      and feast.courses.map(it => it.name) == ["Starter", "Main", "Dessert", "Cheese", "Coffee"]
  })
}

test "potlucks are listed by date, and move to the past when they're over" with test_tabs {
  play(() => {
    ann = joined("Ann")
    _ = ann.send(Server.potlucks.create(occasion("Picnic", "2027-06-01"), ["Main"]))
    _ = ann.send(Server.potlucks.create(occasion("Brunch", "2027-03-01"), ["Main"]))
    _ = planned_by(joined("Bo"))
    tab = ann.open_tab("/")
    expect tab.texts(css(".upcoming h3")) == ["Brunch", "Picnic"]

    wait(24h)
    tab.reload()
    expect tab.texts(css(".upcoming h3")) == ["Picnic"] and tab.texts(css(".past h3")) == ["Brunch"]
  })
}

test "the first screen reminds each cook of their dishes" with test_tabs {
  play(() => {
    Supper { ann, di, flo, .. } = Supper()
    (tab, reminder) = (ann.open_tab("/"), "You have an ingredient list to finish.")
    expect tab.is_visible("6 guests. From you: Lasagna and Crumble.")
      and not tab.is_visible(reminder)
    expect di.open_tab("/").is_visible(reminder)
    expect flo.open_tab("/").is_visible("6 guests. No dish from you.")
  })
}

test "a potluck has from one to eight courses, with different names" {
  play(() => {
    ann = joined("Ann")
    expect ann.send(Server.potlucks.create(occasion(), [])) fails e
      and e.message == "A potluck needs at least one course."
    expect ann.send(Server.potlucks.create(occasion(), ["Main", " main"])) fails e
      and e.message == "Two courses can't have the same name."

    var names: List<CourseName> = ["1", "2", "3", "4", "5", "6", "7", "8"]
    _ = ann.send(Server.potlucks.create(occasion(), names))
    names.push("9")
    expect ann.send(Server.potlucks.create(occasion(), names)) fails e
      and e.message == "A potluck can have up to 8 courses."
  })
}

const at_limit = "You can host up to 50 potlucks, including past ones. Delete one to plan another."

test "a host who has 49 potlucks and sends two more at once gets one" {
  set_time_limit(2m)
  play(() => {
    (ann, bo) = (joined("Ann"), joined("Bo"))
    ids = List.filled_by(49, _ => planned_by(ann))
    planning = Server.potlucks.create(occasion(), ["Main"])
    replies = tasks.map_index(2, _ => ann.post_call(planning))
    expect replies.map(reply => reply.status()).sorted() == [200, 400]
    expect replies.count(reply => reply.contains(at_limit)) == 1

    _ = ann.send(Server.invitations.accept(bo.send(Server.invitations.code(planned_by(bo)))))
    expect ann.send(Server.potlucks.mine()).size == 51

    ann.send(Server.potlucks.delete(Seen.of(ann.send(Server.potlucks.one(ids[0])))))
    _ = planned_by(ann)
    expect planned_by(ann) fails e and e.message == at_limit
  })
}

test "past potlucks count toward the limit, and are there to delete" with test_tabs {
  set_time_limit(2m)
  play(() => {
    ann = joined("Ann")
    for _ in 0..50 { _ = planned_by(ann) }
    wait(24h * 14)
    tab = ann.open_tab("/")
    expect tab.count(css(".past h3")) == 50
    tab.click("Host a potluck")
    tab.type("Name", "Picnic")
    tab.type("Date", "2027-06-01")
    tab.click("Create potluck")
    expect tab.is_visible(at_limit) and tab.value("Name") == "Picnic"
  })
}

test "a host changes the details, and then deletes the potluck" with test_tabs {
  play(() => {
    Supper { id, ann, bo, .. } = Supper()
    other_id = planned_by(bo)
    tab = ann.open_tab("/potlucks/{id}/hosting")
    tab.type("Date", "2027-02-01")
    tab.click("Save details")
    expect tab.has_text(css("body"), "That date has already passed.")
    tab.type("Date", "2027-04-03")
    tab.type("Place", "The park")
    tab.click("Save details")
    expect bo.open_tab("/potlucks/{id}").texts(css(".facts li"))
      == ["Saturday, April 3, 2027", "6:30 PM", "The park", "Hosted by Ann"]

    tab.click("Delete potluck")
    tab.click("Delete")
    expect tab.is_visible("No potlucks coming up")
    expect bo.send(Server.potlucks.mine()).map(it => it.id) == [other_id]
  })
}

test "a potluck isn't deleted from a screen that has missed a new guest" {
  play(() => {
    ann = joined("Ann")
    seen = ann.send(Server.potlucks.one(planned_by(ann)))
    _ = invited("Bo", ann, seen.id)
    expect ann.send(Server.potlucks.delete(Seen.of(seen))) fails e and e.code == "changed_elsewhere"
  })
}

test "a host can still change the note once the date has passed" {
  play(() => {
    ann = joined("Ann")
    id = planned_by(ann)
    wait(24h * 14)
    thanks = Occasion { ..occasion(), note: "Thank you all!" }
    expect ann.send(Server.potlucks.update(id, Edit.of(occasion(), thanks))) == thanks
  })
}

test "a guest can't change or delete the potluck, or open the host's screen" with test_tabs {
  play(() => {
    Supper { id, bo, .. } = Supper()
    seen = bo.send(Server.potlucks.one(id))
    expect bo.send(Server.potlucks.update(id, Edit.of(seen.occasion, occasion("Mine")))) fails e
      and e.kind is :forbidden
    expect bo.send(Server.potlucks.delete(Seen.of(seen))) fails e and e.kind is :forbidden
    expect bo.open_tab("/potlucks/{id}/hosting").is_visible("Only the host can do that.")
  })
}

test "a day isn't over until it has ended in the last time zone" {
  day = occasion(date: "2027-03-13").date
  noon_next_day = time.parse("2027-03-14T12:00:00Z") else panic("not a time")
  expect not is_over(day, noon_next_day - 1s) and is_over(day, noon_next_day)
}
