import tasks
import test_tabs { css }
import server/scenarios
import ./dishes
import ./form_types { Recipe }
import ./helpers/accounts { joined }
import ./helpers/steps { invited, occasion, planned_by }
import ./helpers/supper { Supper }
import ./main { play }
import ./potlucks

with scenarios

test "a host adds, renames, moves and removes courses, and the dishes follow" with test_tabs {
  play(() => {
    Supper { id, ann, .. } = Supper()
    tab = ann.open_tab("/potlucks/{id}/hosting")
    tab.type("New course", "Cheese")
    tab.click("Add")
    tab.click("Rename Dessert")
    tab.type("Course name", "Pudding")
    tab.click("Rename")
    tab.press_in(css(".courses li:last-child button[aria-pressed]"), "space")
    tab.press("up")
    tab.press("space")
    tab.click("Plates")
    expect tab.texts(css(".coverage a"))
      == ["Starter 2 gaps 2 to check", "Main 2 gaps", "Cheese 5 gaps", "Pudding 3 gaps"]

    tab.click("Hosting")
    tab.click("Remove Cheese")
    tab.click("Remove Main")
    expect tab.has_text(css("body"), "Main still has dishes. Ask their cooks to move them first.")
    expect ann.send(Server.potlucks.one(id)).courses.map(it => it.name)
      == ["Starter", "Main", "Pudding"]
  })
}

test "a guest can't change the courses" {
  play(() => {
    Supper { id, bo, .. } = Supper()
    course = copy bo.send(Server.potlucks.one(id)).courses[0]
    expect bo.send(Server.courses.add(id, "Cheese")) fails e and e.kind is :forbidden
    expect bo.send(Server.courses.rename(id, course.id, Edit.of(course.name, "Soup"))) fails e
      and e.kind is :forbidden
    expect bo.send(Server.courses.move(id, course.id, none)) fails e and e.kind is :forbidden
    expect bo.send(Server.courses.remove(id, Seen.of(course))) fails e and e.kind is :forbidden
  })
}

test "the last course stays, and no two share a name" {
  play(() => {
    ann = joined("Ann")
    id = ann.send(Server.potlucks.create(occasion(), ["Main"]))
    course = copy ann.send(Server.potlucks.one(id)).courses[0]
    expect ann.send(Server.courses.remove(id, Seen.of(course))) fails e
      and e.message == "A potluck needs at least one course."
    expect ann.send(Server.courses.add(id, "MAIN")) fails e
      and e.message == "Two courses can't have the same name."
  })
}

test "a dish that races the removal of its course is never left without one" {
  play(() => {
    ann = joined("Ann")
    id = planned_by(ann)
    bo = invited("Bo", ann, id)
    starter = copy ann.send(Server.potlucks.one(id)).courses[0]
    simulate(only: [], () => {
      replies = tasks.map_index(2, i => match i {
        0 => bo.post_call(Server.dishes.add(id, Recipe { name: "Soup", course_id: starter.id }))
        else => ann.post_call(Server.courses.remove(id, Seen.of(starter)))
      })

      expect replies.map(reply => reply.status()).sorted() == [200, 400]
    })
  })
}
