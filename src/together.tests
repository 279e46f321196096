// What happens between people: races, stale screens, lost replies and restarts.
import calls { Edit, Seen }
import tasks
import test_tabs { css }
import server/scenarios { becomes_true, kill, start, wait }
import ./courses
import ./dishes
import ./form_types { Recipe }
import ./guests
import ./helpers/accounts { joined }
import ./helpers/steps { avoid, bring, ingredients, invited, planned_by }
import ./helpers/supper { Supper }
import ./main { play }
import ./menu
import ./plates
import ./potlucks

with scenarios

test "a dish that races the removal of its course is never left without one" {
  play(() => {
    ann = joined("Ann")
    id = planned_by(ann)
    bo = invited("Bo", ann, id)
    starter = copy ann.send(Server.potlucks.one(id)).courses[0]
    simulate(only: [], () => {
      replies = tasks.map_index(2, i => match i {
        0 => bo.post_call(Server.dishes.add(id, Recipe { name: "Soup", course_id: starter.id }))
        else => ann.post_call(Server.courses.remove(id, Seen.of(starter)))
      })

      expect replies.map(reply => reply.status()).sorted() == [200, 400]
    })
  })
}

test "of three cooks who race for the last place on the menu, one gets it" {
  set_time_limit(2m)
  play(() => {
    ann = joined("Ann")
    id = planned_by(ann)
    cooks = ["Bo", "Cy", "Di"].map(name => invited(name, ann, id))
    for _ in 0..99 { _ = bring(ann, id, "Main", "Rice", "rice") }
    soup = Recipe { name: "Soup", course_id: ann.send(Server.potlucks.one(id)).courses[0].id }
    replies = tasks.map_index(3, i => cooks[i].post_call(Server.dishes.add(id, soup)))
    expect replies.count(reply => reply.status() == 200) == 1
    expect replies.count(reply => reply.contains("This menu is full")) == 2
  })
}

test "a cook whose course goes while they're saving is told, and keeps their typing"
    with test_tabs {
  play(() => {
    ann = joined("Ann")
    id = planned_by(ann)
    tab = invited("Bo", ann, id).open_tab("/potlucks/{id}/menu")
    tab.click("Add a dish to Starter")
    tab.type("Dish", "Soup")
    tab.set_network(:late_request(1s))
    tab.click("Add to the menu")
    ann.send(Server.courses.remove(id, Seen.of(ann.send(Server.potlucks.one(id)).courses[0])))
    expect becomes_true(
      5s,
      () => tab.is_visible("That course isn't on the menu any more. Choose another."),
    )

    wait(1s)
    tab.type("Course", "Main")
    tab.click("Add to the menu")
    expect tab.texts(css(".dish h3")) == ["Soup"]
  })
}

test "an ingredient that's added on a phone survives a save from a laptop" with test_tabs {
  play(() => {
    Supper { id, bo, curry_id, .. } = Supper()
    laptop = bo.open_tab("/potlucks/{id}/menu/{curry_id}/edit")
    laptop.type("Dish", "Korma")
    saved = bo.send(Server.dishes.recipe(id, curry_id))
    with_ghee = Recipe { ..saved, ingredients: ingredients("chickpeas, ghee") }
    _ = bo.send(Server.dishes.update(id, curry_id, Edit.of(saved, with_ghee)))

    // The first press stops to show what has changed.
    for _ in 0..2 {
      wait(1s)
      laptop.click("Save")
    }

    expect bo.send(Server.dishes.recipe(id, curry_id)) == Recipe { ..with_ghee, name: "Korma" }
  })
}

test "a cook isn't thanked for a change that no longer does what they were told" with test_tabs {
  play(() => {
    Supper { id, bo, cy, curry_id, .. } = Supper()
    tab = bo.open_tab("/potlucks/{id}")
    tab.click("Leave peanuts out of Curry")
    expect tab.is_visible("Cy and Ed will be relying on it.")
    avoid(cy, ["peanuts", "meat", "rice"])
    wait(2s)
    tab.click("I'll do that")
    expect bo.send(Server.dishes.recipe(id, curry_id)).ingredients.size == 4
    expect tab.screen().contains("That suggestion has changed")
  })
}

test "a cook's form follows what the guests avoid" with test_tabs {
  play(() => {
    Supper { id, bo, di, curry_id, .. } = Supper()
    tab = bo.open_tab("/potlucks/{id}/menu/{curry_id}/edit")
    expect tab.is_visible("It feeds 3 of 5 guests")
    avoid(di, ["rice"])
    wait(2s)
    expect tab.is_visible("It feeds 2 of 5 guests") and tab.is_visible("Avoided by Di")
  })
}

test "a dish is added once, whatever the network does" with test_tabs {
  play(() => {
    ann = joined("Ann")
    tab = ann.open_tab("/potlucks/{planned_by(ann)}/menu")
    tab.click("Add a dish to Main")
    tab.type("Dish", "Stew")
    tab.set_network(each(:lost_request(1), :lost_reply(1), :repeat(5s)))
    tab.click("Add to the menu")
    wait(45s)
    expect tab.texts(css(".dish h3")) == ["Stew"]
  })
}

test "every plate is the same after a restart" {
  play(() => {
    Supper { id, bo, .. } = Supper()
    before = bo.send(Server.plates.all(id))
    kill()
    start([])
    expect bo.send(Server.plates.all(id)) == before
  })
}

test "a cook and their dish leave together, even if the server crashes or its disk fails" {
  play(() => {
    ann = joined("Ann")
    id = planned_by(ann)
    bo = invited("Bo", ann, id)
    _ = bring(bo, id, "Starter", "Soup", "leeks")
    _ = simulate(() => bo.post_call(Server.guests.leave(id)))
    dish_count = ann.send(Server.menu.whole(id)).courses[0].dishes.size
    expect ann.send(Server.potlucks.one(id)).guest_count == 1 + dish_count
  })
}
