import tasks
import server/scenarios
import ./helpers/accounts { joined }
import ./helpers/steps { bring, ingredients, invited, planned_by }
import ./main { play }
import ./potlucks

with scenarios

test "only its cook can change or remove a dish, and not even the host" {
  play(() => {
    ann = joined("Ann")
    id = planned_by(ann)
    (bo, cy) = (invited("Bo", ann, id), invited("Cy", ann, id))
    stew = bring(bo, id, "Main", "Stew", "beef, onions")
    saved = bo.send(Server.dishes.recipe(id, stew))
    changed = Recipe { ..saved, ingredients: ingredients("onions") }
    for other in [ann, cy] {
      expect other.send(Server.dishes.update(id, stew, Edit.of(saved, changed))) fails e
        and e.message == "Only its cook can change a dish."
      expect other.send(Server.dishes.remove(id, stew, Seen.of(saved))) fails e
        and e.kind is :forbidden
    }

    expect bo.send(Server.dishes.update(id, stew, Edit.of(saved, changed))) == changed
    bo.send(Server.dishes.remove(id, stew, Seen.of(changed)))
    expect bo.send(Server.dishes.recipe(id, stew)) fails e and e.kind is :not_found
    expect joined("Mal").send(Server.dishes.add(id, saved)) fails e and e.kind is :not_found
  })
}

test "a screen that's out of date can't drop an ingredient, or remove the dish" {
  play(() => {
    ann = joined("Ann")
    id = planned_by(ann)
    stew = bring(ann, id, "Main", "Stew", "beef")
    seen = ann.send(Server.dishes.recipe(id, stew))
    _ = ann.send(Server.dishes.update(id, stew, Edit.of(seen, Recipe {
      ..seen,
      ingredients: ingredients("beef, peanuts"),
    })))

    renaming = Edit.of(seen, Recipe { ..seen, name: "Hotpot" })
    expect ann.send(Server.dishes.update(id, stew, renaming)) fails e
      and e.code == "changed_elsewhere"
    expect ann.send(Server.dishes.remove(id, stew, Seen.of(seen))) fails e
      and e.code == "changed_elsewhere"
  })
}

test "a cook's mistakes are explained" {
  play(() => {
    ann = joined("Ann")
    id = planned_by(ann)
    expect bring(ann, id, "Soup", "Broth", "water") fails e and e.message.contains("Choose another")
    expect bring(ann, id, "Main", "Pie", "butter, *Butter") fails e
      and e.message == "“Butter” is listed twice."

    pie = bring(ann, id, "Main", "Pie", "butter")
    saved = ann.send(Server.dishes.recipe(id, pie))
    emptying = Edit.of(saved, Recipe { ..saved, ingredients: [] })
    expect ann.send(Server.dishes.update(id, pie, emptying)) fails e
      and e.message.contains("List at least one ingredient")
  })
}

test "of three cooks who race for the last place on the menu, one gets it" {
  set_time_limit(2m)
  play(() => {
    ann = joined("Ann")
    id = planned_by(ann)
    cooks = ["Bo", "Cy", "Di"].map(name => invited(name, ann, id))
    for _ in 0..99 { _ = bring(ann, id, "Main", "Rice", "rice") }
    soup = Recipe { name: "Soup", course_id: ann.send(Server.potlucks.one(id)).courses[0].id }
    replies = tasks.map_index(3, i => cooks[i].post_call(Server.dishes.add(id, soup)))
    expect replies.count(reply => reply.status() == 200) == 1
    expect replies.count(reply => reply.contains("This menu is full")) == 2
  })
}
