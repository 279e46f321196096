// Ingredients that a dish can't do without.
import calls { Edit }
import tasks
import test_tabs { css }
import server/scenarios { kill, start, wait }
import ./dishes { Adjustment }
import ./form_types { Recipe }
import ./helpers/dinner { Dinner }
import ./helpers/steps { gaps, ingredients }
import ./main { play }

with scenarios

// Returns the potluck and the dish's id.
fn roast_dinner(list: Str) -> (Dinner, Text) {
  dinner = Dinner([("Cy", "garlic"), ("Di", "vegetarian")])
  roast = dinner.cook("Roast chicken", list)
  (dinner, roast)
}

test "an essential ingredient gets no suggestion or advice until it's unticked" with test_tabs {
  play(() => {
    (Dinner { id, ann, bo }, roast) = roast_dinner("chicken, garlic, salt")
    both: List<Text> = [
      "Leave chicken out of your Roast chicken",
      "Leave garlic out of your Roast chicken",
    ]
    tab = bo.open_tab("/potlucks/{id}")
    expect tab.texts(css(".suggestion p")) == both
    tab.click(css(".suggestion:first-child button", text: "It's essential"))
    expect tab.texts(css(".suggestion p")) == both[1..]

    if each(false, true) {
      kill()
      start([])
      tab.reload()
    }

    expect tab.texts(css(".suggestion p")) == both[1..]
    expect tab.texts(css(".suggestion .effect")) == ["Feeds Cy. That makes a whole meal for Cy."]
    expect gaps(ann, id) == [("Cy", "Main"), ("Di", "Main")]

    tab.visit("/potlucks/{id}/menu/{roast}/edit")
    expect tab.is_checked("chicken is essential") and not tab.is_checked("garlic is essential")
    expect tab.texts(css(".advice small"))
      == ["Avoided by Di", "Avoided by Cy", "Leaving it out closes 1 gap"]

    tab.click("chicken is essential")
    tab.click("Save")
    tab.visit("/potlucks/{id}")
    expect tab.texts(css(".suggestion p")) == both
  })
}

test "nothing takes an essential ingredient out of its dish, and only the cook can mark one" {
  play(() => {
    (Dinner { id, ann, bo }, roast) = roast_dinner("chicken!, garlic, salt")
    saved = bo.send(Server.dishes.recipe(id, roast))
    for adjustment in Adjustment.all {
      expect bo.send(Server.dishes.adjust(id, roast, "chicken", adjustment)) fails e
        and e.message == "“chicken” is marked as essential, so your dish is as it was."
    }

    both = Recipe { ..saved, ingredients: ingredients("garlic, *chicken!, salt") }
    refusal = "“chicken” can't be both essential and on the side."
    expect bo.send(Server.dishes.update(id, roast, Edit.of(saved, both))) fails e
      and e.message == refusal
    expect bo.send(Server.dishes.add(id, both)) fails e and e.message == refusal
    expect ann.send(Server.dishes.mark_essential(id, roast, "garlic")) fails e
      and e.kind is :forbidden
    expect bo.send(Server.dishes.recipe(id, roast)) == saved
  })
}

test "a question that was asked before the tick changes nothing" with test_tabs {
  play(() => {
    (Dinner { id, bo, .. }, roast) = roast_dinner("chicken, garlic, salt")
    tab = bo.open_tab("/potlucks/{id}")
    tab.click(
      each("Leave chicken out of Roast chicken", "Serve chicken on the side of Roast chicken")
    )
    tab.set_network(:offline)
    bo.send(Server.dishes.mark_essential(id, roast, "chicken"))
    tab.click("I'll do that")
    tab.set_network(:ok)
    wait(40s)
    expect not tab.screen().contains("Thank you")
    expect bo.send(Server.dishes.recipe(id, roast)).ingredients
      == ingredients("chicken!, garlic, salt")
  })
}

test "the form drops its advice at the tick, and won't save both ticks" with test_tabs {
  play(() => {
    (Dinner { id, bo, .. }, roast) = roast_dinner("chicken, salt")
    tab = bo.open_tab("/potlucks/{id}/menu/{roast}/edit")
    expect tab.texts(css(".advice small")) == ["Avoided by Di", "Leaving it out closes 1 gap"]
    tab.set_network(:offline)
    tab.click("chicken is essential")
    expect tab.texts(css(".advice small")) == ["Avoided by Di"]

    tab.set_network(:ok)
    tab.click("chicken on the side")
    tab.click("Save")
    expect tab.has_text(css("form"), "“chicken” can't be both essential and on the side.")
    tab.click("chicken on the side")
    tab.click("Save")
    expect bo.send(Server.dishes.recipe(id, roast)).ingredients == ingredients("chicken!, salt")
  })
}

test "of a tick and a change that race from two screens, just one is made" {
  (adjustment, adjusted) = each(
    (Adjustment.leave_out, "garlic, salt"),
    (Adjustment.serve_on_side, "*chicken, garlic, salt"),
  )
  play(() => {
    (Dinner { id, bo, .. }, roast) = roast_dinner("chicken, garlic, salt")
    simulate(only: [], () => {
      replies = tasks.map_index(2, i => match i {
        0 => bo.post_call(Server.dishes.mark_essential(id, roast, "chicken"))
        else => bo.post_call(Server.dishes.adjust(id, roast, "chicken", adjustment))
      })

      expect replies.map(reply => reply.status()).sorted() == [200, 400]
      expect bo.send(Server.dishes.recipe(id, roast)).ingredients
        == ingredients(if replies[0].status() == 200 { "chicken!, garlic, salt" } else { adjusted })
    })
  })
}
