// What happens to a suggestion, or to the advice in a dish's form, if the potluck changes while its
// cook is making up their mind.
import test_tabs { css }
import server/scenarios { wait }
import ./dishes
import ./guests
import ./helpers/steps { avoid, bring, change_dish, gaps, invited }
import ./helpers/supper { Supper, curry }
import ./main { play }

with scenarios

// The column says whether leaving the peanuts out of Bo's curry still feeds just Cy and Ed, with
// nothing for them to check.
table Event       | keeps_promise: Bool {
  nothing         | true
  dessert_added   | true
  new_restriction | false
  guest_joins     | false
  guest_leaves    | false
  main_added      | false
  curry_changed   | false
  unclear_added   | false
  sauce_added     | false
}

fn Supper.happen(self, event: Event) {
  match event {
    :nothing => {}
    :dessert_added => _ = bring(@ann, @id, "Dessert", "Melon", "melon")
    :new_restriction => avoid(@cy, ["peanuts", "meat", "rice"])
    :guest_joins => avoid(invited("Gus", @ann, @id), ["peanuts", "beef"])
    :guest_leaves => @cy.send(Server.guests.leave(@id))
    :main_added => _ = bring(@ann, @id, "Main", "Pilaf", "rice, carrots")
    :curry_changed => change_dish(@bo, @id, @curry_id, "{curry}, lamb")
    :unclear_added => avoid(@cy, ["peanuts", "meat", "halal"])
    :sauce_added => change_dish(@bo, @id, @curry_id, "{curry}, marinara")
  }

  wait(2s)
}

test "a cook isn't thanked for a change that no longer does what they were told" with test_tabs {
  play(() => {
    Supper { id, bo, cy, curry_id, .. } = Supper()
    tab = bo.open_tab("/potlucks/{id}")
    tab.click("Leave peanuts out of Curry")
    expect tab.is_visible("Cy and Ed will be relying on it.")
    avoid(cy, ["peanuts", "meat", "rice"])
    wait(2s)
    tab.click("I'll do that")
    expect bo.send(Server.dishes.recipe(id, curry_id)).ingredients.size == 4
    expect tab.screen().contains("That suggestion has changed")
  })
}

test "a change is made just when it still closes the gaps that were promised" with test_tabs {
  event = Event.all[each(0..Event.all.size)]
  play(() => {
    supper = Supper()
    tab = supper.bo.open_tab("/potlucks/{supper.id}")
    tab.click(each("Leave peanuts out of Curry", "Serve peanuts on the side of Curry"))
    supper.happen(event)
    before = gaps(supper.ann, supper.id)

    // A pilaf leaves nothing to suggest, and the question goes with its suggestion.
    if event is :main_added {
      expect not tab.is_visible("I'll do that")
    } else {
      tab.click("I'll do that")
    }

    promised: List<(Text, Text)> = [("Cy", "Main"), ("Ed", "Main")]
    expect gaps(supper.ann, supper.id)
      == before.filter(gap => not (event.keeps_promise and promised.has(gap)))
    expect tab.screen().contains("Thank you") == event.keeps_promise
  })
}

test "a cook's form follows what the guests avoid" with test_tabs {
  play(() => {
    Supper { id, bo, di, curry_id, .. } = Supper()
    tab = bo.open_tab("/potlucks/{id}/menu/{curry_id}/edit")
    expect tab.is_visible("It feeds 3 of 5 guests")
    avoid(di, ["rice"])
    wait(2s)
    expect tab.is_visible("It feeds 2 of 5 guests") and tab.is_visible("Avoided by Di")
  })
}

test "a form that has been open says what one that's just been opened does" with test_tabs {
  event = Event.all[each(0..Event.all.size)]
  play(() => {
    supper = Supper()
    (address, figures) = ("/potlucks/{supper.id}/menu/{supper.curry_id}/edit", "h3, .advice li")
    tab = supper.bo.open_tab(address)
    supper.happen(event)
    expect tab.texts(css(figures)) == supper.bo.open_tab(address).texts(css(figures))
  })
}
