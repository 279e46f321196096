import test_tabs { css }
import server/scenarios { becomes_true, kill, start }
import ./helpers/accounts { joined }
import ./helpers/steps { avoid, bring, invited, planned_by }
import ./helpers/supper { Supper }
import ./main { play }

with scenarios

test "each plate shows its gaps, and the totals add up" with test_tabs {
  play(() => {
    Supper { id, cy, .. } = Supper()
    tab = cy.open_tab("/potlucks/{id}")
    expect tab.is_visible("1 of 5 guests can put together a whole meal")
    expect tab.is_visible("7 gaps to close. Waiting to hear from Flo.")
    expect tab.is_visible("2 guests have a course to check.")
    expect tab.texts(css(".coverage a"))
      == ["Starter 2 gaps 2 to check", "Main 2 gaps", "Dessert 3 gaps"]
    expect tab.texts(css(".setting b")) == ["Cy (you)", "Ann", "Bo", "Di", "Ed", "Flo"]
    expect tab.texts(css(".setting small")) == [
      "No Main",
      "Check Starter",
      "A whole meal",
      "No Dessert",
      "Check Starter",
      "No Starter or Dessert",
      "Nothing to eat",
      "Hasn't answered",
    ]

    // Cy's drawing has a starter to check, a dessert, and an empty place for the main course.
    for bowl in ["course-0.to-check", "course-1.gap", "course-2.full"] {
      expect tab.count(css(".setting:first-child .{bowl}")) == 1
    }

    expect tab.count(css(".setting .gap")) == 7 and tab.count(css(".setting .full")) == 6
    expect tab.count(css(".setting .to-check .question-mark")) == 2
  })
}

test "plates follow what the other guests and cooks do" with test_tabs {
  play(() => {
    Supper { id, ann, di, flo, .. } = Supper()
    tab = ann.open_tab("/potlucks/{id}")
    flos_tab = flo.open_tab("/potlucks/{id}")
    flos_tab.click("Say what you avoid")
    flos_tab.click("gluten")
    flos_tab.click("Save")
    expect flos_tab.address() == "/potlucks/{id}"
    expect becomes_true(5s, () => tab.is_visible("9 gaps to close."))

    _ = bring(di, id, "Dessert", "Melon", "melon")
    expect becomes_true(5s, () => tab.is_visible("5 gaps to close."))
    expect tab.is_visible("2 of 6 guests can put together a whole meal")
  })
}

test "an empty potluck fills up until there's a plate for everyone" with test_tabs {
  play(() => {
    ann = joined("Ann")
    id = planned_by(ann)
    tab = ann.open_tab("/potlucks/{id}")
    expect tab.is_visible("Nobody has said what they avoid yet")

    avoid(ann, [])
    for course in ["Starter", "Main", "Dessert"] { _ = bring(ann, id, course, "Rice", "rice") }
    expect becomes_true(5s, () => tab.is_visible("There's a plate for everyone"))

    // That can't be promised while someone hasn't answered.
    _ = invited("Bo", ann, id)
    expect becomes_true(5s, () => tab.is_visible("1 of 1 guest can put together a whole meal"))
  })
}

test "every plate is the same after a restart" {
  play(() => {
    Supper { id, bo, .. } = Supper()
    before = bo.send(Server.plates.all(id))
    kill()
    start([])
    expect bo.send(Server.plates.all(id)) == before
  })
}
