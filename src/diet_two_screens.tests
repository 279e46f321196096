// Two screens that change what someone avoids. Their changes are joined, with no question.
import random
import tasks
import test_tabs { BrowserTab, css }
import server/scenarios { wait }
import ../share/diet_change { DietChange }
import ./diets
import ./helpers/accounts { joined }
import ./helpers/controls { box }
import ./helpers/dinner { Dinner }
import ./helpers/steps { avoid }
import ./main { play }

with scenarios

// ## On the server

test "a screen that's out of date can't wipe out an allergy" {
  play(() => {
    ann = joined("Ann")
    avoid(ann, ["peanuts"])
    _ = ann.send(Server.diets.save(DietChange { was: [], now: ["eggs"] }))
    expect ann.send(Server.diets.mine()) == some(["eggs", "peanuts"])
  })
}

test "a food that two screens add is listed once, whatever its case" {
  play(() => {
    ann = joined("Ann")
    avoid(ann, ["kiwi"])
    _ = ann.send(Server.diets.save(DietChange { was: [], now: [each("kiwi", "Kiwi")] }))
    expect ann.send(Server.diets.mine()) == some(["kiwi"])
  })
}

test "three screens that save at once each get their change" {
  play(() => {
    ann = joined("Ann")
    avoid(ann, ["dairy"])
    lists: List<List<Text>> = [["dairy", "eggs"], ["dairy", "soy"], ["kiwi"]]
    simulate(only: [], () => {
      _ = tasks.map_index(3, i => {
        ann.post_call(Server.diets.save(DietChange { was: ["dairy"], now: lists[i] }))
      })

      expect ann.send(Server.diets.mine())?.sorted() == some(["eggs", "kiwi", "soy"])
    })
  })
}

// ## In the form

// One press is enough, and nothing in the form is marked.
fn save(tab: BrowserTab) {
  tab.click("Save")
  expect tab.count(css("[aria-invalid=true]")) == 0 and not tab.is_visible("Keep mine")
  wait(1s)
}

test "a draft that comes back keeps the allergy that was saved meanwhile" with test_tabs {
  is_saved_by_form = each(true, false)
  play(() => {
    dinner = Dinner([])
    _ = dinner.cook("Pilaf", "rice, peanuts")
    avoid(dinner.bo, ["dairy"])
    laptop = dinner.bo.open_tab("/avoid")
    laptop.click(box("sesame"))
    wait(2s)
    laptop.visit("/")

    if is_saved_by_form {
      phone = dinner.bo.open_tab("/avoid", browser: "phone")
      phone.click(box("peanuts"))
      save(phone)
    } else {
      avoid(dinner.bo, ["dairy", "peanuts"])
    }

    laptop.visit("/avoid")
    save(laptop)
    expect dinner.bo.send(Server.diets.mine()) == some(["dairy", "sesame", "peanuts"])
    expect dinner.standings() == "Ann filled, Bo gap"
  })
}

test "what either of two open screens adds or removes is saved" with test_tabs {
  has_heard = each(true, false)
  play(() => {
    cy = joined("Cy")
    avoid(cy, ["dairy", "eggs"])
    (laptop, phone) = (cy.open_tab("/avoid"), cy.open_tab("/avoid", browser: "phone"))
    if not has_heard { laptop.set_network(:offline) }
    phone.click(box("eggs"))
    phone.type("Anything else", "kiwi")
    save(phone)

    laptop.click(box("dairy"))
    laptop.click(box("sesame"))
    laptop.set_network(:ok)
    save(laptop)
    expect cy.send(Server.diets.mine())?.sorted() == some(["kiwi", "sesame"])
  })
}

test "a joined list that's over the limit is refused, and can then be cut down" with test_tabs {
  play(() => {
    cy = joined("Cy")
    others = List.filled_by(39, n => "food {n}")
    avoid(cy, others)
    laptop = cy.open_tab("/avoid")
    laptop.click(box("sesame"))
    wait(2s)
    laptop.visit("/")
    avoid(cy, others + ["peanuts"])

    laptop.visit("/avoid")
    save(laptop)
    expect laptop.has_text(css("form"), "You can list up to 40 ingredients.")
    expect cy.send(Server.diets.mine()) == others + ["peanuts"]

    laptop.click("Remove: food 0")
    save(laptop)
    expect cy.send(Server.diets.mine())?.sorted() == (others[1..] + ["peanuts", "sesame"]).sorted()
  })
}

test "a box that's ticked and unticked again doesn't undo the other screen's tick" with test_tabs {
  play(() => {
    cy = joined("Cy")
    laptop = cy.open_tab("/avoid")
    for _ in 0..2 { laptop.click(box("sesame")) }
    avoid(cy, ["sesame"])
    save(laptop)
    expect cy.send(Server.diets.mine()) == some(["sesame"])
  })
}

// ## Drawn runs

type Food = dairy | peanuts | kiwi  // Kiwi has no box.
type Action = turn(Food) | save | come_back

// `wishes` has what she last asked for here, of each food that she has touched since she saved.
// `contested` has those that the other screen has changed in that time.
data Screen { tab: BrowserTab, wishes: Map<Food, Bool> = Map(), contested: Set<Food> = Set() }

// Adds the food if the screen doesn't show it, and otherwise removes it.
fn Screen.turn(edit self, food: Food) {
  if food is not :kiwi {
    @wishes[food] = not @tab.is_checked(box(food.name))
    @tab.click(box(food.name))
  } else if @tab.is_visible("Remove: kiwi") {
    @wishes[food] = false
    @tab.click("Remove: kiwi")
  } else {
    @wishes[food] = true
    @tab.type("Anything else", "kiwi")
    @tab.press("enter")
  }
}

fn check_two_screens(actions: [(Size, Action)]) {
  cy = joined("Cy")
  avoid(cy, ["dairy"])
  var screens = ["laptop", "phone"].map(it => Screen { tab: cy.open_tab("/avoid", browser: it) })
  for (at, action) in actions + [(0, Action.save), (1, Action.save)] {
    match action {
      :turn(food) => screens[at].turn(food)
      :come_back => screens[at].tab.reload()
      :save => {
        before = cy.send(Server.diets.mine()) else []
        save(screens[at].tab)
        after = cy.send(Server.diets.mine()) else []
        expect screens[at].tab.address() == "/"
        expect after.size == Food.all.count(food => after.has(food.name))
        for food in Food.all {
          (had, has) = (before.has(food.name), after.has(food.name))
          wish = screens[at].wishes.get(food) else had
          expect has == wish or (has == had and screens[at].contested.has(food))
          if has != had { screens[1 - at].contested.add(food) }
        }

        screens[at].tab.visit("/avoid")
        screens[at] = Screen { tab: screens[at].tab }
      }
    }

    wait(2s)
  }
}

// Generated lists would seldom have both screens change something before either saves.
test "a save changes just the foods that were changed on its screen" (seed: u32) with test_tabs {
  set_time_limit(4m)
  var rng = random.new(seed), actions = List<(Size, Action)>()
  for _ in 0..8 {
    choices = Food.all.map(food => Action.turn(food)) + [Action.save, Action.come_back]
    actions.push((rng.below(2), choices[rng.below(choices.size)]))
  }

  play(() => check_two_screens(actions))
}
