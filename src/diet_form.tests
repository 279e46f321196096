// The form for what someone avoids, which mustn't lose a food or make one up.
import random
import test_tabs { BrowserTab, css, role }
import server/scenarios { wait }
import ./diets
import ./helpers/accounts { joined }
import ./helpers/dinner { Dinner }
import ./helpers/steps { avoid }
import ./main { play }

with scenarios, test_tabs

fn box(name: Str) -> Text { role(:checkbox, name) }

// ## Typing and ticking

test "an allergy that's typed and then ticked is saved once" {
  (typed, expected) = each(("sesame", "sesame"), ("Sesame", "sesame"), ("kiwi", "kiwi, sesame"))
  is_tapped = each(false, true)
  play(() => {
    dinner = Dinner([])
    _ = dinner.cook("Pilaf", "rice, sesame")
    tab = dinner.bo.open_tab("/avoid")
    tab.type("Anything else", typed)
    if is_tapped { tab.tap(box("sesame")) } else { tab.click(box("sesame")) }
    expect tab.is_checked(box("sesame"))
    tab.click("Save")
    expect dinner.bo.send(Server.diets.mine())?.join(", ") == expected
    expect dinner.standings() == "Ann filled, Bo gap"
  })
}

test "a box shows and removes a name that was saved in another case" {
  play(() => {
    ann = joined("Ann")
    avoid(ann, ["Sesame", "kiwi"])
    tab = ann.open_tab("/avoid")
    expect tab.is_checked(box("sesame"))
    tab.click(box("sesame"))
    tab.click("Save")
    expect ann.send(Server.diets.mine()) == some(["kiwi"])
  })
}

type Box = sesame | fish
type Spelling = lower | upper
type Press = on_box | on_label | by_finger
type Step = type_box(Box, Spelling) | type_other | enter | press(Box, Press)
type Steps = List<Step> where it.size <= 5

// What the guest has asked for, and what they've typed and not yet entered.
data Wishes { names: List<Text>, typed: Text? = none }

fn Wishes.add(edit self, name: Str) {
  if not @names.has(name) { @names.push(name) }
}

fn Wishes.enter(edit self) {
  if @typed.take() is some(name) { @add(name.lower_ascii()) }
}

fn Wishes.type_in(edit self, tab: BrowserTab, text: Str) {
  tab.type("Anything else", text)
  @typed = text
}

fn check_steps(steps: [Step]) {
  ann = joined("Ann")
  tab = ann.open_tab("/avoid")
  var wishes = Wishes { names: [] }
  for step in steps {
    match step {
      :type_box(food, :lower) => wishes.type_in(tab, food.name)
      :type_box(food, :upper) => wishes.type_in(tab, food.name.upper_ascii())
      :type_other => wishes.type_in(tab, "kiwi")
      :enter => if wishes.typed is not none {
        tab.press("enter")
        wishes.enter()
      }
      :press(food, how) => {
        was_empty = not tab.is_checked(box(food.name))
        match how {
          :on_box => tab.click(box(food.name))
          :on_label => tab.click(css(".choices label", text: food.name))
          :by_finger => tab.tap(box(food.name))
        }

        expect tab.is_checked(box(food.name)) == was_empty
        wishes.enter()
        if was_empty { wishes.add(food.name) } else { wishes.names.retain(it => it != food.name) }
      }
    }
  }

  tab.press_in(role(:button, "Save"), "enter")
  wishes.enter()
  expect ann.send(Server.diets.mine())?.sorted() == wishes.names.sorted()
}

test "a press turns a box from what it showed, and just what was asked for is saved" (
  steps: Steps,
) {
  set_time_limit(4m)
  play(() => check_steps(steps))
}

// ## Two screens

// She may be shown the joined list and asked again, but nothing in it is marked.
fn save(tab: BrowserTab) {
  tab.click("Save")
  expect tab.count(css("[aria-invalid=true]")) == 0 and not tab.is_visible("Keep mine")
  wait(1s)
  if tab.address() == "/avoid" { tab.click("Save") }
}

test "a draft that comes back keeps the allergy that was saved meanwhile" {
  play(() => {
    dinner = Dinner([])
    _ = dinner.cook("Pilaf", "rice, peanuts")
    avoid(dinner.bo, ["dairy"])
    laptop = dinner.bo.open_tab("/avoid")
    laptop.click(box("sesame"))
    wait(2s)
    laptop.visit("/")

    phone = dinner.bo.open_tab("/avoid", browser: "phone")
    phone.click(box("peanuts"))
    save(phone)

    laptop.visit("/avoid")
    save(laptop)
    expect dinner.bo.send(Server.diets.mine())?.sorted() == some(["dairy", "peanuts", "sesame"])
    expect dinner.standings() == "Ann filled, Bo gap"
  })
}

test "what either of two open screens adds or removes is saved" {
  has_heard = each(true, false)
  play(() => {
    cy = joined("Cy")
    avoid(cy, ["dairy", "eggs"])
    (laptop, phone) = (cy.open_tab("/avoid"), cy.open_tab("/avoid", browser: "phone"))
    if not has_heard { laptop.set_network(:offline) }
    phone.click(box("eggs"))
    phone.type("Anything else", "kiwi")
    save(phone)

    laptop.click(box("dairy"))
    laptop.click(box("sesame"))
    laptop.set_network(:ok)
    save(laptop)
    expect cy.send(Server.diets.mine())?.sorted() == some(["kiwi", "sesame"])
  })
}

test "a joined list that's over the limit is refused, and can then be cut down" {
  play(() => {
    cy = joined("Cy")
    others = List.filled_by(39, n => "food {n}")
    avoid(cy, others)
    laptop = cy.open_tab("/avoid")
    laptop.click(box("sesame"))
    wait(2s)
    laptop.visit("/")
    avoid(cy, others + ["peanuts"])

    laptop.visit("/avoid")
    save(laptop)
    expect laptop.has_text(css("form"), "You can list up to 40 ingredients.")
    expect cy.send(Server.diets.mine()) == others + ["peanuts"]

    laptop.click("Remove: food 0")
    save(laptop)
    expect cy.send(Server.diets.mine())?.sorted() == (others[1..] + ["peanuts", "sesame"]).sorted()
  })
}

test "a draft is marked as unsaved until it's discarded, undone or saved" {
  ending = each("Discard", box("sesame"), "Save")
  play(() => {
    cy = joined("Cy")
    avoid(cy, ["dairy"])
    tab = cy.open_tab("/avoid")
    tab.click(box("sesame"))
    wait(2s)
    tab.reload()
    expect tab.has_text(css("form"), "hasn't been saved") and tab.is_checked(box("sesame"))

    tab.click(ending)
    wait(2s)
    tab.visit("/avoid")
    expect not tab.has_text(css("form"), "hasn't been saved") and tab.is_checked(box("dairy"))
    expect tab.is_checked(box("sesame")) == (ending == "Save")
  })
}

type Food = dairy | peanuts | kiwi  // Kiwi has no box.
type Action = turn(Food) | save | come_back

// `wishes` has what she last asked for here, of each food that she has touched since she saved.
// `contested` has those that the other screen has changed in that time.
data Screen { tab: BrowserTab, wishes: Map<Food, Bool> = Map(), contested: Set<Food> = Set() }

// Adds the food if the screen doesn't show it, and otherwise removes it.
fn Screen.turn(edit self, food: Food) {
  if food is not :kiwi {
    @wishes[food] = not @tab.is_checked(box(food.name))
    @tab.click(box(food.name))
  } else if @tab.is_visible("Remove: kiwi") {
    @wishes[food] = false
    @tab.click("Remove: kiwi")
  } else {
    @wishes[food] = true
    @tab.type("Anything else", "kiwi")
    @tab.press("enter")
  }
}

fn check_two_screens(actions: [(Size, Action)]) {
  cy = joined("Cy")
  avoid(cy, ["dairy"])
  var screens = ["laptop", "phone"].map(it => Screen { tab: cy.open_tab("/avoid", browser: it) })
  for (at, action) in actions + [(0, Action.save), (1, Action.save)] {
    match action {
      :turn(food) => screens[at].turn(food)
      :come_back => screens[at].tab.reload()
      :save => {
        before = cy.send(Server.diets.mine()) else []
        save(screens[at].tab)
        after = cy.send(Server.diets.mine()) else []
        expect screens[at].tab.address() == "/"
        expect after.size == Food.all.count(food => after.has(food.name))
        for food in Food.all {
          (had, has) = (before.has(food.name), after.has(food.name))
          wish = screens[at].wishes.get(food) else had
          expect has == wish or (has == had and screens[at].contested.has(food))
          if has != had { screens[1 - at].contested.add(food) }
        }

        screens[at].tab.visit("/avoid")
        screens[at] = Screen { tab: screens[at].tab }
      }
    }

    wait(2s)
  }
}

// Generated lists would seldom have both screens change something before either saves.
test "a save changes just the foods that were changed on its screen" (seed: u32) {
  set_time_limit(4m)
  var rng = random.new(seed), actions = List<(Size, Action)>()
  for _ in 0..8 {
    choices = Food.all.map(food => Action.turn(food)) + [Action.save, Action.come_back]
    actions.push((rng.below(2), choices[rng.below(choices.size)]))
  }

  play(() => check_two_screens(actions))
}

test "a box that's ticked and unticked again doesn't undo the other screen's tick" {
  play(() => {
    cy = joined("Cy")
    laptop = cy.open_tab("/avoid")
    for _ in 0..2 { laptop.click(box("sesame")) }
    avoid(cy, ["sesame"])
    save(laptop)
    expect cy.send(Server.diets.mine()) == some(["sesame"])
  })
}
