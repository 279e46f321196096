// The form for what someone avoids, which mustn't lose a food or make one up. For two
// screens, see diet_two_screens.tests.
import test_tabs { BrowserTab, css, role }
import server/scenarios { wait }
import ./diets
import ./helpers/accounts { joined }
import ./helpers/controls { box }
import ./helpers/dinner { Dinner }
import ./helpers/matching { rules_out }
import ./helpers/steps { avoid }
import ./helpers/supper { Supper }
import ./main { play }

with scenarios, test_tabs

test "a guest ticks and types what they avoid, and sees how that's understood" {
  play(() => {
    (ann, bo) = (joined("Ann"), joined("Bo"))
    tab = ann.open_tab("/avoid")
    tab.click("peanuts")
    tab.type("Anything else", "durian")
    tab.press("enter")
    tab.click("Also rules out 10 foods")
    expect tab.texts(css(".explanations li small")) == [
      "granola, groundnuts, legumes, nougat, nut butter, nuts, peanut butter, peanut butter cups, praline, and satay",
      "We don't know all of this. It will only match an ingredient that has the same word, so check the spelling.",
    ]
    tab.click("Save")
    expect ann.send(Server.diets.mine()) == some(["peanuts", "durian"])
    expect bo.send(Server.diets.mine()) is none

    tab.visit("/avoid")
    tab.click("peanuts")
    tab.click("Save")
    expect ann.send(Server.diets.mine()) == some(["durian"])
  })
}

test "the form says to name the food itself, since a product doesn't rule out its source" {
  expect not rules_out("tahini", "sesame") and rules_out("sesame", "tahini")
  play(() => {
    tab = joined("Ann").open_tab("/avoid")
    expect tab.has_text(css("form"), "Name the food itself, since tahini doesn't rule out sesame.")
  })
}

test "a guest is asked what they avoid until they answer, even with nothing" {
  play(() => {
    ann = joined("Ann")
    tab = ann.open_tab("/")
    tab.click("Say what you avoid")
    tab.click("Save")
    expect tab.address() == "/" and not tab.is_visible("Say what you avoid")
    expect ann.send(Server.diets.mine()) == some([])
  })
}

// ## Typing and ticking

test "a restriction is saved even if Enter wasn't pressed after it" {
  play(() => {
    ann = joined("Ann")
    tab = ann.open_tab("/avoid")
    tab.type("Anything else", "kiwi")
    tab.click("Save")
    expect ann.send(Server.diets.mine()) == some(["kiwi"])
  })
}

test "Enter keeps what was typed, and doesn't swap it for a suggestion" {
  play(() => {
    ann = joined("Ann")
    tab = ann.open_tab("/avoid")
    tab.type("Anything else", "egg")
    expect tab.is_visible("eggnog")
    tab.press("enter")
    tab.click("Save")
    expect ann.send(Server.diets.mine()) == some(["egg"])
  })
}

test "an allergy that's typed and then ticked is saved once" {
  (typed, expected) = each(("sesame", "sesame"), ("Sesame", "sesame"), ("kiwi", "kiwi, sesame"))
  is_tapped = each(false, true)
  play(() => {
    dinner = Dinner([])
    _ = dinner.cook("Pilaf", "rice, sesame")
    tab = dinner.bo.open_tab("/avoid")
    tab.type("Anything else", typed)
    if is_tapped { tab.tap(box("sesame")) } else { tab.click(box("sesame")) }
    expect tab.is_checked(box("sesame"))
    tab.click("Save")
    expect dinner.bo.send(Server.diets.mine())?.join(", ") == expected
    expect dinner.standings() == "Ann filled, Bo gap"
  })
}

test "a box shows and removes a name that was saved in another case" {
  play(() => {
    ann = joined("Ann")
    avoid(ann, ["Sesame", "kiwi"])
    tab = ann.open_tab("/avoid")
    expect tab.is_checked(box("sesame"))
    tab.click(box("sesame"))
    tab.click("Save")
    expect ann.send(Server.diets.mine()) == some(["kiwi"])
  })
}

type Box = sesame | fish
type Spelling = lower | upper
type Press = on_box | on_label | by_finger
type Step = type_box(Box, Spelling) | type_other | enter | press(Box, Press)
type Steps = List<Step> where it.size <= 5

// What the guest has asked for, and what they've typed and not yet entered.
data Wishes { names: List<Text>, typed: Text? = none }

fn Wishes.add(edit self, name: Str) {
  if not @names.has(name) { @names.push(name) }
}

fn Wishes.enter(edit self) {
  if @typed.take() is some(name) { @add(name.lower_ascii()) }
}

fn Wishes.type_in(edit self, tab: BrowserTab, text: Str) {
  tab.type("Anything else", text)
  @typed = text
}

fn check_steps(steps: [Step]) {
  ann = joined("Ann")
  tab = ann.open_tab("/avoid")
  var wishes = Wishes { names: [] }
  for step in steps {
    match step {
      :type_box(food, :lower) => wishes.type_in(tab, food.name)
      :type_box(food, :upper) => wishes.type_in(tab, food.name.upper_ascii())
      :type_other => wishes.type_in(tab, "kiwi")
      :enter => if wishes.typed is not none {
        tab.press("enter")
        wishes.enter()
      }
      :press(food, how) => {
        was_empty = not tab.is_checked(box(food.name))
        match how {
          :on_box => tab.click(box(food.name))
          :on_label => tab.click(css(".choices label", text: food.name))
          :by_finger => tab.tap(box(food.name))
        }

        expect tab.is_checked(box(food.name)) == was_empty
        wishes.enter()
        if was_empty { wishes.add(food.name) } else { wishes.names.retain(it => it != food.name) }
      }
    }
  }

  tab.press_in(role(:button, "Save"), "enter")
  wishes.enter()
  expect ann.send(Server.diets.mine())?.sorted() == wishes.names.sorted()
}

test "a press turns a box from what it showed, and just what was asked for is saved" (
  steps: Steps,
) {
  set_time_limit(4m)
  play(() => check_steps(steps))
}

// ## Drafts

test "a list of restrictions survives a reload" {
  play(() => {
    bo = Supper().bo
    tab = bo.open_tab("/avoid")
    tab.click("sesame")
    tab.paste("Anything else", "kiwi, mustard")
    wait(2s)
    tab.reload()
    tab.click("Save")
    expect bo.send(Server.diets.mine()) == some(["dairy", "sesame", "kiwi", "mustard"])
  })
}

test "a draft is marked as unsaved until it's discarded, undone or saved" {
  ending = each("Discard", box("sesame"), "Save")
  play(() => {
    cy = joined("Cy")
    avoid(cy, ["dairy"])
    tab = cy.open_tab("/avoid")
    tab.click(box("sesame"))
    wait(2s)
    tab.reload()
    expect tab.has_text(css("form"), "hasn't been saved") and tab.is_checked(box("sesame"))

    tab.click(ending)
    wait(2s)
    tab.visit("/avoid")
    expect not tab.has_text(css("form"), "hasn't been saved") and tab.is_checked(box("dairy"))
    expect tab.is_checked(box("sesame")) == (ending == "Save")
  })
}
