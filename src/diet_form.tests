// The form for what someone avoids, which mustn't lose a food or make one up.
import test_tabs { BrowserTab, css, role }
import server/scenarios
import ./account { joined }
import ./dinner { Dinner }
import ./diets { avoid }
import ./main { play }

with scenarios, test_tabs

fn box(name: Str) -> Text { role(:checkbox, name) }

// ## Typing and ticking

test "an allergy that's typed and then ticked is saved once" {
  (typed, expected) = each(("sesame", "sesame"), ("Sesame", "sesame"), ("kiwi", "kiwi, sesame"))
  is_tapped = each(false, true)
  play(() => {
    dinner = Dinner([])
    _ = dinner.cook("Pilaf", "rice, sesame")
    tab = dinner.bo.open_tab("/avoid")
    tab.type("Anything else", typed)
    if is_tapped { tab.tap(box("sesame")) } else { tab.click(box("sesame")) }
    expect tab.is_checked(box("sesame"))
    tab.click("Save")
    expect dinner.bo.send(Server.diets.mine())?.join(", ") == expected
    expect dinner.standings() == "Ann filled, Bo gap"
  })
}

test "a box shows and removes a name that was saved in another case" {
  play(() => {
    ann = joined("Ann")
    avoid(ann, ["Sesame", "kiwi"])
    tab = ann.open_tab("/avoid")
    expect tab.is_checked(box("sesame"))
    tab.click(box("sesame"))
    tab.click("Save")
    expect ann.send(Server.diets.mine()) == some(["kiwi"])
  })
}

type Box = sesame | fish
type Spelling = lower | upper
type Press = on_box | on_label | by_finger
type Step = type_box(Box, Spelling) | type_other | enter | press(Box, Press)
type Steps = List<Step> where it.size <= 5

// What the guest has asked for, and what they've typed and not yet entered.
data Wishes { names: List<Text>, typed: Text? = none }

fn Wishes.add(edit self, name: Str) {
  if not @names.has(name) { @names.push(name) }
}

fn Wishes.enter(edit self) {
  if @typed.take() is some(name) { @add(name.lower_ascii()) }
}

fn Wishes.type_in(edit self, tab: BrowserTab, text: Str) {
  tab.type("Anything else", text)
  @typed = text
}

fn check_steps(steps: [Step]) {
  ann = joined("Ann")
  tab = ann.open_tab("/avoid")
  var wishes = Wishes { names: [] }
  for step in steps {
    match step {
      :type_box(food, :lower) => wishes.type_in(tab, food.name)
      :type_box(food, :upper) => wishes.type_in(tab, food.name.upper_ascii())
      :type_other => wishes.type_in(tab, "kiwi")
      :enter => if wishes.typed is not none {
        tab.press("enter")
        wishes.enter()
      }
      :press(food, how) => {
        was_empty = not tab.is_checked(box(food.name))
        match how {
          :on_box => tab.click(box(food.name))
          :on_label => tab.click(css(".choices label", text: food.name))
          :by_finger => tab.tap(box(food.name))
        }

        expect tab.is_checked(box(food.name)) == was_empty
        wishes.enter()
        if was_empty { wishes.add(food.name) } else { wishes.names.retain(it => it != food.name) }
      }
    }
  }

  tab.press_in(role(:button, "Save"), "enter")
  wishes.enter()
  expect ann.send(Server.diets.mine())?.sorted() == wishes.names.sorted()
}

test "a press turns a box from what it showed, and just what was asked for is saved" (
  steps: Steps,
) {
  set_time_limit(4m)
  play(() => check_steps(steps))
}
