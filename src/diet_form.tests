// The form for what someone avoids, which mustn't lose a food or make one up.
import test_tabs { role }
import server/scenarios
import ./dinner { Dinner }
import ./diets
import ./main { play }

with scenarios, test_tabs

fn box(name: Str) -> Text { role(:checkbox, name) }

// ## Typing and ticking

test "an allergy that's typed and then ticked is saved once" {
  (typed, expected) = each(("sesame", "sesame"), ("Sesame", "sesame"), ("kiwi", "kiwi, sesame"))
  is_tapped = each(false, true)
  play(() => {
    dinner = Dinner([])
    _ = dinner.cook("Pilaf", "rice, sesame")
    tab = dinner.bo.open_tab("/avoid")
    tab.type("Anything else", typed)
    if is_tapped { tab.tap(box("sesame")) } else { tab.click(box("sesame")) }
    expect tab.is_checked(box("sesame"))
    tab.click("Save")
    expect dinner.bo.send(Server.diets.mine())?.join(", ") == expected
    expect dinner.standings() == "Ann filled, Bo gap"
  })
}
