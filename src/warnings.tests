// What guests are told about food that may not suit them, at potlucks that have only a Main.
import test_tabs { css }
import server/scenarios { TestClient }
import ./account { joined }
import ./diets { avoid }
import ./dishes { bring }
import ./main { play }
import ./potlucks { occasion }

with scenarios

// The host avoids these foods, and brings one dish. Returns them and their potluck's id.
fn one_dish(host_name: Str, avoids: List<Text>, list: Str) -> (TestClient, Text) {
  host = joined(host_name)
  id = host.send(Server.potlucks.create(occasion(), ["Main"]))
  avoid(host, avoids)
  _ = bring(host, id, "Main", "Bowl", list)
  (host, id)
}

test "eggnog is dairy as well as eggs" with test_tabs {
  play(() => {
    (bo, id) = one_dish("Bo", ["dairy"], "eggnog, rice, sugar")
    tab = bo.open_tab("/potlucks/{id}/cards")
    expect tab.texts(css(".buffet-card p"))
      == ["eggnog, rice, sugar", "May contain dairy, eggs, and alcohol", "Ask Bo about eggnog."]

    tab.visit("/potlucks/{id}")
    expect tab.texts(css(".coverage a")) == ["Main 1 gap"]
    tab.click("Leave eggnog out of Bowl")
    tab.click("I'll do that")
    expect tab.texts(css(".coverage a")) == ["Main No gaps"]
  })
}

test "a prepared food leaves a gap for a guest who avoids what it often has" with test_tabs {
  play(() => {
    (food, avoided) = each(
      ("peanut butter cups", "dairy"),
      ("fried chicken", "gluten"),
      ("marinara", "garlic"),
      ("nougat", "eggs"),
      ("tapenade", "olives"),
    )
    (bo, id) = one_dish("Bo", [avoided], "rice, {food}")
    expect bo.open_tab("/potlucks/{id}").texts(css(".setting small")) == ["Nothing to eat"]
  })
}
