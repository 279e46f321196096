// How the screens tell apart dishes that share a name.
import calls { Seen }
import test_tabs { css }
import server/scenarios { TestClient }
import ./dinner { Dinner }
import ./dishes { bring }
import ./main { play }
import ./plates

with scenarios, test_tabs

// What Cy's row in the guest list has for the Main.
fn Dinner.cys_row(self) -> Text {
  @ann.open_tab("/potlucks/{@id}/guests").texts(css("tbody tr > :nth-child(3)"))[2]
}

// The dishes that her full plate gives her, and those that it strikes out, with the reason.
fn Dinner.cys_plate(self) -> (List<Text>, List<Text>) {
  tab = @ann.open_tab("/potlucks/{@id}")
  tab.click(css(".setting", showing: "Cy"))
  (tab.texts(css(".on-plate b")), tab.texts(css(".ruled-out span, .ruled-out small")))
}

fn Dinner.titles(self, screen: Str) -> List<Text> {
  @ann.open_tab("/potlucks/{@id}/{screen}").texts(css(".dish h3, .buffet-card h2"))
}

fn remove(cook: TestClient, id: Str, dish_id: Str) {
  cook.send(
    Server.dishes.remove(id, dish_id, Seen.of(cook.send(Server.dishes.recipe(id, dish_id))))
  )
}

test "a plate gives the cook of each dish that shares its name" {
  play(() => {
    dinner = Dinner([("Cy", "peanuts")])
    bos = dinner.cook("Potato salad", "potatoes, peanuts")
    _ = bring(dinner.ann, dinner.id, "Main", "potato salad", "potatoes, carrots")
    expect dinner.cys_row() == "potato salad (Ann's)"
    expect dinner.cys_plate() == (["potato salad (Ann's)"], ["Potato salad (Bo's)", "Has peanuts."])
    for screen in ["menu", "cards"] {
      expect dinner.titles(screen) == ["Potato salad", "potato salad"]
    }

    remove(dinner.bo, dinner.id, bos)
    expect dinner.cys_row() == "potato salad"
  })
}

test "one cook's two dishes of one name are marked, in the same way on every screen" {
  play(() => {
    dinner = Dinner([("Cy", "peanuts")])
    _ = dinner.cook("Potato salad", "potatoes, peanuts")
    _ = dinner.cook("Potato salad", "potatoes, carrots")
    [unsafe, safe] = dinner.titles("menu") else panic("there are two dishes")
    expect unsafe != safe and dinner.titles("cards") == [unsafe, safe]
    expect dinner.cys_row() == "{safe} (Bo's)"
    expect dinner.cys_plate() == (["{safe} (Bo's)"], ["{unsafe} (Bo's)", "Has peanuts."])
  })
}
