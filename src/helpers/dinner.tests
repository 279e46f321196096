// A potluck that has only a Main, for trying one rule at a time. Ann hosts and avoids nothing. Bo
// cooks, and hasn't said what he avoids.
import test_tabs { BrowserTab, css }
import server/scenarios { TestClient }
import ../dishes
import ../entries { Ingredient }
import ../form_types { Title }
import ../plates
import ../potlucks
import ./accounts { joined }
import ./steps { avoid, bring, change_dish, invited, occasion }

pub data Dinner { id: Text, ann: TestClient, bo: TestClient }

// Each of the other guests has a name and one restriction.
pub fn Dinner.new(others: [(Str, Str)]) -> Dinner {
  ann = joined("Ann")
  id = ann.send(Server.potlucks.create(occasion(), ["Main"]))
  avoid(ann, [])
  bo = invited("Bo", ann, id)
  for (name, avoided) in others { avoid(invited(name, ann, id), [Text(avoided)]) }
  Dinner { id, ann, bo }
}

// Returns the dish's id.
pub fn Dinner.cook(self, name: Title, list: Str) -> Text { bring(@bo, @id, "Main", name, list) }

pub fn Dinner.change(self, dish_id: Str, list: Str) { change_dish(@bo, @id, dish_id, list) }

pub fn Dinner.saved(self, dish_id: Str) -> List<Ingredient> {
  @bo.send(Server.dishes.recipe(@id, dish_id)).ingredients
}

// How each guest who has answered stands, such as "Ann filled, Cy to_check, Di gap".
pub fn Dinner.standings(self) -> Text {
  answered = @ann.send(Server.plates.all(@id)).filter(plate => plate.avoids is not none)
  answered.map(plate => "{plate.name} {plate.courses[0].standing.name}").join(", ")
}

// Opens a guest's full plate, as the host sees it.
pub fn Dinner.open_plate(self, name: Str) -> BrowserTab {
  tab = @ann.open_tab("/potlucks/{@id}")
  tab.click(css(".setting", showing: name))
  tab
}

// ## Dinners that have a dish

// Bo avoids these foods, and brings a Bowl.
pub fn one_bowl(avoids: List<Text>, list: Str) -> Dinner {
  dinner = Dinner([])
  avoid(dinner.bo, avoids)
  _ = dinner.cook("Bowl", list)
  dinner
}

pub const mayonnaise = "mayonnaise [canola oil; eggs; vinegar; salt]"

// Returns the potluck and the dish's id.
pub fn potato_salad(dressing: Str) -> (Dinner, Text) {
  dinner = Dinner([("Cy", "peanuts"), ("Di", "soy"), ("Ed", "eggs"), ("Flo", "mayonnaise")])
  salad = dinner.cook("Potato salad", "potatoes, {dressing}")
  (dinner, salad)
}
