// A potluck that has only a Main. Ann hosts and avoids nothing, and Bo cooks.
import calls { Edit }
import server/scenarios { TestClient }
import ./account { joined }
import ./diets { avoid }
import ./dishes { bring, ingredients }
import ./entries { Ingredient }
import ./form_types { Recipe, Title }
import ./invitations { invited }
import ./plates
import ./potlucks { occasion }

pub data Dinner { id: Text, ann: TestClient, bo: TestClient }

// Each of the other guests has a name and one restriction.
pub fn Dinner.new(others: [(Str, Str)]) -> Dinner {
  ann = joined("Ann")
  id = ann.send(Server.potlucks.create(occasion(), ["Main"]))
  avoid(ann, [])
  bo = invited("Bo", ann, id)
  for (name, avoided) in others { avoid(invited(name, ann, id), [Text(avoided)]) }
  Dinner { id, ann, bo }
}

// Returns the dish's id.
pub fn Dinner.cook(self, name: Title, list: Str) -> Text { bring(@bo, @id, "Main", name, list) }

// Bo saves his dish with these ingredients in place of those that it has.
pub fn Dinner.change(self, dish_id: Str, list: Str) {
  saved = @bo.send(Server.dishes.recipe(@id, dish_id))
  changed = Recipe { ..saved, ingredients: ingredients(list) }
  _ = @bo.send(Server.dishes.update(@id, dish_id, Edit.of(saved, changed)))
}

pub fn Dinner.saved(self, dish_id: Str) -> List<Ingredient> {
  @bo.send(Server.dishes.recipe(@id, dish_id)).ingredients
}

// How each guest who has answered stands, such as "Ann filled, Cy to_check, Di gap".
pub fn Dinner.standings(self) -> Text {
  answered = @ann.send(Server.plates.all(@id)).filter(plate => plate.avoids is not none)
  answered.map(plate => "{plate.name} {plate.courses[0].standing.name}").join(", ")
}
