// A potluck that has only a Main. Ann hosts and avoids nothing, and Bo cooks.
import server/scenarios { TestClient }
import ./account { joined }
import ./diets { avoid }
import ./dishes { bring }
import ./entries { Title }
import ./invitations { invited }
import ./potlucks { occasion }

pub data Dinner { id: Text, ann: TestClient, bo: TestClient }

// Each of the other guests has a name and one restriction.
pub fn Dinner.new(others: [(Str, Str)]) -> Dinner {
  ann = joined("Ann")
  id = ann.send(Server.potlucks.create(occasion(), ["Main"]))
  avoid(ann, [])
  bo = invited("Bo", ann, id)
  for (name, avoided) in others { avoid(invited(name, ann, id), [Text(avoided)]) }
  Dinner { id, ann, bo }
}

// Returns the dish's id.
pub fn Dinner.cook(self, name: Title, list: Str) -> Text { bring(@bo, @id, "Main", name, list) }
