// Two potlucks that have the same guests. Ann hosts both, Cy avoids peanuts, and Di soy. The only
// dish is Bo's Potato salad, at the supper.
import server/scenarios { TestClient }
import ../invitations
import ../potlucks
import ./accounts { joined }
import ./steps { avoid, bring, invited, occasion }

pub const saved_salad = "potatoes!, mayonnaise [canola oil; eggs; vinegar; salt]., *peanuts"
pub const copied_salad = "potatoes!, mayonnaise [canola oil; eggs; vinegar; salt], *peanuts"

pub data Picnic {
  id: Text,
  supper_id: Text,
  salad_id: Text,
  ann: TestClient,
  bo: TestClient,
  cy: TestClient,
  di: TestClient,
}

pub fn Picnic.new() -> Picnic {
  ann = joined("Ann")
  supper_id = ann.send(Server.potlucks.create(occasion(), ["Starter", "Main"]))
  id = ann.send(Server.potlucks.create(occasion("Summer picnic", "2027-06-12"), [
    "Starter", "Main",
  ]))
  (bo, cy, di) = (invited("Bo", ann, id), invited("Cy", ann, id), invited("Di", ann, id))
  code = ann.send(Server.invitations.code(supper_id))
  for guest in [bo, cy, di] { _ = guest.send(Server.invitations.accept(code)) }
  avoid(cy, ["peanuts"])
  avoid(di, ["soy"])
  salad_id = bring(bo, supper_id, "Starter", "Potato salad", saved_salad)
  Picnic { id, supper_id, salad_id, ann, bo, cy, di }
}
