// A whole potluck, for reading back each screen's figures. Worked out by hand, it has seven gaps:
//
//   Guest  Avoids          Starter        Main      Dessert
//   Ann    nothing         Salad          both      Crumble
//   Bo     dairy           Salad, no feta Curry     gap
//   Cy     peanuts, meat   Salad          gap       Crumble
//   Di     gluten, dairy   gap            Curry     gap
//   Ed     nuts, gluten    gap            gap       gap
//   Flo    hasn't answered
//
// The sorbet would suit everyone, but its list is unfinished. The salad's croutons and sumac can't
// be checked, so Bo and Cy have their Starter to check.
import server/scenarios { TestClient }
import ./accounts { joined }
import ./steps { avoid, bring, invited, planned_by }

pub const curry = "chickpeas, coconut milk, peanuts, rice"

pub data Supper {
  id: Text,
  ann: TestClient,
  bo: TestClient,
  cy: TestClient,
  di: TestClient,
  flo: TestClient,
  curry_id: Text,
}

pub fn Supper.new() -> Supper {
  ann = joined("Ann")
  id = planned_by(ann)
  (bo, cy, di) = (invited("Bo", ann, id), invited("Cy", ann, id), invited("Di", ann, id))
  (ed, flo) = (invited("Ed", ann, id), invited("Flo", ann, id))
  avoid(ann, [])
  avoid(bo, ["dairy"])
  avoid(cy, ["peanuts", "meat"])
  avoid(di, ["gluten", "dairy"])
  avoid(ed, ["nuts", "gluten"])

  _ = bring(cy, id, "Starter", "Salad", "tomatoes, cucumber, croutons, *feta, sumac")
  _ = bring(ann, id, "Main", "Lasagna", "pasta, beef, tomatoes, mozzarella")
  curry_id = bring(bo, id, "Main", "Curry", curry)
  _ = bring(ann, id, "Dessert", "Crumble", "apples, flour, butter, sugar")
  _ = bring(di, id, "Dessert", "Sorbet", "mango, sugar", is_finished: false)
  Supper { id, ann, bo, cy, di, flo, curry_id }
}
