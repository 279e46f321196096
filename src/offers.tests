// Which saved dishes a cook is offered.
import server/scenarios { TestClient, wait }
import ./guests
import ./helpers/accounts { joined }
import ./helpers/picnic { Picnic, copied_salad }
import ./helpers/steps { bring, id_of, ingredients, invited, occasion, planned_by }
import ./main { play }
import ./potlucks

with scenarios

fn offered(cook: TestClient, typed: Str) -> List<Text> {
  cook.send(Server.offers.matching(typed)).map(offer => offer.name)
}

test "an offer leads to its dish's whole list, with no tick for “That's everything”" {
  play(() => {
    cy = Picnic().cy
    [offer] = cy.send(Server.offers.matching("SAL")) else panic("there's one dish")
    expect (offer.name, offer.cook_name, offer.potluck_title)
      == ("Potato salad", "Bo", "Spring supper")
    expect cy.send(Server.offers.chosen(offer.potluck_id, offer.dish_id))
      == Start { name: "Potato salad", ingredients: ingredients(copied_salad) }
  })
}

test "a dish can't be chosen if it's unfinished, or by someone who isn't at its potluck" {
  play(() => {
    Picnic { id, supper_id, salad_id, ann, bo, .. } = Picnic()
    corn = bring(bo, supper_id, "Main", "Corn salad", "corn", is_finished: false)
    expect ann.send(Server.offers.chosen(supper_id, corn)) fails e and e.kind is :invalid

    ed = invited("Ed", ann, id)
    for potluck_id in [supper_id, id] {
      expect ed.send(Server.offers.chosen(potluck_id, salad_id)) fails e and e.kind is :not_found
    }
  })
}

test "it takes two characters, which may be anywhere in the name" {
  play(() => {
    Picnic { id, bo, .. } = Picnic()
    _ = bring(bo, id, "Starter", "Pâté", "lentils")
    for typed in ["", "s", " s ", "   ", "é", "e\u{301}", "soup", "salad potato", "lentils"] {
      expect offered(bo, typed).is_empty()
    }

    for typed in ["po", "AD", "to sa", " Potato salad "] {
      expect offered(bo, typed) == ["Potato salad"]
    }

    for typed in ["PÂTÉ", "pate", "te\u{301}"] { expect offered(bo, typed) == ["Pâté"] }
  })
}

test "five finished dishes are offered, latest first and then by name, even from the past" {
  play(() => {
    Picnic { id, supper_id, ann, bo, cy, di, .. } = Picnic()
    _ = bring(ann, supper_id, "Starter", "Rice salad", "rice")
    _ = bring(cy, supper_id, "Starter", "Fruit salad", "apples")
    _ = bring(di, supper_id, "Main", "Egg salad", "eggs")
    _ = bring(bo, supper_id, "Main", "Bean salad", "beans")
    _ = bring(bo, supper_id, "Main", "Corn salad", "corn", is_finished: false)
    _ = bring(di, id, "Main", "Tuna salad", "tuna")
    expected: List<Text> = ["Tuna salad", "Bean salad", "Egg salad", "Fruit salad", "Potato salad"]
    expect offered(bo, "salad") == expected

    wait(24h * 14)
    expect offered(bo, "salad") == expected
  })
}

test "potlucks on one date are sorted together, whatever a name's case or accents" {
  play(() => {
    ann = joined("Ann")
    next_year = ann.send(Server.potlucks.create(occasion("Brunch", "2028-01-02"), ["Main"]))
    (first, second) = (planned_by(ann), planned_by(ann))
    _ = bring(ann, first, "Main", "Fig pie", "figs")
    _ = bring(ann, first, "Main", " Game pie", "venison")
    _ = bring(ann, second, "Main", "Éclair pie", "cream")
    _ = bring(ann, second, "Main", "apple pie", "apples")
    _ = bring(ann, next_year, "Main", "Yam pie", "yams")
    expect offered(ann, "pie") == ["Yam pie", "apple pie", "Éclair pie", "Fig pie", " Game pie"]
  })
}

test "nothing is offered from a potluck that I'm not a guest at now" {
  play(() => {
    Picnic { id, supper_id, ann, bo, cy, di, .. } = Picnic()
    expect offered(invited("Ed", ann, id), "salad").is_empty()
    expect offered(joined("Mal"), "salad").is_empty()

    cy.send(Server.guests.leave(supper_id))
    ann.send(Server.guests.remove(supper_id, id_of(di, supper_id)))
    expect offered(cy, "salad").is_empty() and offered(di, "salad").is_empty()

    // Nor do such dishes take up any of the five places.
    elsewhere = ann.send(Server.potlucks.create(occasion("Gala", "2027-12-01"), ["Main"]))
    for _ in 0..5 { _ = bring(ann, elsewhere, "Main", "Bean salad", "beans") }
    expect offered(bo, "salad") == ["Potato salad"]
  })
}
