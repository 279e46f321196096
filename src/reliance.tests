// Who relies on a tick for "That's everything", and how they and the cook are told.
import random
import test_tabs { css }
import server/scenarios { kill, start, wait }
import ./choices
import ./helpers/dinner { Dinner, mayonnaise, potato_salad }
import ./helpers/steps { avoid, ingredients, invited }
import ./main { play }
import ./menu
import ./plates

with scenarios

test "a guest who relies on the tick is told, and so is the cook" with test_tabs {
  (dressing, listed, doubts) = each(
    ("{mayonnaise}.", "canola oil, eggs, vinegar, salt", 0),
    ("mayonnaise [eggs; xanthan gum].", "eggs, xanthan gum", 1),
  )
  play(() => {
    (dinner, salad) = potato_salad(dressing)
    if each(false, true) {
      kill()
      start([])
    }

    (di, cy) = (dinner.open_plate("Di"), dinner.open_plate("Cy"))
    expect di.is_visible("This goes by Bo's list for mayonnaise: {listed}.")
    expect not cy.screen().contains("goes by")
    expect di.count(css(".to-check.on-plate")) == doubts

    for screen in ["menu", "menu/{salad}/edit"] {
      expect dinner.bo.open_tab("/potlucks/{dinner.id}/{screen}").texts(css(".reliance"))
        == ["Di relies on your list for mayonnaise."]
    }

    expect not dinner.bo.open_tab("/potlucks/{dinner.id}/cards").screen().contains("relies")
  })
}

test "the menu tells the cook of a guest who answers after the dish was saved" with test_tabs {
  play(() => {
    (Dinner { id, ann, bo }, _) = potato_salad("{mayonnaise}.")
    tab = bo.open_tab("/potlucks/{id}/menu")
    avoid(invited("Gus", ann, id), ["mustard"])
    wait(2s)
    expect tab.texts(css(".reliance")) == ["Di and Gus rely on your list for mayonnaise."]
    expect ann.open_tab("/potlucks/{id}/menu").texts(css(".reliance"))
      == ["Di and Gus rely on Bo's list for mayonnaise."]
  })
}

test "nobody relies on a tick that only settles a doubt, or for what they still skip" {
  (listed, avoided, relies) = each(
    ("soy sauce [water; soybeans; salt].", "gluten", true),
    ("chicken thighs [chicken].", "peanuts", false),
    ("*marinara [tomatoes; anchovies].", "vegetarian", false),
    ("*marinara [tomatoes; anchovies].", "garlic", true),
  )
  play(() => {
    dinner = Dinner([("Cy", avoided)])
    _ = dinner.cook("Bowl", "rice, {listed}")
    expect dinner.standings() == "Ann filled, Cy filled"
    dish = copy dinner.bo.send(Server.menu.whole(dinner.id)).courses[0].dishes[0]
    expect dish.ingredients[1].relied_on_by.has("Cy") == relies
  })
}

// ## A plain model, from the rules in NOTES.md

// What each food rules out, and what its name says outright, of the things that these guests avoid.
table Food   | often_has: Str | says: Str | is_plain: Bool {
  rice       | ""             | ""        | true
  eggs       | "eggs"         | "eggs"    | true
  tofu       | "soy"          | "soy"     | true
  udon       | ""             | ""        | false
  mayonnaise | "eggs soy"     | ""        | false
  eggnog     | "eggs dairy"   | "eggs"    | false
  cheesecake | "eggs dairy"   | "dairy"   | false
}

const guests = [("Cy", "eggs"), ("Di", "soy"), ("Ed", "dairy"), ("Flo", "peanuts")]

data Listed { food: Food, entries: List<Food>, is_ticked: Bool, is_on_side: Bool }

fn draw_foods(edit rng: random.Rng, count: Int) -> List<Food> {
  var foods = Food.all.map(food => food)
  rng.shuffle(edit foods)
  foods[..count]
}

fn draw_dish(edit rng: random.Rng) -> List<Listed> {
  var dish = List<Listed>()
  for food in draw_foods(edit rng, 1 + rng.below(2)) {
    entries = draw_foods(edit rng, rng.below(3))
    is_ticked = not entries.is_empty() and rng.below(3) > 0
    dish.push(Listed { food, entries, is_ticked, is_on_side: rng.below(4) == 0 })
  }

  dish
}

fn Listed.text(self) -> Text {
  (star, tick) = (if @is_on_side { "*" } else { "" }, if @is_ticked { "." } else { "" })
  "{star}{@food.name} [{@entries.map(it => it.name).join("; ")}]{tick}"
}

fn Listed.has(self, avoided: Str) -> Bool {
  of_name = if @is_ticked { @food.says } else { @food.often_has }
  of_name.contains(avoided) or @entries.any(it => it.often_has.contains(avoided))
}

fn Listed.is_relied_on(self, avoided: Str) -> Bool {
  Listed { ..self, is_ticked: false }.has(avoided) and not @has(avoided)
}

fn standing_with(dish: [Listed], avoided: Str) -> Text {
  is_spoiled = dish.any(it => it.has(avoided) and not it.is_on_side)
  if is_spoiled or dish.all(it => it.has(avoided)) { return "gap" }
  is_checked =
    dish.all(it => (it.is_ticked or it.food.is_plain) and it.entries.all(entry => entry.is_plain))
  if is_checked { "filled" } else { "to_check" }
}

test "plates, the menu and the form agree with the model" (seed: u32) {
  set_time_limit(2m)
  play(() => {
    dinner = Dinner(guests)
    Dinner { id, bo, .. } = dinner
    bowl = dinner.cook("Bowl", "rice")
    var rng = random.new(seed)
    for _ in 0..5 {
      dish = draw_dish(edit rng)
      text = dish.map(it => it.text()).join(", ")
      advice = bo.send(Server.menu.preview(id, bowl, "", ingredients(text))).advice
      dinner.change(bowl, text)
      shown = copy bo.send(Server.menu.whole(id)).courses[0].dishes[0]
      expect advice.map(it => it.ingredient) == shown.ingredients
      for at, listed in dish {
        expect shown.ingredients[at].relied_on_by
          == guests.filter(it => listed.is_relied_on(it.1)).map(it => Text(it.0))
      }

      for plate in bo.send(Server.plates.all(id)) {
        (_, avoided) = guests.first_where(it => it.0 == plate.name) else continue
        expect plate.courses[0].standing.name == standing_with(dish, avoided)
        expect shown.may_contain.has(avoided) == dish.any(it => it.has(avoided))
        for choice in bo.send(Server.choices.of_guest(id, plate.guest_id)).courses[0].on_plate {
          expect choice.relied_on.map(it => it.ingredient)
            == dish.filter(it => it.is_relied_on(avoided)).map(it => Text(it.food.name))
        }
      }
    }
  })
}
