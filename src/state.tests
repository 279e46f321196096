// These tests break each rule in `State.rules` on purpose. The mutations never do, so nothing else
// would notice if a rule were weakened or removed.
import time
import ./entries { Ingredient }

// Returns whether the rules let `user_id` make this edit, starting from a State in which Ann is
// hosting Bo and Cy, and Bo is bringing a stew. She has `others_hosted` more potlucks.
fn is_allowed(
  user_id: Str,
  make_edit: fn(edit State),
  now: Moment = Moment.epoch(),
  others_hosted: Int = 0,
) -> Bool {
  var before = State {}
  before.potlucks.insert("supper", hosted_by("ann"))
  for id in ["ann", "bo", "cy"] { before.seats.insert(("supper", id), seat) }
  before.diets.insert("bo", diet_of("bo", "eggs"))
  before.dishes.insert(("supper", "stew"), cooked_by("bo"))
  for number in 0..others_hosted {
    var other = hosted_by("ann")
    other.set_code("{number}")
    before.potlucks.insert("{number}", other)
    before.seats.insert(("{number}", "ann"), seat)
  }

  var after = copy before, tx = saved_state.fake_tx(user_id, now)
  make_edit(edit after)
  saved_state.run_rules(before, after, edit tx)
  tx.broken_rule is none  // It's an Error, whose text() is the rule's message, or else its name.
}

test "nobody can set someone else's name" {
  expect is_allowed("ann", current => current.names.put("ann", "Ann"))
  expect not is_allowed("bo", current => current.names.put("ann", "Ann"))
}

test "only a guest can change what they avoid" {
  expect is_allowed("bo", db => db.diets.put("bo", diet_of("bo", "soy")))
  expect not is_allowed("ann", db => db.diets.put("bo", diet_of(each("ann", "bo"), "soy")))
  expect not is_allowed("ann", db => db.diets.put("cy", diet_of("cy", "soy")))
  expect not is_allowed("ann", db => db.diets.remove("bo"))
}

test "only its host can change a potluck" {
  expect is_allowed("ann", db => db.potlucks.put("supper", hosted_by("ann", title: "Feast")))
  expect not is_allowed("bo", db => db.potlucks.put("supper", hosted_by("ann", title: "Feast")))
  expect not is_allowed("bo", db => db.potlucks.put("supper", hosted_by("bo")))
  expect not is_allowed("bo", db => plan_picnic(edit db, "ann"))
  expect is_allowed("bo", db => plan_picnic(edit db, "bo"))
  expect not is_allowed("bo", db => db.potlucks.remove("supper"))
}

test "nobody gains a potluck beyond the limit, but whoever has more keeps them" {
  others = each(48, 49, 60)
  expect is_allowed("ann", db => plan_picnic(edit db, "ann"), others_hosted: others)
    == (others == 48)
  expect is_allowed("bo", db => plan_picnic(edit db, "bo"), others_hosted: others)

  renamed = hosted_by("ann", title: "Feast")
  expect is_allowed("ann", db => db.potlucks.put("supper", renamed), others_hosted: others)
  expect is_allowed("ann", db => {
    db.potlucks.remove("0")
    db.seats.remove(("0", "ann"))
  }, others_hosted: others)
}

test "a link that has ended with its date stays ended" {
  later = Moment.epoch() + 48h
  var moved = hosted_by("ann"), renamed = hosted_by("ann")
  moved.occasion.date = time.date(later)
  renamed.occasion.title = "Feast"
  expect is_allowed("ann", db => db.potlucks.put("supper", moved))
  expect not is_allowed("ann", db => db.potlucks.put("supper", moved), now: later)
  expect is_allowed("ann", db => db.potlucks.put("supper", renamed), now: later)
  moved.set_code("another")
  expect is_allowed("ann", db => db.potlucks.put("supper", moved), now: later)
}

test "guests join by themselves, and only they or the host can undo that" {
  expect is_allowed("di", db => db.seats.put(("supper", "di"), seat))
  expect not is_allowed(each("ann", "bo"), db => db.seats.put(("supper", "di"), seat))
  expect is_allowed(each("ann", "cy"), db => db.seats.remove(("supper", "cy")))
  expect not is_allowed("bo", db => db.seats.remove(("supper", "cy")))
}

test "the host is a guest, and a guest's potluck exists" {
  expect not is_allowed("ann", db => db.seats.remove(("supper", "ann")))
  expect not is_allowed("ann", db => db.potlucks.remove("supper"))
  expect not is_allowed("di", db => db.seats.put(("picnic", "di"), seat))
}

test "only its cook can change a dish, which leaves when they do" {
  stew: (Text, Text) = ("supper", "stew")
  expect is_allowed("bo", db => db.dishes.put(stew, cooked_by("bo", name: "Hotpot")))
  expect is_allowed("bo", db => db.dishes.remove(stew))
  expect not is_allowed(
    "ann",
    db => db.dishes.put(stew, cooked_by(each("ann", "bo"), name: "Hotpot")),
  )
  expect not is_allowed("bo", db => db.dishes.put(stew, cooked_by("cy")))
  expect not is_allowed("ann", db => db.dishes.put(("supper", "pie"), cooked_by("bo")))
  expect not is_allowed("ann", db => db.dishes.remove(stew))
  expect is_allowed("ann", db => {
    db.dishes.remove(stew)
    db.seats.remove(("supper", "bo"))
  })
}

test "every cook is a guest, and every dish is in a course" {
  expect not is_allowed("di", db => db.dishes.put(("supper", "pie"), cooked_by("di")))
  expect not is_allowed("bo", db => db.seats.remove(("supper", "bo")))

  soup_only = Potluck { ..hosted_by("ann"), courses: [Course { id: "soup", name: "Soup" }] }
  expect not is_allowed("ann", db => db.potlucks.put("supper", soup_only))
}

test "no list of ingredients has a name twice" {
  var dish = cooked_by("bo")
  second: FoodName = each("rice", "nuts")
  dish.recipe.ingredients = [
    Ingredient { name: "nuts", is_on_side: true },
    Ingredient { name: second },
  ]
  expect is_allowed("bo", db => db.dishes.put(("supper", "stew"), dish)) == (second == "rice")
}

test "nothing essential is on the side" (is_essential: Bool, is_on_side: Bool) {
  var dish = cooked_by("bo")
  dish.recipe.ingredients = [
    Ingredient { name: "rice" },
    Ingredient { name: "nuts", is_on_side, is_essential },
  ]
  expect is_allowed("bo", db => db.dishes.put(("supper", "stew"), dish))
    != (is_essential and is_on_side)
}

test "a dish has up to 60 entries, and no tick without any" (is_complete: Bool) {
  count = each(0, 1, 2)
  thirty = entries.Contents.of(List.filled(30, "salt")) else panic("30 fit")
  var dish = cooked_by("bo")
  dish.recipe.ingredients = [
    Ingredient { name: "stock", contents: thirty },
    Ingredient { name: "pesto", contents: thirty[1..] },
    Ingredient { name: "miso", contents: thirty[..count], is_complete },
  ]
  expect is_allowed("bo", db => db.dishes.put(("supper", "stew"), dish))
    == (count == 1 or (count == 0 and not is_complete))
}

const seat = Seat { joined: Moment.epoch() }

fn plan_picnic(edit db: State, host_id: Str) {
  db.potlucks.put("picnic", hosted_by(host_id, title: "Picnic"))
  db.seats.put(("picnic", host_id), seat)
}

fn hosted_by(host_id: Str, title: form_types.Title = "Supper") -> Potluck {
  occasion = Occasion { title, date: time.date(Moment.epoch()) }
  Potluck {
    host_id,
    occasion,
    courses: [Course { id: "main", name: "Main" }],
    invitation_code: title,
  }
}

fn diet_of(id: Str, food: FoodName) -> Private<Diet> { Private(id, Diet { avoids: [food] }) }

fn cooked_by(cook_id: Str, name: form_types.Title = "Stew") -> Dish {
  Dish { cook_id, recipe: Recipe { name, course_id: "main" } }
}
