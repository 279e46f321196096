// How the screens tell apart dishes that share a name.
import test_tabs { BrowserTab, css }
import text_search
import server/scenarios
import ./form_types { Title }
import ./guests
import ./helpers/accounts { joined, joined_as }
import ./helpers/dinner { Dinner }
import ./helpers/steps { avoid, bring, ingredients, invited, planned_by, remove_dish }
import ./invitations
import ./main { play }

with scenarios, test_tabs

// What Cy's row in the guest list has for the Main.
fn Dinner.cys_row(self) -> Text {
  @ann.open_tab("/potlucks/{@id}/guests").texts(css("tbody tr > :nth-child(3)"))[2]
}

fn Dinner.anns_row(self) -> Text {
  @ann.open_tab("/potlucks/{@id}/guests").texts(css("tbody tr > :nth-child(3)"))[0]
}

// The dishes that her full plate gives her, and those that it strikes out, with the reason.
fn Dinner.cys_plate(self) -> (List<Text>, List<Text>) {
  tab = @open_plate("Cy")
  (tab.texts(css(".on-plate b")), tab.texts(css(".ruled-out span, .ruled-out small")))
}

fn Dinner.titles(self, screen: Str) -> List<Text> {
  @ann.open_tab("/potlucks/{@id}/{screen}").texts(css(".dish h3, .buffet-card h2"))
}

test "a plate gives the cook of each dish that shares its name" {
  play(() => {
    dinner = Dinner([("Cy", "peanuts")])
    bos = dinner.cook("Potato salad", "potatoes, peanuts")
    _ = bring(dinner.ann, dinner.id, "Main", "potato salad", "potatoes, carrots")
    expect dinner.cys_row() == "potato salad (Ann's)"
    expect dinner.cys_plate() == (["potato salad (Ann's)"], ["Potato salad (Bo's)", "Has peanuts."])
    for screen in ["menu", "cards"] {
      expect dinner.titles(screen) == ["Potato salad", "potato salad"]
    }

    remove_dish(dinner.bo, dinner.id, bos)
    expect dinner.cys_row() == "potato salad"
  })
}

test "one cook's two dishes of one name are numbered, in the same way on every screen" {
  play(() => {
    dinner = Dinner([("Cy", "peanuts")])
    _ = dinner.cook("Potato salad", "potatoes, peanuts")
    _ = dinner.cook("Potato salad", "potatoes, carrots")
    [unsafe, safe] = dinner.titles("menu") else panic("there are two dishes")
    expect unsafe != safe and dinner.titles("cards") == [unsafe, safe]
    expect dinner.cys_row() == "{safe} (Bo's)"
    expect dinner.cys_plate() == (["{safe} (Bo's)"], ["{unsafe} (Bo's)", "Has peanuts."])
  })
}

test "a number stays with its dish while others come and go, so a printed card stays true" {
  play(() => {
    dinner = Dinner([])
    ids = ["peanuts", "carrots", "dill"].map(list => dinner.cook("Salad", list))
    printed = dinner.titles("cards")
    remove_dish(dinner.bo, dinner.id, ids[0])
    _ = dinner.cook("Salad", "eggs")
    cards = dinner.titles("cards")
    expect cards[..2] == printed[1..] and not printed.has(cards[2])
  })
}

test "a suggestion says which of a cook's two dishes to change" {
  play(() => {
    dinner = Dinner([("Cy", "peanuts")])
    ids = ["potatoes, peanuts", "rice, peanuts"].map(list => dinner.cook("Salad", list))
    second = dinner.titles("menu")[1]
    tab = dinner.bo.open_tab("/potlucks/{dinner.id}")
    tab.click("Serve peanuts on the side of {second}")
    tab.click("I'll do that")
    expect dinner.saved(ids[1]) == ingredients("rice, *peanuts")
    expect dinner.cys_row() == "{second} (Bo's) (skip peanuts)"
  })
}

test "an unfinished dish shares its name too, until the other's cook leaves" {
  play(() => {
    dinner = Dinner([("Cy", "peanuts")])
    _ = dinner.cook("Stew", "beef, carrots")
    _ = bring(dinner.ann, dinner.id, "Main", "stew", "lamb", is_finished: false)
    reason: Text = "Its ingredient list isn't finished."
    expect dinner.cys_row() == "Stew (Bo's)"
    expect dinner.cys_plate() == (["Stew (Bo's)"], ["stew (Ann's)", reason])

    dinner.bo.send(Server.guests.leave(dinner.id))
    expect dinner.cys_plate() == ([], ["stew", reason])
  })
}

test "a number is no part of a dish's name, and goes once the names differ" {
  play(() => {
    dinner = Dinner([])
    for list in ["lettuce", "cabbage"] { _ = dinner.cook("Salad", list) }
    titles = dinner.titles("menu")
    expect titles.size == 2 and titles.all(title => title.starts_with("Salad #"))

    tab = dinner.bo.open_tab("/potlucks/{dinner.id}/menu")
    tab.click("Add a dish to Main")
    tab.type("Dish", "sal")
    expect tab.texts(css(".offers b")) == ["Salad", "Salad"]
    tab.click(css(".offers li:first-child"))
    expect tab.value("Dish") == "Salad"
    tab.click("Cancel")

    tab.click("Edit {titles[1]}")
    expect tab.value("Dish") == "Salad" and tab.texts(css(".advice .name")) == ["cabbage"]
    tab.type("Dish", "Slaw")
    tab.click("Save")
    expect dinner.titles("menu") == ["Salad", "Slaw"] and dinner.anns_row() == "Salad, Slaw"
  })
}

test "a plural is another dish's name" {
  play(() => {
    dinner = Dinner([])
    for name in [Title("Egg"), Title("Eggs")] { _ = dinner.cook(name, "eggs") }
    expect dinner.anns_row() == "Egg, Eggs"
  })
}

test "dishes whose numbers would clash get others, and the older keeps its own" {
  dishes = List.filled_by(100, n => Listing { id: "{n * n}", name: "Rice", cook_name: "Bo" })
  expect Set.of(dishes.map(dish => first_number(dish.id))).size < 100
  expect Set.of(tell_apart(dishes).values().map(it => it.on_card)).size == 100

  first = "Rice #{first_number("0")}"
  expect tell_apart(dishes).get("0")?.on_card == first
  mimic = Listing { id: "mimic", name: first.upper_ascii(), cook_name: "Bo" }
  expect tell_apart(dishes + [mimic]).values().count(it => as_read(it.on_card) == as_read(first))
    == 1
}

// ## Drawn menus

// `reads_as` is what a guest would take it for. One looks like another dish's label.
table Name | text: Str            | reads_as: Str {
  plain    | "Pâté salad"         | "pate salad"
  shouted  | "PATE SALAD"         | "pate salad"
  spaced   | "pâté  salad "       | "pate salad"
  other    | "Stew"               | "stew"
  mimic    | "Pâté salad (Ann's)" | "pate salad (ann's)"
}

table Cook | shown: Str | reads_as: Str {
  ann      | "Ann"      | "ann"
  zoe      | "Zoe"      | "zoe"
  namesake | "ZOË"      | "zoe"
}

table Course | title: Str {
  starter    | "Starter"
  main       | "Main"
}

data Brought { name: Name, cook: Cook, course: Course, has_peanuts: Bool }

fn as_read(text: Str) -> Text { text_search.fold(text).words().list().join(" ") }

fn Brought.shares_name(self, dishes: [Brought]) -> Bool {
  dishes.count(it => it.name.reads_as == @name.reads_as) > 1
}

fn Brought.needs_number(self, dishes: [Brought]) -> Bool {
  own = dishes.filter(it => it.cook.reads_as == @cook.reads_as)
  is_mimicked = dishes.any(it => it.name.reads_as == "{@name.reads_as} ({@cook.reads_as}'s)")
  @shares_name(own) or (@shares_name(dishes) and is_mimicked)
}

// Returns the cards' screen for Ann, who avoids peanuts.
fn serve(dishes: [Brought]) -> BrowserTab {
  ann = joined("Ann")
  id = planned_by(ann)
  avoid(ann, ["peanuts"])
  cooks = [copy ann, invited("Zoe", ann, id), joined_as("ZOË", "namesake")]
  _ = cooks[2].send(Server.invitations.accept(ann.send(Server.invitations.code(id))))
  for dish in dishes {
    name = Title.of(dish.name.text) else panic("it's short")
    list = if dish.has_peanuts { "rice, peanuts" } else { "rice" }
    _ = bring(cooks[Int(dish.cook)], id, dish.course.title, name, list)
  }

  ann.open_tab("/potlucks/{id}/cards")
}

fn check_screens(dishes: [Brought]) {
  tab = serve(dishes)
  cards = tab.texts(css(".buffet-card h2"))
  tab.click("Menu")
  expect tab.texts(css(".dish h3")) == cards

  var seen_cards = Set<(Text, Text)>(), seen_labels = Set<Text>(), labels = List<(Brought, Text)>()
  for at, dish in dishes.sorted_by(it => Int(it.course)) {
    card = cards[at]
    expect as_read(card).starts_with(dish.name.reads_as)
    expect (as_read(card) != dish.name.reads_as) == dish.needs_number(dishes)
    label: Text = if dish.shares_name(dishes) { "{card} ({dish.cook.shown}'s)" } else { card }
    expect seen_cards.add((as_read(card), dish.cook.reads_as)) and seen_labels.add(as_read(label))
    labels.push((dish, label))
  }

  safe = labels.filter(it => not it.0.has_peanuts)
  tab.click("Guests")
  for course in Course.all {
    listed = safe.filter(it => it.0.course == course).map(it => it.1).join(", ")
    cell = tab.texts(css("tbody tr:first-child > :nth-child({Int(course) + 3})"))[0]
    expect cell.replace(" ,", ",") == if listed.is_empty() { "Nothing" } else { listed }
  }

  tab.click(css("tbody a", text: "Ann"))
  expect tab.texts(css(".on-plate b")) == safe.map(it => it.1)
  expect tab.texts(css(".ruled-out span")) == labels.filter(it => it.0.has_peanuts).map(it => it.1)
}

type Dishes = List<Brought> where it.size <= 6

test "each dish on a plate matches one card, and no other" (dishes: Dishes) {
  set_time_limit(4m)
  play(() => check_screens(dishes))
}
