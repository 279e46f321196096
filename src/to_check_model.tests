// Draws menus, and compares what each screen shows with a plain model of the rules in NOTES.md.
import test_tabs { css }
import server/scenarios { TestClient }
import ./form_types { Title }
import ./helpers/accounts { joined }
import ./helpers/steps { avoid, bring, invited, occasion }
import ./main { play }
import ./plates
import ./potlucks

with scenarios

table Food | is_dairy: Bool | is_plain: Bool {
  udon     | false          | false
  rice     | false          | true
  pesto    | true           | false
  butter   | true           | true
}

type Course = main | side
type Extra = nothing | mixed_in(Food) | on_side(Food) | unfinished
data Dish { course: Course, base: Food, extra: Extra }
type Dishes = List<Dish> where it.size <= 5

data Guest { name: Text, avoids: List<Text> }

const guests = [
  Guest { name: "Ann", avoids: [] },
  Guest { name: "Bo", avoids: ["dairy"] },
  Guest { name: "Cy", avoids: ["eggs"] },
  Guest { name: "Di", avoids: ["dairy", "halal"] },
]

// Each food, and whether it's on the side.
fn Dish.foods(self) -> List<(Food, Bool)> {
  match @extra {
    :mixed_in(food) if food != @base => [(@base, false), (food, false)]
    :on_side(food) if food != @base => [(@base, false), (food, true)]
    else => [(@base, false)]
  }
}

fn Guest.can_eat(self, dish: Dish) -> Bool {
  has_dairy = dish.foods().any(((food, is_on_side)) => food.is_dairy and not is_on_side)
  dish.extra is not :unfinished and not (has_dairy and @avoids.has("dairy"))
}

fn Guest.doubts(self, dish: Dish) -> Bool {
  is_plain = dish.foods().all(((food, _)) => food.is_plain)
  @can_eat(dish) and not @avoids.is_empty() and (@avoids.has("halal") or not is_plain)
}

// The class of the bowl that should be drawn.
fn Guest.bowl(self, dishes: [Dish], course: Course) -> Text {
  eaten = dishes.filter(dish => dish.course == course and @can_eat(dish))
  if eaten.is_empty() {
    "gap"
  } else if eaten.all(dish => @doubts(dish)) {
    "to-check"
  } else {
    "full"
  }
}

// Returns the host and the potluck's id.
fn seat_guests() -> (TestClient, Text) {
  ann = joined("Ann")
  id = ann.send(Server.potlucks.create(occasion(), ["main", "side"]))
  avoid(ann, [])
  for guest in guests[1..] { avoid(invited(guest.name, ann, id), guest.avoids) }
  (ann, id)
}

fn check_screens(dishes: [Dish]) {
  (ann, id) = seat_guests()
  for number, dish in dishes {
    names =
      dish.foods().map(((food, is_on_side)) => "{if is_on_side { "*" } else { "" }}{food.name}")
    _ = bring(
      ann,
      id,
      dish.course.name,
      Title.of("Bowl {number}") else panic("it's short"),
      names.join(", "),
      is_finished: dish.extra is not :unfinished,
    )
  }

  (first, list) = (ann.open_tab("/potlucks/{id}"), ann.open_tab("/potlucks/{id}/guests"))
  var warned_count = 0
  for row, guest in guests {
    setting = ".setting:nth-child({row + 1})"
    to_check = Course.all.filter(it => guest.bowl(dishes, it) == "to-check").map(it => it.name)
    expect first.has_text(css(setting), "Check {to_check.join(" and ")}".trim())
      == (to_check.size > 0)
    if to_check.size > 0 { warned_count += 1 }

    for position, course in Course.all {
      bowl = guest.bowl(dishes, course)
      expect first.count(css("{setting} .course-{position}.{bowl}")) == 1
      cell = css("tbody tr:nth-child({row + 1}) > :nth-child({position + 3})")
      expect list.has_text(cell, "To check") == (bowl == "to-check")
      marked = list.texts(cell)[0].split_text(", ").list().filter(it => it.ends_with("(to check)"))
      for number, dish in dishes {
        expect marked.any(it => it.contains("Bowl {number}"))
          == (dish.course == course and guest.doubts(dish))
      }
    }

    first.click(css(setting))
    expect first.count(css(".on-plate")) == dishes.count(dish => guest.can_eat(dish))
    expect first.texts(css(".on-plate")).count(text => text.contains("Ask Ann"))
      == dishes.count(dish => guest.doubts(dish))
    first.back()
  }

  summary = first.texts(css(".verdict p")).first_where(text => text.ends_with("a course to check."))
  expect (summary is not none) == (warned_count > 0)
  if summary is some(text) { expect text.starts_with("{warned_count} guest") }

  for position, course in Course.all {
    count = guests.count(guest => guest.bowl(dishes, course) == "to-check")
    notes = first.texts(css(".coverage .course-{position} small"))
    if count == 0 { expect notes.size == 1 } else { expect notes.last() == "{count} to check" }
  }

  first.visit("/potlucks/{id}/menu")
  cards = first.texts(css(".dish"))
  for position, dish in dishes.sorted_by(it => Int(it.course)) {
    if guests.any(guest => guest.doubts(dish)) { expect cards[position].contains("couldn't check") }
  }
}

test "every screen warns a guest of just what they have to check" (dishes: Dishes) with test_tabs {
  set_time_limit(4m)
  play(() => check_screens(dishes))
}

test "a food on the side is to check, even for a guest who skips it" with test_tabs {
  play(() => check_screens([
    Dish { course: :main, base: :rice, extra: :on_side(:pesto) },
    Dish { course: :side, base: :udon, extra: :mixed_in(:butter) },
  ]))
}

// ## Suggestions

// Returns the names in a text's warning.
fn warned_in(text: Str) -> List<Text> {
  (_, some(names)) = text.cut_text("would be to check for") else return []
  guests.map(guest => guest.name).filter(name => names.contains(name))
}

// Bo and Di avoid the dairy in these dishes. Whatever is said before a press has to agree with the
// plates that the guests have after it.
test "a suggestion warns just those whom its button leaves with a course to check" with test_tabs {
  set_time_limit(4m)
  (dairy, rest) = (each("butter", "pesto"), each("rice", "udon", "rice, *udon"))
  is_left_out = each(true, false)
  play(() => {
    (ann, id) = seat_guests()
    _ = bring(ann, id, "main", "Bowl", "{rest}, {dairy}")
    tab = ann.open_tab("/potlucks/{id}")
    [suggestion] = tab.texts(css(".suggestion")) else panic("there's one change to make")
    tab.click(
      if is_left_out { "Leave {dairy} out of Bowl" } else { "Serve {dairy} on the side of Bowl" }
    )
    question = tab.texts(css("dialog[open]")).join(" ")
    tab.click("I'll do that")

    fed = ann.send(Server.plates.all(id)).filter(plate => plate.name is "Bo" | "Di")
    expect fed.all(plate => plate.courses[0].standing is not :gap)
    to_check = fed.filter(plate => plate.courses[0].standing is :to_check).map(plate => plate.name)
    expect warned_in(question) == to_check
    if is_left_out { expect warned_in(suggestion) == to_check }
  })
}
