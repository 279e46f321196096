// Draws potlucks, and compares the suggestions and the cook's preview with a plain model, which
// makes each change and counts the gaps again.
import random
import server/scenarios { TestClient }
import ./dishes { Adjustment }
import ./helpers/accounts { joined }
import ./helpers/steps { avoid, bring, gaps, ingredients, invited, occasion }
import ./main { play }
import ./menu
import ./plates
import ./potlucks
import ./suggestions

with scenarios

// ## The model

type Food = rice | eggs | peanuts | beef  // None of these is in another.
type Course = main | side
type Name = ann | bo | cy | di

data Listed { food: Food, is_on_side: Bool, is_essential: Bool }
data Dish { course: Course, list: List<Listed>, is_finished: Bool }
data Model { avoided: List<(Name, Food)>, dishes: List<Dish> }

// Generated lists would seldom have several guests who are each one change from a dish.
fn Model.drawn(seed: u32) -> Model {
  var rng = random.new(seed), model = Model { avoided: [], dishes: [] }
  for name in Name.all {
    for food in Food.all {
      if rng.below(3) == 0 { model.avoided.push((name, food)) }
    }
  }

  for _ in 0..2 + rng.below(3) {
    var foods = Food.all.map(food => food), list = List<Listed>()
    rng.shuffle(edit foods)
    for food in foods[..1 + rng.below(4)] {
      is_on_side = rng.below(5) == 0
      list.push(Listed { food, is_on_side, is_essential: not is_on_side and rng.below(5) == 0 })
    }

    model.dishes.push(Dish {
      course: Course.all[rng.below(2)],
      list,
      is_finished: rng.below(6) > 0,
    })
  }

  model
}

fn Model.can_eat(self, name: Name, dish: Dish) -> Bool {
  avoided = dish.list.filter(it => @avoided.has((name, it.food)))
  dish.is_finished and avoided.all(it => it.is_on_side) and avoided.size < dish.list.size
}

fn Model.gaps(self, name: Name) -> List<Course> {
  Course.all.filter(course => not @dishes.any(it => it.course == course and @can_eat(name, it)))
}

data Effect { dish: Int, food: Food, fed: List<Text>, made_whole: List<Text> }

// Leaves an ingredient out. That counts for nothing if it's essential, or someone loses the dish.
fn Model.effect(self, dish: Int, at: Int) -> Effect {
  var after = copy self
  Listed { food, is_essential, .. } = after.dishes[dish].list.remove(at)
  is_fair = Name.all.all(it => @can_eat(it, after.dishes[dish]) or not @can_eat(it, @dishes[dish]))
  fed = Name.all.filter(it => is_fair and not is_essential and after.gaps(it).size < @gaps(it).size)
  made_whole = fed.filter(it => after.gaps(it).is_empty())
  Effect { dish, food, fed: fed.map(it => it.name), made_whole: made_whole.map(it => it.name) }
}

// Ties stay in the menu's order.
fn Model.ranked(self) -> List<Effect> {
  var effects = List<Effect>()
  for position, dish in @dishes {
    for at in 0..dish.list.size { effects.push(@effect(position, at)) }
  }

  effects
    .filter(it => not it.fed.is_empty())
    .sorted_by(it => (-it.fed.size, -it.made_whole.size, Int(@dishes[it.dish].course)))
}

// ## The server

fn Listed.text(self) -> Text {
  "{if @is_on_side { "*" } else { "" }}{@food.name}{if @is_essential { "!" } else { "" }}"
}

fn Dish.text(self) -> Text { @list.map(it => it.text()).join(", ") }

data Served { cook: TestClient, id: Text, dish_ids: List<Text> }

fn Served.new(model: Model) -> Served {
  cook = joined("ann")
  id = cook.send(Server.potlucks.create(occasion(), ["main", "side"]))
  for name in Name.all {
    guest = if name is :ann { copy cook } else { invited(name.name, cook, id) }
    avoid(guest, model.avoided.filter(it => it.0 == name).map(it => it.1.name))
  }

  dish_ids = model.dishes.map(dish => {
    bring(cook, id, dish.course.name, "Bowl", dish.text(), is_finished: dish.is_finished)
  })

  Served { cook, id, dish_ids }
}

test "a cook can follow the suggestions until none is left" (seed: u32, first: Adjustment) {
  set_time_limit(2m)
  play(() => {
    var model = Model.drawn(seed), adjustment = first
    Served { cook, id, dish_ids } = Served(model)
    loop {
      (shown, expected) = (cook.send(Server.suggestions.ranked(id)), model.ranked())
      expect shown.map(it => (it.dish_id, it.ingredient, it.fed, it.made_whole))
        == expected.map(it => (dish_ids[it.dish], Text(it.food.name), it.fed, it.made_whole))
      best = expected.first() else break

      before = gaps(cook, id)
      cook.send(Server.dishes.adjust(id, dish_ids[best.dish], best.food.name, adjustment))
      course = model.dishes[best.dish].course.name
      expect gaps(cook, id) == before.filter(it => it.1 != course or not best.fed.has(it.0))

      edit list = model.dishes[best.dish].list
      at = list.find_where(it => it.food == best.food) else panic("it's listed")
      if adjustment is :leave_out { _ = list.remove(at) } else { list[at].is_on_side = true }
      adjustment = if adjustment is :leave_out { :serve_on_side } else { :leave_out }
    }
  })
}

test "marking an ingredient essential ends its suggestion, and changes nothing else" (seed: u32) {
  set_time_limit(2m)
  play(() => {
    Served { cook, id, .. } = Served(Model.drawn(seed))
    (before, shown) = (cook.send(Server.plates.all(id)), cook.send(Server.suggestions.ranked(id)))
    for rank, suggestion in shown {
      cook.send(Server.dishes.mark_essential(id, suggestion.dish_id, suggestion.ingredient))
      expect cook.send(Server.suggestions.ranked(id)) == shown[rank + 1..]
      expect cook.send(Server.plates.all(id)) == before
    }
  })
}

// The first dish is given new ingredients, and may move to the other course.
test "the preview counts the gaps that would close once the draft is saved" (
  seed: u32,
  course: Course,
) {
  set_time_limit(2m)
  play(() => {
    var model = Model.drawn(seed)
    Served { cook, id, dish_ids } = Served(model)
    model.dishes[0] = Dish {
      course,
      list: Model.drawn(seed +% 1).dishes[0].list,
      is_finished: true,
    }

    draft = model.dishes[0]

    course_id = cook.send(Server.potlucks.one(id)).courses[Int(course)].id
    shown = cook.send(Server.menu.preview(id, dish_ids[0], course_id, ingredients(draft.text())))
    expect shown.eater_count == Name.all.count(name => model.can_eat(name, draft))
    expect shown.advice.map(it => it.gaps_closed)
      == List.filled_by(draft.list.size, at => Int(model.effect(0, at).fed.size))
  })
}
