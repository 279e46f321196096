// What cooks do to their dishes.
import calls { Edit, Seen }
import server/backend { Tx, User }
import ../share/limits { max_dish_entries, max_dishes }
import ../share/same_name { first_repeat }
import ./access { Viewer }
import ./entries { Ingredient }
import ./form_types { Recipe }
import ./state { Dish, State }

export query recipe(user: User, db: State, potluck_id: Text, dish_id: Text) -> Recipe {
  access.viewer(db, user, potluck_id).own_dish(db, dish_id).recipe
}

// Returns the new dish's id.
export mutation add(
  user: User,
  edit db: State,
  edit tx: Tx,
  potluck_id: Text,
  new_recipe: Recipe,
) -> Text {
  claim if succeeds {
    db.dishes.row((potluck_id, result)) == Dish { cook_id: user.id, recipe: new_recipe }
  }

  check_recipe(access.viewer(db, user, potluck_id), new_recipe)
  if db.dishes.count_under(potluck_id) >= max_dishes {
    fail calls.invalid("This menu is full, with {max_dishes} dishes.")
  }

  id = tx.new_id()
  db.dishes.insert((potluck_id, id), Dish { cook_id: user.id, recipe: new_recipe })
  id
}

export mutation update(
  user: User,
  edit db: State,
  potluck_id: Text,
  dish_id: Text,
  change: Edit<Recipe>,
) -> Recipe {
  claim db.dishes.differs_only_at((old db).dishes, (potluck_id, dish_id))
  claim if succeeds {
    (old db).dishes.get((potluck_id, dish_id)) is some(was)
      and result == change.over(was.recipe)
      and db.dishes.row((potluck_id, dish_id))?.recipe == result
  }

  viewer = access.viewer(db, user, potluck_id)
  var dish = viewer.own_dish(db, dish_id)
  dish.recipe = change.over(dish.recipe)
  check_recipe(viewer, dish.recipe)
  db.dishes.put((potluck_id, dish_id), dish)
  dish.recipe
}

pub type Adjustment = leave_out | serve_on_side

// This goes by the ingredient's name, so it means the same however the rest of the dish has
// changed.
export mutation adjust(
  user: User,
  edit db: State,
  potluck_id: Text,
  dish_id: Text,
  ingredient: Text,
  adjustment: Adjustment,
) {
  claim identical(db, State { ..old db, dishes: db.dishes })
  claim if succeeds {
    has_adjusted(db, old db, (potluck_id, dish_id), ingredient, adjustment)
  }

  viewer = access.viewer(db, user, potluck_id)
  var dish = viewer.own_dish(db, dish_id)
  at = position(dish.recipe, ingredient)
  if dish.recipe.ingredients[at].is_essential {
    fail calls.invalid("“{ingredient}” is marked as essential, so your dish is as it was.")
  }

  match adjustment {
    :leave_out => _ = dish.recipe.ingredients.remove(at)
    :serve_on_side => dish.recipe.ingredients[at].is_on_side = true
  }

  check_recipe(viewer, dish.recipe)
  db.dishes.put((potluck_id, dish_id), dish)
}

export mutation mark_essential(
  user: User,
  edit db: State,
  potluck_id: Text,
  dish_id: Text,
  ingredient: Text,
) {
  claim db.dishes.differs_only_at((old db).dishes, (potluck_id, dish_id))

  viewer = access.viewer(db, user, potluck_id)
  var dish = viewer.own_dish(db, dish_id)
  at = position(dish.recipe, ingredient)
  dish.recipe.ingredients[at].is_essential = true
  check_recipe(viewer, dish.recipe)
  db.dishes.put((potluck_id, dish_id), dish)
}

export mutation remove(
  user: User,
  edit db: State,
  potluck_id: Text,
  dish_id: Text,
  seen: Seen<Recipe>,
) {
  claim db.dishes.differs_only_at((old db).dishes, (potluck_id, dish_id))

  seen.check_unchanged(access.viewer(db, user, potluck_id).own_dish(db, dish_id).recipe)
  db.dishes.remove((potluck_id, dish_id))
}

fn position(listed: Recipe, ingredient: Str) -> Size {
  listed.ingredients.find_where(it => it.name == ingredient)
    else fail calls.invalid("“{ingredient}” isn't in that dish any more.")
}

fn check_recipe(viewer: Viewer, entered: Recipe) {
  claim if succeeds { entered.ingredients.all_distinct(it => it.name) }

  if not viewer.courses.any(course => course.id == entered.course_id) {
    fail calls.invalid("That course isn't on the menu any more. Choose another.")
  }

  if entered.is_finished and entered.ingredients.is_empty() {
    fail calls.invalid("List at least one ingredient before you say that the list is finished.")
  }

  if entered.ingredients.first_where(it => it.is_essential and it.is_on_side) is some(both) {
    fail calls.invalid("“{both.name}” can't be both essential and on the side.")
  }

  if first_repeat(entered.ingredients.map(it => Text(it.name))) is some(name) {
    fail calls.invalid("“{name}” is listed twice.")
  }

  for ingredient in entered.ingredients { check_contents(ingredient) }
  if entered.ingredients.sum(it => it.contents.size) > max_dish_entries {
    fail calls.invalid("A dish's contents can have up to {max_dish_entries} entries in all.")
  }
}

fn check_contents(ingredient: Ingredient) {
  Ingredient { name, contents, is_complete, .. } = ingredient
  if is_complete and contents.is_empty() {
    fail calls.invalid("List what's in “{name}” before you say that's everything.")
  }

  if first_repeat(contents.map(entry => Text(entry))) is some(entry) {
    fail calls.invalid("“{entry}” is listed twice in “{name}”.")
  }
}

// ## For the claims

pub spec fn has_adjusted(
  after: State,
  before: State,
  key: (Text, Text),
  name: Str,
  adjustment: Adjustment,
) -> Bool {
  after.dishes.differs_only_at(before.dishes, key)
    and before.dishes.row(key) is some(was)
    and after.dishes.row(key) is some(now)
    and any at, listed in was.recipe.ingredients {
      listed.name == name and not listed.is_essential and is_adjusted(now, was, at, adjustment)
    }
}

// Whether the dish has had this done to one ingredient, and is otherwise as it was.
pub spec fn is_adjusted(now: Dish, was: Dish, at: Size, adjustment: Adjustment) -> Bool {
  require at < was.recipe.ingredients.size

  listed = was.recipe.ingredients
  expected = match adjustment {
    :leave_out => listed[..at] + listed[at + 1..]
    :serve_on_side =>
      listed[..at] + [Ingredient { ..listed[at], is_on_side: true }] + listed[at + 1..]
  }

  now.recipe.ingredients == expected
    and now.cook_id == was.cook_id
    and now.recipe == Recipe { ..was.recipe, ingredients: now.recipe.ingredients }
}
