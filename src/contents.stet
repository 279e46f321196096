// Proves what an ingredient's contents and their tick can do to a guest, by comparing a dish with
// the same one without them. Nothing calls this code.
import ./entries { Ingredient }
import ./form_types { Recipe }
import ./meal { Dish, Guest }
import ./spread { follows_listing, follows_recipe }

// The harm: contents that aren't ticked never make a dish count for anyone, or settle a doubt.
// `before` is the recipe without the contents of some of its unticked ingredients.
pub proof fn unticked_contents_only_add(
  recipe: Recipe,
  before: Recipe,
  dish: Dish,
  dish_before: Dish,
  guest: Guest,
) {
  require follows_recipe(dish, recipe) and follows_recipe(dish_before, before)
  require before.is_finished == recipe.is_finished
    and before.ingredients.size == recipe.ingredients.size
  require every i, listed in recipe.ingredients {
    before.ingredients[i] == listed
      or (not listed.is_complete and before.ingredients[i] == Ingredient { ..listed, contents: [] })
  }

  claim if dish.counts_for(guest) { dish_before.counts_for(guest) }
  claim if dish_before.has_doubt_for(guest) { dish.has_doubt_for(guest) }
}

// The guests whom the form, the menu and the full plate take to rely on a tick are just those who
// would avoid its ingredient without it, and don't with it.
pub proof fn relies_on_the_tick(
  listed: Ingredient,
  ticked: meal.Ingredient,
  unticked: meal.Ingredient,
  guest: Guest,
) {
  require follows_listing(ticked, listed)
  require follows_listing(unticked, Ingredient { ..listed, is_complete: false })
  claim guest.relies_on(ticked) == (guest.avoids(unticked) and not guest.avoids(ticked))
}

// The harm: no dish gets on a plate by its ticks alone, with nobody being told.
pub proof fn no_tick_goes_untold(
  recipe: Recipe,
  unticked: Recipe,
  dish: Dish,
  unticked_dish: Dish,
  guest: Guest,
) {
  require follows_recipe(dish, recipe) and follows_recipe(unticked_dish, unticked)
  require unticked.is_finished == recipe.is_finished
    and unticked.ingredients
      == recipe.ingredients.map(it => Ingredient { ..it, is_complete: false })
  claim if dish.counts_for(guest) and not unticked_dish.counts_for(guest) {
    any it in dish.ingredients { guest.relies_on(it) }
  }
}
