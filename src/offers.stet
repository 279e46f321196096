// The saved dishes that a cook can start a new one from.
import calls
import text_search
import time
import unicode
import server/backend { User }
import ./access { Viewer }
import ./account
import ./entries { Ingredient, Ingredients, Recipe, Title }
import ./state { Dish, State }

const fewest_characters = 2
const most_offers = 5

pub data Offer {
  key dish_id: Text,
  potluck_id: Text,
  potluck_title: Text,
  date: time.Date,
  cook_name: Text,
  name: Text,
}

// Only its guests may see a potluck's dishes, so this looks at just the user's own potlucks.
export query matching(user: User, db: State, typed: Text) -> List<Offer> {
  text = unicode.trim(typed)
  if unicode.grapheme_count(text) < fewest_characters { return [] }
  wanted = text_search.fold(text)
  var found = access.viewers(db, user).flat_map(viewer => offers_at(db, viewer, wanted))
  found.sort_by(offer => (-offer.date.day_number(), text_search.fold(unicode.trim(offer.name))))
  if found.size > most_offers { found.truncate(most_offers) }
  found
}

fn offers_at(db: State, viewer: Viewer, wanted: Str) -> List<Offer> {
  viewer.dishes(db)
    .filter(
      ((_, dish)) => dish.recipe.is_finished and text_search.fold(dish.recipe.name).contains(wanted)
    )
    .map(((id, dish)) => Offer(db, viewer, id, dish))
}

fn Offer.new(db: State, viewer: Viewer, dish_id: Str, dish: Dish) -> Offer {
  Offer {
    dish_id,
    potluck_id: viewer.potluck_id,
    potluck_title: viewer.occasion.title,
    date: viewer.occasion.date,
    cook_name: account.name_of(db, dish.cook_id),
    name: dish.recipe.name,
  }
}

// What the form is given.
pub data Start { name: Title, ingredients: Ingredients }

// An offer may have been on the screen for a while, so its dish is only read once it's chosen.
export query chosen(user: User, db: State, potluck_id: Text, dish_id: Text) -> Start {
  Recipe { name, ingredients, is_finished, .. } =
    access.viewer(db, user, potluck_id).dish(db, dish_id).recipe
  if not is_finished {
    fail calls.invalid("That dish's list isn't finished any more.")
  }

  // This time the jar may be different.
  Start { name, ingredients: ingredients.map(it => Ingredient { ..it, is_complete: false }) }
}
