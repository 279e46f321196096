// The saved dishes that a cook can start a new one from.
import calls
import text_search
import time
import unicode
import server/backend { User }
import ./access { Viewer }
import ./account
import ./entries { Ingredient }
import ./form_types { Ingredients, Recipe, Title }
import ./state { Dish, State }

const fewest_characters = 2
const most_offers = 5

pub data Offer {
  key dish_id: Text,
  potluck_id: Text,
  potluck_title: Text,
  date: time.Date,
  cook_name: Text,
  name: Text,
}

// Only its guests may see a potluck's dishes, so this looks at just the user's own potlucks.
export query matching(user: User, db: State, typed: Text) -> List<Offer> {
  claim if succeeds { result.size <= 5 and are_in_order(result) }
  claim if succeeds {
    every offer in result {
      offer.is_true_to(db) and is_wanted(db, user.id, offer.potluck_id, offer.dish_id, typed)
    }
  }

  // A dish is only left out for five that rank at least as high.
  claim if succeeds {
    every potluck_id: Text, dish_id: Text {
      if is_wanted(db, user.id, potluck_id, dish_id, typed) {
        any offer: Offer {
          offer.is_for(potluck_id, dish_id) and offer.is_true_to(db) and has_its_due(result, offer)
        }
      }
    }
  }

  // The harm: nobody hears of a dish at a potluck that they aren't a guest at.
  claim if succeeds {
    every offer in result { db.seats.has((offer.potluck_id, user.id)) }
  }

  text = unicode.trim(typed)
  if unicode.grapheme_count(text) < fewest_characters { return [] }
  first_few(all_offers(db, user, text_search.fold(text)))
}

fn first_few(found: [Offer]) -> List<Offer> {
  claim result.size <= 5 and are_in_order(result)
  claim every offer in result { found.has(offer) }
  claim every offer in found { has_its_due(result, offer) }

  ranked =
    found.sorted_by(offer => (-offer.date.day_number(), text_search.fold(unicode.trim(offer.name))))
  ranked[..min(ranked.size, most_offers)]
}

fn all_offers(db: State, user: User, folded: Str) -> List<Offer> {
  claim if succeeds {
    every offer in result {
      offer.is_true_to(db)
        and access.is_guest(db, user.id, offer.potluck_id)
        and is_match(db, offer.potluck_id, offer.dish_id, folded)
    }
  }

  claim if succeeds {
    every potluck_id: Text, dish_id: Text {
      if access.is_guest(db, user.id, potluck_id) and is_match(db, potluck_id, dish_id, folded) {
        any offer in result { offer.is_for(potluck_id, dish_id) }
      }
    }
  }

  access.viewers(db, user).flat_map(viewer => offers_at(db, viewer, folded))
}

fn offers_at(db: State, viewer: Viewer, folded: Str) -> List<Offer> {
  claim every offer in result {
    offer.potluck_id == viewer.potluck_id
      and is_match(db, offer.potluck_id, offer.dish_id, folded)
      and if db.potlucks.row(viewer.potluck_id)?.occasion == viewer.occasion {
        offer.is_true_to(db)
      }
  }

  claim every dish_id: Text {
    if is_match(db, viewer.potluck_id, dish_id, folded) {
      any offer in result { offer.is_for(viewer.potluck_id, dish_id) }
    }
  }

  viewer.dishes(db)
    .filter(((_, dish)) => {
      dish.recipe.is_finished and text_search.fold(dish.recipe.name).contains(folded)
    })
    .map(((id, dish)) => Offer(db, viewer, id, dish))
}

fn Offer.new(db: State, viewer: Viewer, dish_id: Str, dish: Dish) -> Offer {
  Offer {
    dish_id,
    potluck_id: viewer.potluck_id,
    potluck_title: viewer.occasion.title,
    date: viewer.occasion.date,
    cook_name: account.name_of(db, dish.cook_id),
    name: dish.recipe.name,
  }
}

// What the form is given.
pub data Start { name: Title, ingredients: Ingredients }

// An offer may have been on the screen for a while, so its dish is only read once it's chosen.
export query chosen(user: User, db: State, potluck_id: Text, dish_id: Text) -> Start {
  claim succeeds
    == (access.is_guest(db, user.id, potluck_id)
      and db.dishes.row((potluck_id, dish_id))?.recipe.is_finished == true)
  claim if succeeds {
    db.dishes.row((potluck_id, dish_id)) is some(saved) and result.copies(saved.recipe)
  }

  Recipe { name, ingredients, is_finished, .. } =
    access.viewer(db, user, potluck_id).dish(db, dish_id).recipe
  if not is_finished {
    fail calls.invalid("That dish's list isn't finished any more.")
  }

  // This time the jar may be different.
  Start { name, ingredients: ingredients.map(it => Ingredient { ..it, is_complete: false }) }
}

// ## For the claims

spec fn is_wanted(db: State, user_id: Str, potluck_id: Str, dish_id: Str, typed: Str) -> Bool {
  access.is_guest(db, user_id, potluck_id)
    and unicode.grapheme_count(unicode.trim(typed)) >= 2
    and is_match(db, potluck_id, dish_id, text_search.fold(unicode.trim(typed)))
}

spec fn is_match(db: State, potluck_id: Str, dish_id: Str, folded: Str) -> Bool {
  db.dishes.row((potluck_id, dish_id)) is some(dish)
    and dish.recipe.is_finished
    and text_search.fold(dish.recipe.name).contains(folded)
}

spec fn Offer.is_for(self, potluck_id: Str, dish_id: Str) -> Bool {
  @potluck_id == potluck_id and @dish_id == dish_id
}

spec fn Offer.is_true_to(self, db: State) -> Bool {
  db.potlucks.row(@potluck_id) is some(potluck)
    and db.dishes.row((@potluck_id, @dish_id)) is some(dish)
    and @potluck_title == potluck.occasion.title
    and @date == potluck.occasion.date
    and @cook_name == (db.names.row(dish.cook_id) else "")
    and @name == dish.recipe.name
}

// It has a later date, or the same date and an earlier name.
spec fn Offer.outranks(self, other: Offer) -> Bool {
  @date.day_number() > other.date.day_number()
    or (@date.day_number() == other.date.day_number()
      and text_search.fold(unicode.trim(@name)) < text_search.fold(unicode.trim(other.name)))
}

spec fn are_in_order(offers: [Offer]) -> Bool {
  every i, later in offers {
    every earlier in offers[..i] { not later.outranks(earlier) }
  }
}

spec fn has_its_due(shown: [Offer], offer: Offer) -> Bool {
  shown.has(offer) or (shown.size == 5 and every other in shown { not offer.outranks(other) })
}

spec fn Start.copies(self, saved: Recipe) -> Bool {
  @name == saved.name
    and @ingredients.size == saved.ingredients.size
    and every i, listed in saved.ingredients {
      @ingredients[i].name == listed.name
        and @ingredients[i].contents == listed.contents
        and @ingredients[i].is_on_side == listed.is_on_side
        and @ingredients[i].is_essential == listed.is_essential
        and not @ingredients[i].is_complete
    }
}
