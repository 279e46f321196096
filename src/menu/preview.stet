// The advice in a dish's form: whom the draft would feed, and the gaps that would close without
// each ingredient. It describes an ingredient as the menu does. Being a part of that module keeps
// the query's address, which pages that are already open use.
part of menu

import ../changes
import ../form_types { Ingredients, Recipe }

pub data Advice { ingredient: MenuIngredient, gaps_closed: Int }

pub data Preview {
  eater_count: Int,
  answered_count: Int,
  unchecked_for: List<Text>,
  advice: List<Advice>,
}

// What the dish would do if it were saved, with its list finished, in place of `dish_id`.
export query preview(
  user: User,
  db: State,
  potluck_id: Text,
  dish_id: Text?,
  course_id: Text,
  ingredients: Ingredients,
) -> Preview {
  claim succeeds == access.is_guest(db, user.id, potluck_id)
  claim if succeeds {
    result.is_true_to(
      Spread(db, access.viewer(db, user, potluck_id)),
      spread.read_dish("", user.id, Recipe {
        name: "Draft",
        course_id,
        ingredients,
        is_finished: true,
      }),
      Slot { course_id, dish_id },
    )
  }

  // The harm: no cook is advised to leave out what they've ticked as essential.
  claim if succeeds {
    every at, listed in ingredients {
      not listed.is_essential or result.advice[at].gaps_closed == 0
    }
  }

  potluck = Spread(db, access.viewer(db, user, potluck_id))
  dish = spread.read_dish("", user.id, Recipe {
    name: "Draft",
    course_id,
    ingredients,
    is_finished: true,
  })

  Preview {
    eater_count: potluck.guests.count(guest => dish.counts_for(guest)),
    answered_count: potluck.guests.size,
    unchecked_for: unchecked_for(potluck, dish),
    advice: advise(potluck, dish, Slot { course_id, dish_id }),
  }
}

// The course that a draft would go in, and the saved dish that it would replace.
data Slot { course_id: Text, dish_id: Text? }

fn advise(potluck: Spread, draft: Dish, slot: Slot) -> List<Advice> {
  claim is_true_advice(result, potluck, draft, slot)

  course = course_with(potluck, draft, slot)
  offered = changes.for_course(course, potluck.guests).filter(change => change.dish == 0)
  prove every at in 0..draft.ingredients.size {
    gaps_closed_by(potluck, draft, slot, at)
      == if changes.is_worthwhile(course, 0, at, potluck.guests) {
        changes.newly_fed(course, 0, at, potluck.guests).size
      } else {
        0
      }
  } by {
    counts_the_newly_fed(potluck, draft, slot, course, at)
  }

  var advice =
    draft.ingredients.map(it => Advice { ingredient: MenuIngredient(potluck, it), gaps_closed: 0 })
  for done, change in offered {
    invariant advice.size == draft.ingredients.size
    invariant every at in 0..advice.size {
      advice[at].gaps_closed
        == if any i in 0..done { offered[i].ingredient == at } {
          gaps_closed_by(potluck, draft, slot, at)
        } else {
          0
        }
    }

    advice[change.ingredient].gaps_closed = change.fed.size
  }

  advice
}

fn course_with(potluck: Spread, draft: Dish, slot: Slot) -> List<Dish> {
  claim result.size > 0 and identical(result[0], draft)
  claim every guest in potluck.guests {
    meal.has_gap(result, guest) == would_have_gap(potluck, draft, slot, guest)
  }

  var course = potluck.courses.filter(it => it.id == slot.course_id).flat_map(it => it.dishes)
  course.retain(other => other.id != slot.dish_id)
  course.insert(0, draft)
  prove every dish in course[1..] {
    dish.id != slot.dish_id and any it in potluck.courses {
      it.id == slot.course_id and any other in it.dishes { identical(other, dish) }
    }
  }

  course
}

// ## For the claims

spec fn Preview.is_true_to(self, potluck: Spread, draft: Dish, slot: Slot) -> Bool {
  @eater_count == potluck.guests.count(guest => draft.counts_for(guest))
    and @answered_count == potluck.guests.size
    and potluck.are_names_of(@unchecked_for, unclear_eaters(potluck, draft))
    and is_true_advice(@advice, potluck, draft, slot)
}

spec fn is_true_advice(advice: [Advice], potluck: Spread, draft: Dish, slot: Slot) -> Bool {
  advice.size == draft.ingredients.size and every at, ingredient in draft.ingredients {
    advice[at].ingredient.is_true_to(potluck, ingredient)
      and advice[at].gaps_closed == gaps_closed_by(potluck, draft, slot, at)
  }
}

// A change isn't advised if the ingredient is essential, or if it would take the dish from someone,
// so those count as 0.
spec fn gaps_closed_by(potluck: Spread, draft: Dish, slot: Slot, at: Size) -> Int {
  require at < draft.ingredients.size

  if draft.ingredients[at].is_essential { return 0 }
  changed = changes.without(draft, at)
  if any guest in potluck.guests { draft.counts_for(guest) and not changed.counts_for(guest) } {
    return 0
  }

  potluck.guests
    .filter(guest => would_have_gap(potluck, draft, slot, guest))
    .count(guest => changed.counts_for(guest))
}

spec fn would_have_gap(potluck: Spread, draft: Dish, slot: Slot, guest: Guest) -> Bool {
  has_other_dish = any course in potluck.courses {
    course.id == slot.course_id
      and any other in course.dishes { other.id != slot.dish_id and other.counts_for(guest) }
  }

  not has_other_dish and not draft.counts_for(guest)
}

proof fn counts_the_newly_fed(potluck: Spread, draft: Dish, slot: Slot, course: [Dish], at: Size) {
  require course.size > 0 and identical(course[0], draft) and at < draft.ingredients.size
  require every guest in potluck.guests {
    meal.has_gap(course, guest) == would_have_gap(potluck, draft, slot, guest)
  }

  claim gaps_closed_by(potluck, draft, slot, at)
    == if changes.is_worthwhile(course, 0, at, potluck.guests) {
      changes.newly_fed(course, 0, at, potluck.guests).size
    } else {
      0
    }

  changed = changes.without(draft, at)
  hungry = potluck.guests.filter(guest => meal.has_gap(course, guest))
  filter_same(
    potluck.guests,
    guest => meal.has_gap(course, guest),
    guest => would_have_gap(potluck, draft, slot, guest),
  )
  filter_same(
    hungry,
    guest => changed.counts_for(guest),
    guest => changes.without(course[0], at).counts_for(guest),
  )
  prove changes.newly_fed(course, 0, at, potluck.guests).size
    == hungry.count(guest => changed.counts_for(guest))
}
