// What each person avoids. They keep one list, which applies at every potluck.
import calls
import server/backend { User }
import server/private_rows { Private }
import ../share/diet_change { DietChange }
import ../share/limits { max_restrictions }
import ../share/pantry
import ../share/words
import ./access
import ./entries { FoodName }
import ./reading
import ./state { Diet, State }

// This is none until they've answered, which isn't the same as avoiding nothing.
export query mine(user: User, db: State) -> List<Text>? {
  claim succeeds and result == access.saved_restrictions(db, user.id)

  access.own_restrictions(db, user)
}

// The change is made to the list as it is now, which another screen may have changed too.
export mutation save(user: User, edit db: State, change: DietChange) -> List<Text> {
  spec before = access.saved_restrictions(old db, user.id) else []
  claim if succeeds {
    change.is_made(before, result) and access.saved_restrictions(db, user.id) == result
  }

  // The harm: a food only leaves the list if they removed it.
  claim every name in before {
    (access.saved_restrictions(db, user.id) else []).has(name)
      or (change.was.has(name) and not change.now.has(name))
  }

  names = change.applied_to(access.own_restrictions(db, user) else [])
  db.diets.put(user.id, Private(user.id, Diet { avoids: checked(names) }))
  names
}

fn checked(names: [Text]) -> List<FoodName> {
  if names.size > max_restrictions {
    fail calls.invalid("You can list up to {max_restrictions} ingredients.")
  }

  names.map(
    name => FoodName.of(name)
      else fail calls.invalid("Keep each ingredient to between 1 and 60 characters.")
  )
}

// How a restriction is understood, so that its owner can see whether that's what they meant.
pub data Explanation { name: Text, is_known: Bool, also_rules_out: List<Text> }

const pantry_terms = pantry.names.map(name => (name, reading.ingredient(name)))

export query explain(_user: User, names: List<Text>) -> List<Explanation> {
  checked(names).map(name => Explanation(name))
}

fn Explanation.new(name: Str) -> Explanation {
  (avoided, key) = (Set.of(reading.restriction(name)), words.key(name))
  var also_rules_out = List<Text>()
  for (food, terms) in pantry_terms {
    if terms.any(term => avoided.has(term)) and words.key(food) != key { also_rules_out.push(food) }
  }

  Explanation { name, is_known: reading.knows_restriction(name), also_rules_out }
}
