// What the screens call each dish, so that a guest can tell which one on the table is meant.
import ../share/same_name { label_key }

pub data Listing { id: Text, name: Text, cook_name: Text }

// The menu, the cards and the suggestions give every dish's cook anyway. A plate doesn't.
pub data Label { on_card: Text, on_plate: Text }

// By id. `dishes` has all of a potluck's, oldest first.
pub fn tell_apart(dishes: [Listing]) -> Map<Text, Label> {
  proved require dishes.all_distinct(dish => dish.id)
  claim read_apart(result)
  claim every dish in dishes {
    result.get(dish.id) is some(label) and label.is_for(dish.name, dish.cook_name)
  }

  // A plate gives more than the name just when another dish shares it.
  claim every dish in dishes {
    (result.get(dish.id)?.on_plate != dish.name) == any other in dishes {
      other.id != dish.id and label_key(other.name) == label_key(dish.name)
    }
  }

  names = dishes.map(dish => label_key(dish.name))
  with_cooks = dishes.map(dish => (label_key(dish.name), label_key(dish.cook_name)))
  var taken = Set.of(names), labels = Map<Text, Label>()
  for at, dish in dishes {
    invariant every name in names { taken.has(name) }
    invariant every id, _ in labels {
      any i in 0..at { dishes[i].id == id }
    }

    invariant every i in 0..at {
      labels.get(dishes[i].id) is some(label)
        and label.is_for(dishes[i].name, dishes[i].cook_name)
        and (label.on_plate != dishes[i].name) == is_repeated(names, i)
        and taken.has(label_key(label.on_plate))
        and (label.on_plate == dishes[i].name or not names.has(label_key(label.on_plate)))
    }

    invariant read_apart(labels)

    labels[dish.id] = if is_repeated(names, at) {
      unused_label(dish, is_repeated(with_cooks, at), edit taken)
    } else {
      Label { on_card: dish.name, on_plate: dish.name }
    }
  }

  labels
}

fn is_repeated<T: Equal>(items: [T], at: Size) -> Bool {
  require at < items.size
  claim result == any i, item in items { i != at and item == items[at] }

  items[..at].has(items[at]) or items[at + 1..].has(items[at])
}

// A cook may have given another dish any name at all, even one that reads like a label.
fn unused_label(dish: Listing, needs_number: Bool, edit taken: Set<Text>) -> Label {
  claim result.is_for(dish.name, dish.cook_name) and result.on_plate != dish.name
  claim taken.has(label_key(result.on_plate)) and not (old taken).has(label_key(result.on_plate))
  claim every key in old taken { taken.has(key) }

  var label = with_cook(dish.name, dish)
  if not needs_number and taken.add(label_key(label.on_plate)) { return label }

  var number = first_number(dish.id)
  loop {
    invariant every key in old taken { taken.has(key) }

    label = with_cook("{dish.name} #{number}", dish)
    if taken.add(label_key(label.on_card)) and taken.add(label_key(label.on_plate)) { return label }
    number += 1
  }
}

fn with_cook(on_card: Str, dish: Listing) -> Label {
  Label { on_card, on_plate: "{on_card} ({dish.cook_name}'s)" }
}

// Counting 1, 2, 3 would pass a number on to another dish whenever one was removed, though its card
// may be printed by then.
fn first_number(id: Str) -> Int {
  var number = 0
  for byte in id.bytes { number = (number * 31 + Int(byte)) % 900 }
  100 + number
}

// ## For the claims

pub spec fn read_apart(labels: Map<Text, Label>) -> Bool {
  every id, label in labels {
    every other_id, other in labels { id == other_id or label.on_plate != other.on_plate }
  }
}

// It's just the dish's name, or else the plate has the card's title and its cook.
pub spec fn Label.is_for(self, name: Str, cook_name: Str) -> Bool {
  (@on_card == name and @on_plate == name)
    or (@on_plate == "{@on_card} ({cook_name}'s)"
      and (@on_card == name or any number: Int { @on_card == "{name} #{number}" }))
}
