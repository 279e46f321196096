// Dishes and guests for testing the rules of a meal without the pantry.
import ../meal { Dish, Guest, Ingredient }

// Here each word is its own term, and a star means "on the side".
pub fn dish(list: Str, is_finished: Bool = true) -> Dish {
  ingredients = list.words().list().map(word => {
    name = word.strip_prefix("*") else word
    Ingredient {
      name,
      terms: [Text(name)],
      is_on_side: word.starts_with("*"),
      is_essential: false,
      contents: [],
      is_complete: false,
      guessed: [],
      unchecked: [],
    }
  })

  Dish { id: list, name: list, cook_id: "cook", ingredients, is_finished }
}

pub fn guest(avoided: Str, id: Str = "ann") -> Guest {
  Guest { id, terms: Set.of(avoided.words().list().map(word => Text(word))), unclear: [] }
}
