// An ingredient and its *entries*, which are the things that its cook says are in it. The forms'
// other types are in form_types.stet.
//
// `Ingredient` has to keep its name and this file's. The drafts on people's devices record both,
// and an unsaved dish isn't put back if either has changed.
import unicode
import ../share/limits { max_entries }

pub type FoodName = Text
  where not unicode.trim(it).is_empty() and it.char_count() <= 60,
    "Enter an ingredient of up to 60 characters."

// What the cook says is in an ingredient.
pub type Contents = List<FoodName>
  where it.size <= max_entries, "An ingredient's contents can have up to 30 entries."

// The key lets a form keep what another screen has done to each ingredient.
pub data Ingredient {
  key name: FoodName,
  is_on_side: Bool = false,
  is_essential: Bool = false,  // The cook's word that the dish can't do without it.
  contents: Contents = [],
  is_complete: Bool = false,  // Their tick for "That's everything".
}
