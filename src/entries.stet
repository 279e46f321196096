// What people enter in forms. These are both saved and sent to the page, so they have no owners
// and no secrets. A form shows the message that follows each `where`.
import time
import unicode
import ../share/limits { max_entries, max_ingredients }

pub type UserName = Text
  where not it.is_blank() and it.char_count() <= 100, "Enter a name of up to 100 characters."

pub type Title = Text
  where not it.is_blank() and it.char_count() <= 80, "Enter a name of up to 80 characters."

pub type Place = Text where it.char_count() <= 200, "Keep the place to 200 characters."
pub type Note = Text where it.char_count() <= 500, "Keep the note to 500 characters."

pub data Occasion {
  title: Title,
  date: time.Date,
  starts: time.TimeOfDay? = none,
  place: Place = "",
  note: Note = "",
}

pub type CourseName = Text
  where not it.is_blank() and it.char_count() <= 30, "A course needs a name of up to 30 characters."

pub data Course { key id: Text, name: CourseName }

pub type FoodName = Text
  where not unicode.trim(it).is_empty() and it.char_count() <= 60,
    "Enter an ingredient of up to 60 characters."

// What the cook says is in an ingredient.
pub type Contents = List<FoodName>
  where it.size <= max_entries, "An ingredient's contents can have up to 30 entries."

// The key lets a form keep what another screen has done to each ingredient.
pub data Ingredient {
  key name: FoodName,
  is_on_side: Bool = false,
  is_essential: Bool = false,  // The cook's word that the dish can't do without it.
  contents: Contents = [],
  is_complete: Bool = false,  // Their tick for "That's everything".
}

pub type Ingredients = List<Ingredient>
  where it.size <= max_ingredients, "A dish can have up to 40 ingredients."

// `is_finished` is the cook's word that the list has every ingredient.
pub data Recipe {
  name: Title,
  course_id: Text,
  ingredients: Ingredients = [],
  is_finished: Bool = false,
}
