// What people enter in forms. These are both saved and sent to the page, so they have no owners
// and no secrets. A form shows the message that follows each `where`.
import time
import ../share/limits { max_ingredients }
import ./entries { Ingredient }

pub type UserName = Text
  where not it.is_blank() and it.char_count() <= 100, "Enter a name of up to 100 characters."

pub type Title = Text
  where not it.is_blank() and it.char_count() <= 80, "Enter a name of up to 80 characters."

pub type Place = Text where it.char_count() <= 200, "Keep the place to 200 characters."
pub type Note = Text where it.char_count() <= 500, "Keep the note to 500 characters."

pub data Occasion {
  title: Title,
  date: time.Date,
  starts: time.TimeOfDay? = none,
  place: Place = "",
  note: Note = "",
}

pub type CourseName = Text
  where not it.is_blank() and it.char_count() <= 30, "A course needs a name of up to 30 characters."

pub data Course { key id: Text, name: CourseName }

pub type Ingredients = List<Ingredient>
  where it.size <= max_ingredients, "A dish can have up to 40 ingredients."

// `is_finished` is the cook's word that the list has every ingredient.
pub data Recipe {
  name: Title,
  course_id: Text,
  ingredients: Ingredients = [],
  is_finished: Bool = false,
}
