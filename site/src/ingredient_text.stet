// How the screens word an ingredient's contents.
import locale
import ../../src/meal { Unchecked }
import ../../src/menu { MenuIngredient }

pub fn with_contents(ingredient: MenuIngredient) -> Text {
  MenuIngredient { name, contents, is_complete, .. } = ingredient
  if contents.is_empty() { return name }
  "{name} {bracketed(contents, is_complete)}"
}

pub fn bracketed(contents: [Text], is_complete: Bool) -> Text {
  "({contents.join(", ")}{if is_complete { "" } else { ", and maybe more" }})"
}

// With commas, "xanthan gum in mayonnaise, stock, and marinara" would read as one entry in all
// three.
pub fn list_unchecked(unchecked: [Unchecked]) -> Text {
  names = unchecked.map(it => if it.entry is some(entry) {
    "{entry} in {it.ingredient}"
  } else {
    it.ingredient
  })

  if unchecked.any(it => it.entry is not none) { names.join("; ") } else { locale.list(names) }
}

// This is none if nobody relies on its tick. `whose` is "your", or a name such as "Bo's".
pub fn reliance(ingredient: MenuIngredient, whose: Str) -> Text? {
  guests = ingredient.relied_on_by
  if guests.is_empty() { return none }
  verb = if guests.size == 1 { "relies" } else { "rely" }
  "{locale.list(guests)} {verb} on {whose} list for {ingredient.name}."
}
