// How the screens word an ingredient's contents.
import locale
import ../../src/menu { MenuIngredient }

pub fn with_contents(ingredient: MenuIngredient) -> Text {
  MenuIngredient { name, contents, is_complete, .. } = ingredient
  if contents.is_empty() { return name }
  "{name} {bracketed(contents, is_complete)}"
}

pub fn bracketed(contents: [Text], is_complete: Bool) -> Text {
  "({contents.join(", ")}{if is_complete { "" } else { ", and maybe more" }})"
}

// This is none if nobody relies on its tick. `whose` is "your", or a name such as "Bo's".
pub fn reliance(ingredient: MenuIngredient, whose: Str) -> Text? {
  guests = ingredient.relied_on_by
  if guests.is_empty() { return none }
  verb = if guests.size == 1 { "relies" } else { "rely" }
  "{locale.list(guests)} {verb} on {whose} list for {ingredient.name}."
}
