// How the menu and the cards word an ingredient.
import ../../src/menu { MenuIngredient }

pub fn with_contents(ingredient: MenuIngredient) -> Text {
  MenuIngredient { name, contents, is_complete, .. } = ingredient
  if contents.is_empty() { return name }
  "{name} ({contents.join(", ")}{if is_complete { "" } else { ", and maybe more" }})"
}
