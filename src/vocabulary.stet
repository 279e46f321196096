// The words that come up in the names of foods, but aren't foods. Those are in share/pantry.stet.
//
// To add a word, find the row below that has the answers that you want for it, and put it in that
// role's list. A word has one role, and its plural comes with it. If no row fits, add one.
//
// Five words also have a rule of their own. "And" and "or" part a list, "free" and "of" say what a
// food is without, and "cups" straight after a food are sweets.
import unicode
import ../share/words

// Each column is one question that src/reading/ asks.
// - keeps_plain: is a plain food still plain with this word beside it, as in "chopped onions"?
// - only_describes: does "gluten-free" or "vegan" reach past it, as in "vegan organic butter"? Say
//   no of any word that could name a food, join two of them, or deny anything.
// - may_hide_food: is it taken to have a food that it begins or ends with? There's salt in
//   "salted", but no gin in "virgin". This goes for both ingredients and restrictions.
// - is_avoided: in a restriction, is it one of the things that the guest avoids? Unless it's a
//   food, it then rules out any ingredient with that word, and the restriction isn't understood.
pub table Role | keeps_plain: Bool | only_describes: Bool | may_hide_food: Bool | is_avoided: When {
  quality      | true              | true                 | false               | :in_plural
  amount       | true              | true                 | false               | :not_at_all
  number       | true              | true                 | true                | :after_quality
  description  | false             | true                 | true                | :always
  fried        | false             | true                 | false               | :not_at_all
  plain_form   | true              | false                | false               | :by_itself
  recipe_form  | false             | false                | false               | :by_itself
  seeds        | true              | false                | true                | :always
  possessive   | true              | false                | false               | :not_at_all
  phrasing     | false             | false                | false               | :not_at_all
  unlisted     | false             | false                | true                | :always
}

// When a word of a restriction is something to avoid.
pub type When =
  | always
  | by_itself      // "Vegan no oil", but not "peanut oil".
  | in_plural      // "Nuts greens", but not "green beans". It has to be by itself too.
  | after_quality  // "Red 40", but not "40 almonds".
  | not_at_all

fn words_of(role: Role) -> Str {
  match role {
    :quality => """
      raw cooked fresh dried ground chopped sliced grated roasted toasted smoked boiled canned
      frozen whole plain unsalted extra virgin large small red green yellow white black brown dark
      sweet sour hot rolled diced all purpose
      """

    // A number may have one of these straight after it, as in "200g".
    :amount => "a an of bunch pinch cups tbsp tsp tablespoons teaspoons g kg ml oz lb"

    // Unlike a quality, one of these leaves the food to check.
    :description => """
      organic certified homemade natural pure self raising rising baking multi multipurpose strong
      bleached unbleached wholemeal wholegrain multigrain grain fine finely coarse sifted instant
      quick cooking porridge jumbo old fashioned steel cut salted sweetened unsweetened low reduced
      full fat sodium light heavy double single whipping whipped soft softened melted shredded
      crumbled crushed cubed mild sharp mature greek italian thick thin mini baked crispy crunchy
      """

    // Frying makes a recipe of a food, but whoever avoids "fried eggs" is taken to mean eggs.
    :fried => "fried"

    // Olive oil is only olives, but there's more than beans in bean sauce. `pantry.made_from` says
    // which foods each of these makes one name with.
    :plain_form => "oil powder juice zest leaves leaf flakes"
    :recipe_form => "sauce paste extract syrup"

    // Pomegranate seeds are as plain as pomegranate, but a guest may avoid all seeds.
    :seeds => "seeds"

    // An apostrophe ends a word, so this is what's left of "duck's" in "duck's liver".
    :possessive => "s"

    // How people word a restriction. "I'm" leaves an "m" in the same way, and "can't" a "t".
    :phrasing => """
      and or in with no not any anything i m am can t eat avoid please free allergy allergic to
      intolerant intolerance products
      """

    // Numbers are known by their digits. Any other word is unlisted, and so is a food.
    :number | :unlisted => ""
  }
}

const listed = Role.all.flat_map(role => stems_in(words_of(role)).map(stem => (stem, role)))
const roles = Map.of(listed, pair => pair)

pub fn role_of(stem: Str) -> Role {
  roles.get(stem) else if is_number(stem) { :number } else { :unlisted }
}

// "200g" is one, but "5spice" isn't.
fn is_number(stem: Str) -> Bool {
  (digits, unit) = unicode.split_prefix_where(stem, letter => letter.is_digit())
  not digits.is_empty() and (unit.is_empty() or roles.get(unit) == :amount)
}

fn stems_in(list: Str) -> List<Text> {
  words.phrases(list).flat_map(phrase => phrase.map(word => word.stem))
}
