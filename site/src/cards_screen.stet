// A card to print and stand beside each dish. Anyone at the buffet can read these, so they don't
// say who avoids what.
import icons { Icon }
import locale
import ../../src/menu { MenuDish }
import ./ingredient_text { list_unchecked, with_contents }
import ./potluck_layout { PotluckLayout }

view CardsScreen(id: Text) at "/potlucks/{id}/cards" in PotluckLayout {
  live whole = await Server.menu.whole(id)

  if @whole.courses.all(course => course.dishes.is_empty()) {
    <p class="empty">"Once there are dishes on the menu, you can print a card for each."</p>
  } else {
    <div class="row screen-only">
      <p class="muted grow">
        "Stand a card beside each dish, so that nobody has to ask what's in it."
      </p>
      <button class="primary" on.click={Window.print()}><Icon name={icons.printer}/>"Print"</button>
    </div>
    <div class="tiles">
      for position, course in @whole.courses {
        for dish in course.dishes {
          <BuffetCard dish={dish} course_name={course.name} position={position}/>
        }
      }
    </div>
  }
}

view BuffetCard(dish: MenuDish, course_name: Str, position: Int) {
  on_side = dish.ingredients.filter(it => it.is_on_side).map(with_contents)
  mixed_in = dish.ingredients.filter(it => not it.is_on_side).map(with_contents)
  unchecked = dish.ingredients.flat_map(it => it.unchecked)

  <article class="stack tight buffet-card course-{position}">
    <small class="muted">"{course_name}, by {dish.cook_name}"</small>
    <h2>{dish.name}</h2>
    if not dish.is_finished {
      <p class="warning">"Its ingredient list isn't finished. Please ask {dish.cook_name}."</p>
    } else {
      <p>{mixed_in.join(", ")}</p>
      if not on_side.is_empty() { <p><i>"On the side: {on_side.join(", ")}"</i></p> }
      if not dish.may_contain.is_empty() {
        <p><b>"May contain {locale.list(dish.may_contain)}"</b></p>
      }
      if not unchecked.is_empty() {
        <p>"Ask {dish.cook_name} about {list_unchecked(unchecked)}."</p>
      }
    }
  </article>
}
