// The dishes, course by course.
import icons { Icon }
import locale
import ../../src/menu { MenuCourse, MenuDish }
import ./ingredient_text { list_unchecked, reliance, with_contents }
import ./potluck_layout { PotluckLayout }
import ./unchecked_note { UncheckedNote }

view MenuScreen(id: Text) at "/potlucks/{id}/menu" in PotluckLayout {
  live whole = await Server.menu.whole(id)

  for position, course in @whole.courses {
    <div class="stack course-{position}">
      <div class="row">
        <h2 class="course-name">{course.name}</h2>
        <a
          class="button end"
          href="/potlucks/{id}/menu/{course.id}/new"
          aria-label="Add a dish to {course.name}"
        >
          <Icon name={icons.plus}/>
          "Add a dish"
        </a>
      </div>
      if not course.hungry.is_empty() { <GapNote course={course}/> }
      if course.dishes.is_empty() {
        <p class="muted">"Nobody is bringing anything yet."</p>
      } else {
        <div class="tiles">
          for dish in course.dishes {
            <DishCard potluck_id={id} dish={dish} answered_count={@whole.answered_count}/>
          }
        </div>
      }
    </div>
  }
}

view GapNote(course: MenuCourse) {
  <div class="prompt">
    <Icon name={icons.circle_dashed}/>
    <p class="grow">
      <b>"Nothing here for {locale.list(course.hungry)}. "</b>
      if course.they_avoid.is_empty() {
        "Any dish would fix that."
      } else {
        "A dish without {locale.list(course.they_avoid, :disjunction)} would fix that."
      }
    </p>
  </div>
}

view DishCard(potluck_id: Str, dish: MenuDish, answered_count: Int) {
  unchecked = dish.ingredients.flat_map(it => it.unchecked)
  is_checked = unchecked.is_empty() and dish.unchecked_for.is_empty()
  whose: Text = if dish.is_mine { "your" } else { "{dish.cook_name}'s" }

  <article class="card stack dish" class.unfinished={not dish.is_finished}>
    <div class="title">
      <div>
        <h3>{dish.name}</h3>
        <small class="muted cook">
          if dish.is_mine { "By you" } else { "By {dish.cook_name}" }
        </small>
      </div>
      if not dish.is_finished {
        <span class="badge warning">"Unfinished"</span>
      } else if answered_count > 0 {
        <span class="badge" class.success={is_checked and dish.eater_count == answered_count}>
          "Feeds {dish.eater_count} of {answered_count}"
        </span>
      }
    </div>
    <p>{dish.ingredients.filter(it => not it.is_on_side).map(with_contents).join(", ")}</p>
    for ingredient in dish.ingredients.filter(it => it.is_on_side) key ingredient.name {
      <p class="on-side">
        <b>"On the side: "</b>
        {with_contents(ingredient)}
        if not ingredient.avoided_by.is_empty() { ", for {locale.list(ingredient.avoided_by)}" }
      </p>
    }
    for ingredient in dish.ingredients key ingredient.name {
      if reliance(ingredient, whose) is some(text) { <small class="reliance">{text}</small> }
    }
    if not unchecked.is_empty() {
      <small class="doubt">"We couldn't check {list_unchecked(unchecked)}."</small>
    }
    <UncheckedNote guests={dish.unchecked_for}/>
    <div class="foot">
      if not dish.is_finished {
        <small class="muted">"It counts for nobody until its list is finished."</small>
      } else if not dish.may_contain.is_empty() {
        <small class="muted may-contain">"May contain {locale.list(dish.may_contain)}"</small>
      }
      if dish.is_mine {
        <a
          class="button small end"
          href="/potlucks/{potluck_id}/menu/{dish.id}/edit"
          aria-label="Edit {dish.name}"
        >
          "Edit"
        </a>
      }
    </div>
  </article>
}
