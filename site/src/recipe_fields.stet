// A dish's fields, which show whom it would feed as the cook fills them in.
import editing { Draft }
import icons { Icon }
import locale
import ../../src/entries { Ingredient }
import ../../src/form_types { Recipe }
import ../../src/menu { Advice, Preview }
import ../../src/offers { Offer }
import ../../src/plates
import ../../src/potlucks { Summary }
import ./contents_fields { ContentsFields }
import ./food_picker { FoodPicker }
import ./ingredient_text { bracketed, list_unchecked, reliance }
import ./name_row { NameRow }
import ./unchecked_note { UncheckedNote }

pub view RecipeFields(
  potluck: Summary,
  dish_id: Text?,
  edit recipe: Draft<Recipe>,
  may_offer: Bool = false,
  on.choose: Offer,
) {
  var preview: Preview? = none
  var opened: Text? = none  // To keep the form short, one ingredient shows its contents' fields.
  live names = @recipe.ingredients.map(ingredient => copy ingredient.name.text())
  live entered = (@recipe.course_id.text(), @recipe.ingredients.value())

  // This changes when another guest's list or dish would change the preview.
  live everyone = Server.plates.all(potluck.id)

  // A live query would hold up Save each time that it loads.
  task follow_draft {
    restart on @entered, @everyone

    (course_id, some(ingredients)) = copy @entered else {
      @preview = none
      return
    }

    @preview = await Server.menu.preview(potluck.id, dish_id, course_id, ingredients)
  }

  // The field gives all its names after each change.
  fn set_names(chosen: List<Text>) {
    added = chosen.filter(name => not @names.has(name))
    removed = @recipe.ingredients.filter(ingredient => not chosen.has(ingredient.name.text()))
    keep_only(chosen)

    // Backspace takes the last name back into the field, which says nothing until a name is entered
    // in its place. So if one name goes just as others come, the first of those is taken to correct
    // it. A name that's removed by its button goes in a change of its own.
    if removed is [corrected] and added is [correction, ..] {
      add_corrected(corrected, correction)
      for name in added[1..] { add(name) }
    } else {
      for name in added { add(name) }
    }
  }

  // Those that stay keep their ticks and their contents.
  fn keep_only(kept: [Text]) {
    @recipe.ingredients.retain(ingredient => kept.has(ingredient.name.text()))
    if @opened is some(name) and not kept.has(name) { @opened = none }
  }

  fn add(name: Str) { editing.enter(edit @recipe.ingredients.add().name, name) }

  // It may be another food now, so it only keeps its entries, which can't make it count for anyone.
  fn add_corrected(was: Draft<Ingredient>, name: Str) {
    edit ingredient = @recipe.ingredients.add()
    editing.enter(edit ingredient.name, name)
    for entry in was.contents { editing.enter(edit ingredient.contents.add(), entry.text()) }
  }

  <div class="columns top roomy">
    <div class="stack">
      <NameRow
        name={edit @recipe.name}
        may_offer={may_offer and @names.is_empty()}
        on.choose={on.choose(value)}
      >
        <label>
          "Course"
          <select value={edit @recipe.course_id}>
            for course in potluck.courses { <option value={course.id}>{course.name}</option> }
          </select>
        </label>
      </NameRow>
      <FoodPicker
        label="Ingredients"
        hint="Press Enter after each, or paste a list."
        names={@names}
        on.change={set_names(value)}
      />
      <label class="finished">
        <input
          type="checkbox"
          aria-label="This list is finished"
          checked={edit @recipe.is_finished}
        />
        <span>
          <b>"This list is finished"</b>
          <small class="muted">
            "It has everything, down to the oil and the stock. Until then, the dish counts for nobody."
          </small>
        </span>
      </label>
    </div>
    <div class="stack tight">
      if @names.is_empty() {
        <p class="empty">"As you list ingredients, you'll see who avoids each one."</p>
      } else if @preview is some(shown) {
        <h3 role="status">
          if @recipe.is_finished.value() == true { "It feeds " } else { "Once finished, it feeds " }
          "{shown.eater_count} of {shown.answered_count.with_noun("guest", "guests")}"
        </h3>
        <UncheckedNote guests={shown.unchecked_for}/>
      }
      <ul class="list advice">
        for i, name in @names key name {
          <IngredientRow
            ingredient={edit @recipe.ingredients[i]}
            advice={@preview?.advice.first_where(it => it.ingredient.name == name)}
            is_open={@opened == name}
            on.toggle={@opened = if @opened == name { none } else { some(name) }}
          />
        }
      </ul>
    </div>
  </div>
}

view IngredientRow(edit ingredient: Draft<Ingredient>, advice: Advice?, is_open: Bool, on.toggle) {
  live name = Text(@ingredient.name.text())
  live contents = @ingredient.contents.map(entry => Text(entry.text()))
  live is_complete = @ingredient.is_complete.value() == true

  <li>
    <button
      type="button"
      class="plain name"
      aria-label="Contents of {@name}"
      aria-expanded={is_open}
      on.click={on.toggle()}
    >
      <Icon name={if is_open { icons.chevron_down } else { icons.chevron_right }}/>
      <span>{@name}</span>
    </button>
    <div class="ticks">
      <label>
        <input
          type="checkbox"
          aria-label="{@name} on the side"
          checked={edit @ingredient.is_on_side}
        />
        "On the side"
      </label>
      <label>
        <input
          type="checkbox"
          aria-label="{@name} is essential"
          checked={edit @ingredient.is_essential}
        />
        "Essential"
      </label>
    </div>
    // This is always drawn, so that a message about the contents is beside their ingredient.
    <div class="notes" form-part={edit @ingredient.contents}>
      if is_open { <ContentsFields ingredient={edit @ingredient}/> }
      if not @contents.is_empty() and not is_open {
        <small class="listed">{bracketed(@contents, @is_complete)}</small>
      }
      if advice is some(shown) {
        <AdviceLines advice={shown} is_essential={@ingredient.is_essential.value() == true}/>
        if not (shown.ingredient.unchecked.is_empty() or @is_complete or is_open) {
          <button
            type="button"
            class="small"
            aria-label="Say what's in {@name}"
            on.click={on.toggle()}
          >
            "Say what's in it"
          </button>
        }
      }
    </div>
  </li>
}

// The advice may be from before the cook ticked "Essential".
view AdviceLines(advice: Advice, is_essential: Bool) {
  if not advice.ingredient.avoided_by.is_empty() {
    <small>"Avoided by {locale.list(advice.ingredient.avoided_by)}"</small>
  }
  if reliance(advice.ingredient, "your") is some(text) { <small class="reliance">{text}</small> }
  if advice.gaps_closed > 0 and not is_essential {
    <small class="closes">
      "Leaving it out closes {advice.gaps_closed.with_noun("gap", "gaps")}"
    </small>
  }
  if not advice.ingredient.unchecked.is_empty() {
    <small class="unchecked">
      if advice.ingredient.contents.is_empty() {
        "We can't tell what's in this. Check its spelling, or list what it's made of."
      } else {
        "We couldn't check {list_unchecked(advice.ingredient.unchecked)}."
      }
    </small>
  }
}
