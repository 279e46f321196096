// What a cook says is in an ingredient.
import editing { Draft }
import locale
import ../../src/entries { Ingredient }
import ../../src/form_types { Recipe }
import ./food_picker { FoodPicker }

pub view ContentsFields(edit ingredient: Draft<Ingredient>) {
  live name = Text(@ingredient.name.text())
  live listed = @ingredient.contents.map(entry => Text(entry.text()))

  fn set_entries(chosen: List<Text>) {
    @ingredient.contents.clear()
    for entry in chosen { editing.enter(edit @ingredient.contents.add(), entry) }
  }

  <div class="stack tight contents">
    <FoodPicker
      id="contents"
      autofocus
      label="What's in {@name}"
      hint="Press Enter after each, or paste the label's list."
      names={@listed}
      on.change={set_entries(value)}
    />
    <label>
      <input type="checkbox" checked={edit @ingredient.is_complete}/>
      "That's everything"
    </label>
  </div>
}

// If another screen has changed the same contents, the form asks which to keep, but doesn't show
// the other's. So this names each saved entry that the form doesn't have.
pub view RemovedEntries(saved: Recipe, recipe: Draft<Recipe>) {
  for ingredient in saved.ingredients if not ingredient.contents.is_empty() {
    Ingredient { name, contents, .. } = ingredient
    if recipe.ingredients.first_where(it => it.name.text() == name) is some(drafted) {
      removed = contents.filter(entry => not drafted.contents.any(it => it.text() == entry))
      if not removed.is_empty() {
        <p class="doubt removal">"Saving will remove {locale.list(removed)} from {name}."</p>
      }
    } else {
      <p class="doubt removal">"Saving will remove {name} ({contents.join(", ")})."</p>
    }
  }
}
