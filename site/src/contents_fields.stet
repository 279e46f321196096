// What a cook says is in one ingredient.
import editing { Draft }
import ../../src/entries { Ingredient }
import ./food_picker { FoodPicker }

pub view ContentsFields(edit ingredient: Draft<Ingredient>) {
  live name = Text(@ingredient.name.text())
  live listed = @ingredient.contents.map(entry => Text(entry.text()))

  fn set_entries(chosen: List<Text>) {
    @ingredient.contents.clear()
    for entry in chosen { editing.enter(edit @ingredient.contents.add(), entry) }
  }

  <div class="stack tight contents">
    <div form-part={edit @ingredient.contents}>
      <FoodPicker
        id="contents"
        autofocus
        label="What's in {@name}"
        hint="Press Enter after each, or paste the label's list."
        names={@listed}
        on.change={set_entries(value)}
      />
    </div>
    <label>
      <input type="checkbox" checked={edit @ingredient.is_complete}/>
      "That's everything"
    </label>
  </div>
}
