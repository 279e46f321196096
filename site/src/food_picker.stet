// A field for a list of foods, which suggests names from the pantry.
import text_search
import widgets/combobox { MultiSelect, Option }
import ../../share/pantry

const most_offered = 6

pub view FoodPicker(
  label: Str,
  hint: Str,
  names: List<Text>,
  on.change: List<Text>,
  id: HtmlName = "foods",
  autofocus: Bool = false,
) {
  var typed = ""

  <div class="stack tight">
    <label for={id}>{label}</label>
    <small class="muted">{hint}</small>
    <MultiSelect
      id={id}
      autofocus={autofocus}
      allows_custom={true}
      chosen={as_options(names)}
      options={as_options(suggestions(@typed.trim()))}
      on.search={@typed = value}
      on.change={on.change(value.map(option => option.value))}
    />
  </div>
}

fn as_options(names: [Text]) -> List<Option> {
  names.map(name => Option { value: name, label: name })
}

// Enter picks the first, so that's just what was typed. Otherwise "egg" would become "eggnog".
fn suggestions(typed: Str) -> List<Text> {
  if typed.is_empty() { return [] }
  var found = pantry.names.filter(name => name != typed and text_search.contains(name, typed))
  found.sort_by(name => name.size)
  found.insert(0, typed)
  if found.size > most_offered { found.truncate(most_offered) }
  found
}

expect suggestions("egg") == ["egg", "eggs", "eggnog", "eggplant"]
  and suggestions("kiwi") == ["kiwi"]
