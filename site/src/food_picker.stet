// A field for a list of foods, which suggests names from the pantry.
import text_search
import widgets/combobox { MultiSelect, Option }
import ../../share/same_name { is_listed }
import ../../share/pantry

const most_offered = 6

pub view FoodPicker(
  label: Str,
  hint: Str,
  names: List<Text>,
  on.change: List<Text>,
  id: HtmlName = "foods",
  autofocus: Bool = false,
) {
  var typed = ""

  <div class="stack tight">
    <label for={id}>{label}</label>
    <small class="muted">{hint}</small>
    <MultiSelect
      id={id}
      autofocus={autofocus}
      allows_custom={true}
      chosen={as_options(names)}
      options={offered(@typed.trim())}
      on.search={@typed = value}
      on.change={on.change(without_repeats(value.map(option => option.label), names))}
    />
  </div>
}

fn as_options(names: [Text]) -> List<Option> {
  names.map(name => Option { value: name, label: name })
}

// The field leaves out an option whose value is listed already. The first has to stay even then, or
// Enter would take the second, so it gets a value of its own.
fn offered(typed: Str) -> List<Option> {
  var options = as_options(suggestions(typed))
  if not options.is_empty() { options[0].value = "typed: {typed}" }
  options
}

// A name that was listed stays as it was spelled, so that it keeps its contents and its ticks.
fn without_repeats(chosen: [Text], listed: [Text]) -> List<Text> {
  kept = chosen.filter(name => listed.has(name))
  var names = List<Text>()
  for name in chosen {
    if not names.has(name) and (kept.has(name) or not is_listed(name, kept)) { names.push(name) }
  }

  names
}

// Enter picks the first, so that's just what was typed. Otherwise "egg" would become "eggnog".
fn suggestions(typed: Str) -> List<Text> {
  if typed.is_empty() { return [] }
  var found = pantry.names.filter(name => name != typed and text_search.contains(name, typed))
  found.sort_by(name => name.size)
  found.insert(0, typed)
  if found.size > most_offered { found.truncate(most_offered) }
  found
}

expect suggestions("egg") == ["egg", "eggs", "eggnog", "eggplant"]
  and suggestions("kiwi") == ["kiwi"]
