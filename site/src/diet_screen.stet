// Where someone says what they avoid.
import drafts
import editing { Draft }
import icons { Icon }
import locale
import router
import widgets/toasts
import ../../share/diet_change { DietChange }
import ../../share/same_name { are_same, is_listed }
import ../../share/pantry { commonly_avoided }
import ../../src/diets { Explanation }
import ./food_picker { FoodPicker }
import ./layout { Shell }

// `potluck` is the one to go back to afterward.
view DietScreen(potluck: Text? = none) at "/avoid" in Shell {
  live saved = await Server.diets.mine()

  // A draft of the list itself would clash with another screen's as a whole, and keep only one.
  var draft = Draft<DietChange>.blank()
  live change = @draft.value() else panic("any two lists are a change")
  live names = @change.applied_to(@saved else [])

  // With nothing changed, the draft is blank, so that it doesn't come back as unsaved.
  fn set_names(now: List<Text>) {
    was = @saved else List<Text>()
    @draft.set(if now == was { DietChange { was: [], now: [] } } else { DietChange { was, now } })
  }

  <title>"What I avoid"</title>
  <hgroup>
    <h1>"What I avoid"</h1>
    <p>
      "This list goes with you to every potluck. The people there can see it, and only you can change it."
    </p>
  </hgroup>
  <div class="columns top">
    <form
      class="card"
      edits={edit @draft}
      key={1}
      on.submit={
        _ = await Server.diets.save(form)
        form.reset()
        toasts.show("Your list is saved.", kind: :success)
        if potluck is some(id) { router.push("/potlucks/{id}") } else { router.push("/") }
      }
    >
      <fieldset>
        <legend>"Tick any that you avoid"</legend>
        <div class="choices">
          for name in commonly_avoided {
            <FoodBox name={name} names={@names} on.change={set_names(value)}/>
          }
        </div>
      </fieldset>
      <OtherFoods names={@names} on.change={set_names(value)}/>
      <drafts.Autosave name="what I avoid"/>
      <footer>
        <span class="muted grow">"If you eat everything, save it empty."</span>
        <button class="primary">"Save"</button>
      </footer>
    </form>
    <Explanations names={@names}/>
  </div>
}

// `on.change` gets the whole list.
view FoodBox(name: Str, names: List<Text>, on.change: List<Text>) {
  // A press first takes the focus from "Anything else". That enters what's typed there, which may
  // tick this box just before the click.
  var was_pressed_empty = false

  fn set_ticked(is_ticked: Bool) {
    var chosen = names.filter(other => not are_same(other, name))
    if is_ticked or @was_pressed_empty { chosen.push(name) }
    @was_pressed_empty = false
    on.change(chosen)
  }

  <label
    on.pointerdown={@was_pressed_empty = not is_listed(name, names)}
    on.keydown={@was_pressed_empty = false}
  >
    <input
      type="checkbox"
      value={name}
      checked={is_listed(name, names)}
      on.change={set_ticked(checked)}
    />
    {name}
  </label>
}

// Shows the names that have no box to tick. `on.change` gets the whole list.
view OtherFoods(names: List<Text>, on.change: List<Text>) {
  live ticked = names.filter(name => is_listed(name, commonly_avoided))
  live others = names.filter(name => not is_listed(name, commonly_avoided))

  // A box's name ticks that box, in whatever case it's typed.
  fn set_others(typed: List<Text>) {
    var chosen = copy @ticked
    for name in typed {
      match commonly_avoided.first_where(it => are_same(it, name)) {
        some(boxed) => if not is_listed(boxed, chosen) { chosen.push(boxed) }
        none => chosen.push(name)
      }
    }

    if chosen.sorted() != names.sorted() { on.change(chosen) }
  }

  <FoodPicker
    label="Anything else"
    hint="Such as mushrooms, cilantro or vegan. Name the food itself, since tahini doesn't rule out sesame. Press Enter after each."
    names={@others}
    on.change={set_others(value)}
  />
}

view Explanations(names: List<Text>) {
  var shown = List<Explanation>()

  // A live query would hold up Save while it loads.
  task explain {
    restart on names

    @shown = await Server.diets.explain(names)
  }

  <div class="stack">
    <h2>"What we'll look for"</h2>
    <p class="muted">
      "We check the ingredients that cooks list. We can't see traces or shared pans, so tell the cooks about a serious allergy too."
    </p>
    <ul class="list explanations">
      for i, explanation in @shown key i {
        <ExplanationRow explanation={explanation}/>
      }
    </ul>
  </div>
}

view ExplanationRow(explanation: Explanation) {
  <li>
    <div>
      <b>{explanation.name}</b>
      if not explanation.also_rules_out.is_empty() {
        <details>
          <summary>
            "Also rules out {explanation.also_rules_out.size.with_noun("food", "foods")}"
          </summary>
          <small>{locale.list(explanation.also_rules_out)}</small>
        </details>
      }
      if not explanation.is_known {
        <small class="warning">
          "We don't know all of this. It will only match an ingredient that has the same word, so check the spelling."
        </small>
      }
    </div>
  </li>
}

// For someone who hasn't answered yet.
pub view DietPrompt(...a) {
  <div class="prompt">
    <Icon name={icons.hand_platter}/>
    <p class="grow">
      "The cooks can't plan for you until they know what you avoid, even if that's nothing."
    </p>
    <a class="button" ...>"Say what you avoid"</a>
  </div>
}
