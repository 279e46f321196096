// The small changes that would close gaps, with buttons on those that are the user's to make.
import calls
import locale
import widgets/dialog
import widgets/toasts
import ../../src/dishes { Adjustment }
import ../../src/suggestions { Suggestion }

const shown_at_first = 3

pub view SuggestionList(potluck_id: Text, ranked: List<Suggestion>) {
  var shows_all = false

  <div class="stack">
    <h2>"Small changes that feed the most"</h2>
    <ol>
      for rank, suggestion in ranked
          if @shows_all or rank < shown_at_first or suggestion.is_mine
          key "{suggestion.dish_id} {suggestion.ingredient}" {
        <SuggestionRow
          suggestion={suggestion}
          on.choose={await make_change(potluck_id, suggestion, value)}
          on.keep={await mark_essential(potluck_id, suggestion)}
        />
      }
    </ol>
    if not @shows_all
        and ranked.find_last_where(it => not it.is_mine) is some(last)
        and last >= shown_at_first {
      <button on.click={@shows_all = true}>"Show all {ranked.size}"</button>
    }
  </div>
}

view SuggestionRow(suggestion: Suggestion, on.choose: Adjustment, on.keep) {
  Suggestion { dish_name, ingredient, fed, made_whole, is_mine, .. } = suggestion
  whose: Text = if is_mine { "your" } else { "{suggestion.cook_name}'s" }

  <li class="card suggestion" class.mine={is_mine}>
    <div class="count">
      <small>"closes "</small>
      <b>"{fed.size}"</b>
      <small>
        if fed.size == 1 { " gap" } else { " gaps" }
      </small>
    </div>
    <div class="stack tight">
      <p>"Leave " <b>{ingredient}</b> " out of {whose} {dish_name}"</p>
      <small class="muted effect">
        "Feeds {locale.list(fed)}."
        if not made_whole.is_empty() { " That makes a whole meal for {locale.list(made_whole)}." }
      </small>
      if warning(suggestion, :leave_out) is some(text) { <small class="doubt">{text}</small> }
      if is_mine {
        <div class="row tight">
          <button
            class="small"
            aria-label="Leave {ingredient} out of {dish_name}"
            on.click={await on.choose(:leave_out)}
          >
            "Leave it out"
          </button>
          <button
            class="small"
            aria-label="Serve {ingredient} on the side of {dish_name}"
            on.click={await on.choose(:serve_on_side)}
          >
            "Serve on the side"
          </button>
          <button
            class="small"
            aria-label="{ingredient} is essential to {dish_name}"
            on.click={await on.keep()}
          >
            "It's essential"
          </button>
        </div>
      }
    </div>
  </li>
}

fn warning(suggestion: Suggestion, adjustment: Adjustment) -> Text? {
  guests = match adjustment {
    :leave_out => suggestion.to_check_if_left_out
    :serve_on_side => suggestion.to_check_if_on_side
  }

  if guests.is_empty() { none } else { "The dish would be to check for {locale.list(guests)}." }
}

fn mark_essential(potluck_id: Text, suggestion: Suggestion) {
  Suggestion { dish_id, dish_name, ingredient, .. } = suggestion
  await Server.dishes.mark_essential(potluck_id, dish_id, ingredient)
  toasts.show("“{ingredient}” is marked as essential. To undo that, edit {dish_name}.")
}

// This asks first, since a stray press would tell someone that a dish is safe.
fn make_change(potluck_id: Text, suggestion: Suggestion, adjustment: Adjustment) {
  Suggestion { dish_id, dish_name, ingredient, fed, .. } = suggestion
  question = match adjustment {
    :leave_out => "Make {dish_name} without {ingredient}?"
    :serve_on_side => "Serve {dish_name} with {ingredient} on the side?"
  }

  var detail: Text = "{locale.list(fed)} will be relying on it."
  if warning(suggestion, adjustment) is some(text) { detail.add(" {text}") }
  if await dialog.confirm(question, detail: detail, accept: "I'll do that") {
    await check_still_holds(potluck_id, suggestion, adjustment)
    await Server.dishes.adjust(potluck_id, dish_id, ingredient, adjustment)
    toasts.show("{dish_name} is changed. Thank you!", kind: :success)
  }
}

// `dishes.adjust` doesn't check this itself, since working out every plate would hold up all the
// server's other saves.
fn check_still_holds(potluck_id: Text, shown: Suggestion, adjustment: Adjustment) {
  latest = await Server.suggestions.ranked(potluck_id)
  still_holds = latest.any(it => {
    it.dish_id == shown.dish_id
      and it.ingredient == shown.ingredient
      and it.fed == shown.fed
      and warning(it, adjustment) == warning(shown, adjustment)
  })

  if not still_holds {
    fail calls.invalid("That suggestion has changed, so your dish is as it was. Have another look.")
  }
}
