// A dish's name, and under its row the saved dishes that a new one can start from.
import editing { Draft }
import text_search
import unicode
import widgets/combobox
import ../../src/form_types { Title }
import ../../src/offers { Offer }
import ./layout { Field }

// `children` is drawn beside the name.
pub view NameRow(edit name: Draft<Title>, may_offer: Bool, on.choose: Offer, children: view()) {
  var found = List<Offer>()
  live typed = Text(if may_offer { unicode.trim(@name.text()) } else { "" })

  // What was found may be for earlier text.
  live offered =
    @found.filter(it => not @typed.is_empty() and text_search.contains(it.name, @typed))
  live list = combobox.choices(@offered, on.pick: on.choose(value))

  // The form isn't sent while a live query loads. Nor should a failure here bother a cook who never
  // asked for offers.
  task find_offers {
    restart on @typed

    if @typed.is_empty() {
      @found = []
      return
    }

    @found = await Server.offers.matching(@typed) catch _ { List<Offer>() }
  }

  <div class="pair">
    <Field
      label="Dish"
      value={edit @name}
      required
      aria-autocomplete={if may_offer { "list" }}
      aria-controls={if not @offered.is_empty() { @list.id }}
      aria-activedescendant={@list.active_id}
      on.input={@list.start_over()}
      on.keydown={if not @offered.is_empty() { _ = @list.press(event) }}
      on.blur={@list.close()}
    />
    children()
  </div>
  if not @offered.is_empty() {
    <div class="stack tight">
      <small class="muted" role="status">"Start from a dish that's been brought before"</small>
      <ul class="offers" id={@list.id} role="listbox" aria-label="Dishes to start from">
        for at, offer in @offered {
          // allow(a11y): the name's field has the keys.
          <li
            id={@list.option_id(at)}
            role="option"
            aria-selected={@list.active == at}
            on.click={on.choose(offer)}
          >
            <b>{offer.name}</b>
            <small class="muted">" by {offer.cook_name}, at {offer.potluck_title}"</small>
          </li>
        }
      </ul>
    </div>
  }
}
