// Where a cook adds a dish, and where they change or remove it.
import calls
import drafts
import editing { Draft }
import router
import widgets/dialog
import ../../src/dishes
import ../../src/form_types { Recipe }
import ../../src/offers { Offer }
import ../../src/potlucks
import ./contents_fields { RemovedEntries }
import ./potluck_layout { PotluckLayout }
import ./recipe_fields { RecipeFields }

view NewDishScreen(id: Text, course: Text) at "/potlucks/{id}/menu/{course}/new" in PotluckLayout {
  live potluck = await Server.potlucks.one(id)
  var draft = Draft<Recipe>.blank().preset((edit new) => new.course_id.set(course))

  action start_from(offer: Offer) {
    skip if running

    start = await Server.offers.chosen(offer.potluck_id, offer.dish_id)

    // On a slow connection, the cook may have entered an ingredient by now.
    entered = @draft.ingredients.filter(
      it => not start.ingredients.any(copied => copied.name == it.name.text())
    )
    @draft.name.set(start.name)
    @draft.ingredients.set(start.ingredients)
    @draft.ingredients.append(entered)
    @draft.is_finished.set(false)
  }

  <form
    class="card"
    edits={edit @draft}
    key={course}
    on.submit={
      _ = await Server.dishes.add(id, form)
      form.reset()
      show_menu(id)
    }
  >
    <h2>"What are you bringing?"</h2>
    <RecipeFields
      potluck={@potluck}
      dish_id={none}
      recipe={edit @draft}
      may_offer={not start_from.running}
      on.choose={start_from(value)}
    />
    <drafts.Autosave name="new dish"/>
    <footer>
      <button
        type="button"
        on.click={
          start_from.stop()
          form.reset()
          show_menu(id)
        }
      >
        "Cancel"
      </button>
      <button class="primary" disabled={start_from.running}>"Add to the menu"</button>
    </footer>
  </form>
}

view EditDishScreen(
  id: Text,
  dish_id: Text,
) at "/potlucks/{id}/menu/{dish_id}/edit" in PotluckLayout {
  live potluck = await Server.potlucks.one(id)
  live saved = await Server.dishes.recipe(id, dish_id)
  live decision = calls.deciding_on(@saved)
  var draft = Draft.of(@saved)

  fn remove() {
    if await dialog.confirm(
      "Take {@saved.name} off the menu?",
      accept: "Remove",
      is_destructive: true,
    ) {
      await Server.dishes.remove(id, dish_id, @decision.seen)
      show_menu(id)
    }
  }

  <form
    class="card"
    edits={edit @draft}
    key={dish_id}
    on.submit={
      await Server.dishes.update(id, dish_id, form)
      show_menu(id)
    }
  >
    <h2>"Change your dish"</h2>
    <RecipeFields potluck={@potluck} dish_id={dish_id} recipe={edit @draft}/>
    <RemovedEntries saved={@saved} recipe={@draft}/>
    <drafts.Autosave name="dish"/>
    <footer>
      <button type="button" class="ghost danger" on.click={await remove()}>"Remove dish"</button>
      <button
        type="button"
        class="end"
        on.click={
          form.reset()
          show_menu(id)
        }
      >
        "Cancel"
      </button>
      <button class="primary">"Save"</button>
    </footer>
  </form>
}

fn show_menu(potluck_id: Str) { router.push("/potlucks/{potluck_id}/menu") }
