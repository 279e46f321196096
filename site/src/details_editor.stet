// Where a host changes a potluck's name, time and place, or deletes it.
import calls
import editing { Draft }
import router
import widgets/dialog
import widgets/toasts
import ../../src/invitations
import ../../src/potlucks { Summary }
import ./layout { Field }

pub view DetailsEditor(potluck: Summary, code: Text) {
  var draft = Draft.of(potluck.occasion)
  live decision = calls.deciding_on(potluck)

  fn delete() {
    question: Text = "Delete {potluck.occasion.title}?"
    detail = "Its guest list and all its dishes will be gone for good. Your guests won't be told."
    if await dialog.confirm(question, detail: detail, accept: "Delete", is_destructive: true) {
      await Server.potlucks.delete(@decision.seen)
      router.replace("/")
    }
  }

  <form
    class="card"
    edits={edit @draft}
    key={potluck.id}
    on.submit={
      old_code = copy code
      await Server.potlucks.update(potluck.id, form)
      toasts.show("The details are saved.", kind: :success)
      await warn_if_replaced(potluck.id, old_code)
    }
  >
    <h2>"Details"</h2>
    <Field label="Name" value={edit @draft.title} required/>
    <div class="pair">
      <Field label="Date" type="date" value={edit @draft.date} required/>
      <Field label="Time" type="time" value={edit @draft.starts}/>
    </div>
    <Field label="Place" value={edit @draft.place}/>
    <label>"A note for your guests" <textarea value={edit @draft.note}></textarea></label>
    <footer>
      <button type="button" class="ghost danger" on.click={await delete()}>"Delete potluck"</button>
      <button class="end">"Save details"</button>
    </footer>
  </form>
}

// This asks the server, since the device's clock can't be trusted to say whether a date was over.
fn warn_if_replaced(potluck_id: Text, old_code: Text) {
  code = await Server.invitations.code(potluck_id)
  if code != old_code {
    notice = "The old link had ended, so it has been replaced. Send the new one to anyone who has yet to join."
    toasts.show(notice, kind: :warning, duration: 0s)
  }
}
