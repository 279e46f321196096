// What only the host can do. For anyone else the query is refused, and they get the error page.
import browser
import icons { Icon }
import widgets/dialog
import widgets/toasts
import ../../src/invitations
import ../../src/potlucks
import ./course_editor { CourseEditor }
import ./details_editor { DetailsEditor }
import ./potluck_layout { PotluckLayout }

view HostingScreen(id: Text) at "/potlucks/{id}/hosting" in PotluckLayout {
  live code = await Server.invitations.code(id)
  live potluck = await Server.potlucks.one(id)

  <InvitationCard potluck_id={id} code={@code}/>
  <div class="columns top">
    <CourseEditor potluck_id={id} saved={@potluck.courses}/>
    <DetailsEditor potluck={@potluck} code={@code}/>
  </div>
}

view InvitationCard(potluck_id: Text, code: Text) {
  var origin = ""
  live link = "{@origin}/join/{code}"

  // The server draws this screen first, and doesn't know the address that the browser used.
  task find_origin { @origin = window.origin }

  <div class="card stack">
    <h2>"Invite your guests"</h2>
    <p class="muted">
      "Anyone with this link can join, and then sees what the other guests avoid."
    </p>
    <div class="row">
      <input class="grow" aria-label="Invitation link" readonly value={@link}/>
      <button class="primary" on.click={await copy_link(@link)}>
        <Icon name={icons.link}/>
        "Copy link"
      </button>
      <button class="ghost" on.click={await replace_link(potluck_id)}>"Replace link"</button>
    </div>
  </div>
}

fn copy_link(link: Text) {
  if await Clipboard.write(link) {
    toasts.show("The link is copied.", kind: :success)
  } else {
    toasts.show("The link couldn't be copied. Select it and copy it by hand.", kind: :warning)
  }
}

fn replace_link(potluck_id: Text) {
  detail = "The old one will stop working. Guests who have already joined stay."
  if await dialog.confirm("Replace the link?", detail: detail, accept: "Replace") {
    await Server.invitations.replace_code(potluck_id)
  }
}
