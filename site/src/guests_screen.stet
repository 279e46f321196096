// Every guest against every course, in one table.
import fields
import icons { Icon }
import router
import extra/data_table
import widgets/dialog
import ../../src/guests
import ../../src/plates { Plate }
import ../../src/potlucks { Summary }
import ./potluck_layout { PotluckLayout }

// What the table sorts and searches by.
data GuestRow { id: Text, name: Text, avoids: Text }

GuestRow is fields.Fields

fn GuestRow.new(plate: Plate) -> GuestRow {
  avoids: Text = match plate.avoids {
    none => "Hasn't answered"
    some([]) => "Eats everything"
    some(names) => names.join(", ")
  }

  GuestRow { id: plate.guest_id, name: plate.name, avoids }
}

// A course's column goes by that course's id.
fn columns_for(potluck: Summary) -> List<data_table.Column> {
  var columns: List<data_table.Column> = [
    data_table.column("name", "Guest"),
    data_table.column("avoids", "Avoids", cell_class: "wrap"),
  ]

  for course in potluck.courses {
    columns.push(data_table.column(course.id, course.name, cell_class: "wrap", has_data: false))
  }

  if potluck.is_host { columns.push(data_table.actions_column("Actions")) }
  columns
}

view GuestsScreen(id: Text) at "/potlucks/{id}/guests" in PotluckLayout {
  live potluck = await Server.potlucks.one(id)
  live everyone = await Server.plates.all(id)
  live rows = @everyone.map(plate => GuestRow(plate))
  live columns = columns_for(@potluck)
  live table = data_table.table(@rows, row => row.id, @columns, default_sort: "name")

  <div class="card stack guest-list">
    <div class="row">
      <data_table.Search table={@table} label="Search by name or food"/>
      if not @potluck.is_host {
        <button class="ghost danger end" on.click={await leave(id)}>"Leave this potluck"</button>
      }
    </div>
    <data_table.Table table={@table} label="Guests">
      view cell(row, field) {
        match field {
          "name" => <a href="/potlucks/{id}/plates/{row.id}">{row.name}</a>
          "avoids" => "{row.avoids}"
          else => if @everyone.first_where(it => it.guest_id == row.id) is some(plate) {
            if field == "actions" {
              <RemoveButton potluck_id={id} plate={plate}/>
            } else {
              <CourseCell plate={plate} course_id={field}/>
            }
          }
        }
      }
    </data_table.Table>
    if @table.page_count > 1 { <data_table.Footer table={@table}/> }
  </div>
}

view CourseCell(plate: Plate, course_id: Str) {
  match plate.courses.first_where(course => course.id == course_id) {
    none => <span class="muted">"–"</span>
    some(course) if course.standing is :gap => <span class="badge warning">"Nothing"</span>
    some(course) => {
      if course.standing is :to_check { <div class="doubt">"To check "</div> }
      for i, dish in course.dishes key i {
        if i > 0 { ", " }
        {dish.caption}
        if dish.is_to_check { <span class="doubt">" (to check)"</span> }
      }
    }
  }
}

view RemoveButton(potluck_id: Text, plate: Plate) {
  fn remove() {
    detail = "Their dishes go with them. The invitation link will be replaced, so they can't come back by it."
    if await dialog.confirm(
      "Remove {plate.name}?",
      detail: detail,
      accept: "Remove",
      is_destructive: true,
    ) {
      await Server.guests.remove(potluck_id, plate.guest_id)
    }
  }

  if not plate.is_mine {
    <button class="ghost icon small" aria-label="Remove {plate.name}" on.click={await remove()}>
      <Icon name={icons.user_minus}/>
    </button>
  }
}

fn leave(potluck_id: Text) {
  detail = "Your dishes will be taken off the menu."
  if await dialog.confirm(
    "Leave this potluck?",
    detail: detail,
    accept: "Leave",
    is_destructive: true,
  ) {
    await Server.guests.leave(potluck_id)
    router.replace("/")
  }
}
