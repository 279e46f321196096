// Where a host names the courses, and puts them in order.
import calls
import editing { Draft }
import icons { Icon }
import extra/sortable { Sortable }
import ../../src/courses
import ../../src/form_types { Course }

pub view CourseEditor(potluck_id: Text, saved: List<Course>) {
  var unsaved_order: List<Course>? = none

  // A row stays where it was dropped until the server has answered.
  action move_course(move: sortable.Move<Text>) {
    queue if running

    var moved = copy saved
    move.apply(edit moved, course => course.id)
    @unsaved_order = moved
    await Server.courses.move(potluck_id, move.id, move.before)
  }

  <div class="card stack">
    <h2>"Courses"</h2>
    <Sortable
      class="courses"
      label="Courses"
      items={if move_course.running { @unsaved_order else saved } else { saved }}
      id={course => course.id}
      name={course => course.name}
      by_handle_only={true}
      on.move={move_course(value)}
    >
      view row(course) { <CourseRow potluck_id={potluck_id} course={course}/> }
    </Sortable>
    <form
      class="row"
      on.submit={
        await Server.courses.add(potluck_id, form)
        form.reset()
      }
    >
      <div><input name="name" aria-label="New course" placeholder="New course" required/></div>
      <button>"Add"</button>
    </form>
  </div>
}

view CourseRow(potluck_id: Text, course: Course) {
  live decision = calls.deciding_on(course)
  var is_renaming = false

  if @is_renaming {
    <RenameForm potluck_id={potluck_id} course={course} on.close={@is_renaming = false}/>
  } else {
    <div class="row tight grow">
      {course.name}
      <button
        class="ghost icon small end"
        aria-label="Rename {course.name}"
        on.click={@is_renaming = true}
      >
        <Icon name={icons.pencil}/>
      </button>
      <button
        class="ghost icon small"
        aria-label="Remove {course.name}"
        on.click={await Server.courses.remove(potluck_id, @decision.seen)}
      >
        <Icon name={icons.x}/>
      </button>
    </div>
  }
}

view RenameForm(potluck_id: Text, course: Course, on.close) {
  var draft = Draft.of(course.name)

  <form
    class="row tight grow"
    edits={edit @draft}
    key={course.id}
    on.submit={
      await Server.courses.rename(potluck_id, course.id, form)
      on.close()
    }
  >
    <div><input aria-label="Course name" value={edit @draft} required autofocus/></div>
    <button>"Rename"</button>
    <button type="button" class="ghost" on.click={on.close()}>"Cancel"</button>
  </form>
}
