// Where a host plans a potluck and names its courses.
import drafts
import editing { Draft }
import router
import widgets/combobox { MultiSelect, Option }
import ../../src/form_types { CourseName, Occasion }
import ../../src/potlucks
import ./layout { Field, Shell }

const usual_courses: List<CourseName> = ["Starter", "Main", "Side", "Dessert"]

data Plan { occasion: Occasion, courses: List<CourseName> }

view NewPotluckScreen() at "/new" in Shell {
  var draft = Draft<Plan>.blank().preset((edit new) => new.courses.set(usual_courses))
  live courses = @draft.courses.map(name => Option { value: name.text(), label: name.text() })

  fn set_courses(chosen: List<Option>) {
    @draft.courses.clear()
    for option in chosen { editing.enter(edit @draft.courses.add(), option.value) }
  }

  <title>"Host a potluck"</title>
  <h1>"Host a potluck"</h1>
  <form
    class="card single"
    edits={edit @draft}
    key={1}
    on.submit={
      id = await create(form)
      form.reset()
      router.push("/potlucks/{id}/hosting")
    }
  >
    <Field
      label="Name"
      value={edit @draft.occasion.title}
      placeholder="Sunday supper"
      required
      autofocus
    />
    <div class="pair">
      <Field label="Date" value={edit @draft.occasion.date} type="date" required/>
      <Field label="Time" value={edit @draft.occasion.starts} type="time"/>
    </div>
    <Field label="Place" value={edit @draft.occasion.place}/>
    <label>"A note for your guests" <textarea value={edit @draft.occasion.note}></textarea></label>
    <div class="stack tight">
      <label for="courses">"Courses"</label>
      <MultiSelect
        id="courses"
        placeholder="Add a course"
        allows_custom={true}
        options={[]}
        chosen={@courses}
        on.change={set_courses(value)}
      />
      <small class="muted">"A whole meal is something to eat in every course."</small>
    </div>
    <drafts.Autosave name="new potluck"/>
    <footer><button class="primary">"Create potluck"</button></footer>
  </form>
}

fn create(plan: Plan) -> Text { await Server.potlucks.create(plan.occasion, plan.courses) }
