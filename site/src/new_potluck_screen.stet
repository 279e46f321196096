// Where a host plans a potluck and names its courses.
import router
import widgets/combobox { MultiSelect, Option }
import ../../src/potlucks
import ./layout { Field, Shell }

const usual_courses: List<Text> = ["Starter", "Main", "Side", "Dessert"]

view NewPotluckScreen() at "/new" in Shell {
  var courses = usual_courses.map(name => Option { value: name, label: name })

  <title>"Host a potluck"</title>
  <h1>"Host a potluck"</h1>
  <form
    class="card single"
    on.submit={
      // allow(unchecked-edit): the courses that it starts with are only suggestions.
      id = await Server.potlucks.create(form)
      router.push("/potlucks/{id}/hosting")
    }
  >
    <Field label="Name" name="title" placeholder="Sunday supper" required autofocus/>
    <div class="pair">
      <Field label="Date" name="date" type="date" required/>
      <Field label="Time" name="starts" type="time"/>
    </div>
    <Field label="Place" name="place"/>
    <label>"A note for your guests" <textarea name="note"></textarea></label>
    <div class="stack tight">
      <label for="courses">"Courses"</label>
      <MultiSelect
        id="courses"
        name="course_names"
        placeholder="Add a course"
        allows_custom={true}
        options={[]}
        chosen={@courses}
        on.change={@courses = value}
      />
      <small class="muted">"A whole meal is something to eat in every course."</small>
    </div>
    <footer><button class="primary">"Create potluck"</button></footer>
  </form>
}
