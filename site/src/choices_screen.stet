// One guest's plate in full.
import icons { Icon }
import locale
import ../../src/choices { Choice, CourseChoices }
import ../../src/plates { Plate }
import ./ingredient_text { list_unchecked }
import ./plate_drawing { PlateDrawing }
import ./potluck_layout { PotluckLayout }
import ./verdict { PlateVerdict }

view ChoicesScreen(
  id: Text,
  guest_id: Text,
) at "/potlucks/{id}/plates/{guest_id}" in PotluckLayout {
  live guest = await Server.choices.of_guest(id, guest_id)

  <div class="columns top roomy">
    <Portrait potluck_id={id} plate={@guest.plate}/>
    if not @guest.courses.is_empty() {
      <div class="stack wide">
        for position, course in @guest.courses {
          <CourseCard position={position} course={course} unclear={@guest.unclear}/>
        }
      </div>
    }
  </div>
}

view Portrait(potluck_id: Str, plate: Plate) {
  <div class="stack portrait">
    <PlateDrawing courses={plate.courses.map(it => it.standing)}/>
    <h2>
      if plate.is_mine { "Your plate" } else { "{plate.name}'s plate" }
    </h2>
    <PlateVerdict plate={plate}/>
    if plate.avoids is some(avoids) {
      <p>
        if avoids.is_empty() { "Eats everything." } else { "Avoids {locale.list(avoids)}." }
      </p>
    }
    <div class="row">
      <a class="button ghost" href="/potlucks/{potluck_id}">
        <Icon name={icons.arrow_left}/>"All plates"
      </a>
      if plate.is_mine {
        <a class="button" href="/avoid?potluck={potluck_id}">"Change what I avoid"</a>
      }
    </div>
  </div>
}

view CourseCard(position: Int, course: CourseChoices, unclear: List<Text>) {
  <div class="card stack tight course course-{position}">
    <div class="row">
      <h3 class="course-name">{course.name}</h3>
      if course.standing is :gap { <span class="badge warning end">"Nothing to eat yet"</span> }
      if course.standing is :to_check { <span class="badge warning end">"To check"</span> }
    </div>
    <ul class="list">
      for choice in course.on_plate { <OnPlate choice={choice} unclear={unclear}/> }
      for choice in course.ruled_out { <RuledOut choice={choice}/> }
    </ul>
  </div>
}

view OnPlate(choice: Choice, unclear: List<Text>) {
  <li class="on-plate" class.to-check={choice.is_to_check}>
    <Icon name={if choice.is_to_check { icons.circle_question_mark } else { icons.circle_check }}/>
    <div>
      <b>{choice.name}</b>
      if not choice.to_skip.is_empty() {
        <small class="skip">"Skip the {locale.list(choice.to_skip)} on the side."</small>
      }
      for list in choice.relied_on {
        <small>
          "This goes by {choice.cook_name}'s list for {list.ingredient}: {list.contents.join(", ")}."
        </small>
      }
      if not choice.unchecked.is_empty() {
        <small class="doubt">
          "Ask {choice.cook_name} about {list_unchecked(choice.unchecked)}, which we couldn't check."
        </small>
      }
      if not unclear.is_empty() {
        quoted = locale.list(unclear.map(name => "“{name}”"))
        <small class="doubt">
          "Ask {choice.cook_name} whether it suits {quoted}, which we don't understand."
        </small>
      }
    </div>
  </li>
}

view RuledOut(choice: Choice) {
  <li class="ruled-out">
    <Icon name={icons.ban}/>
    <div>
      <span>{choice.name}</span>
      if not choice.mixed_in.is_empty() {
        <small>"Has {locale.list(choice.mixed_in)}."</small>
      } else if not choice.is_finished {
        <small>"Its ingredient list isn't finished."</small>
      } else {
        <small>"Nothing is left without the {locale.list(choice.to_skip)}."</small>
      }
    </div>
  </li>
}
