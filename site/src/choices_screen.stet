// One guest's plate in full.
import icons { Icon }
import locale
import ../../src/choices { Choice, CourseChoices }
import ../../src/plates { Plate }
import ./plate_drawing { PlateDrawing }
import ./potluck_layout { PotluckLayout }
import ./verdict { PlateVerdict }

view ChoicesScreen(
  id: Text,
  guest_id: Text,
) at "/potlucks/{id}/plates/{guest_id}" in PotluckLayout {
  live guest = await Server.choices.of_guest(id, guest_id)

  <div class="columns top roomy">
    <Portrait potluck_id={id} plate={@guest.plate}/>
    if not @guest.courses.is_empty() {
      <div class="stack wide">
        for position, course in @guest.courses { <CourseCard position={position} course={course}/> }
      </div>
    }
  </div>
}

view Portrait(potluck_id: Str, plate: Plate) {
  <div class="stack portrait">
    <PlateDrawing filled={verdict.filled(plate)}/>
    <h2>
      if plate.is_mine { "Your plate" } else { "{plate.name}'s plate" }
    </h2>
    <PlateVerdict plate={plate}/>
    if plate.avoids is some(avoids) {
      <p>
        if avoids.is_empty() { "Eats everything." } else { "Avoids {locale.list(avoids)}." }
      </p>
    }
    <div class="row">
      <a class="button ghost" href="/potlucks/{potluck_id}">
        <Icon name={icons.arrow_left}/>"All plates"
      </a>
      if plate.is_mine {
        <a class="button" href="/avoid?potluck={potluck_id}">"Change what I avoid"</a>
      }
    </div>
  </div>
}

view CourseCard(position: Int, course: CourseChoices) {
  <div class="card stack tight course course-{position}">
    <div class="row">
      <h3 class="course-name">{course.name}</h3>
      if course.on_plate.is_empty() { <span class="badge warning end">"Nothing to eat yet"</span> }
    </div>
    <ul class="list">
      for choice in course.on_plate { <OnPlate choice={choice}/> }
      for choice in course.ruled_out { <RuledOut choice={choice}/> }
    </ul>
  </div>
}

view OnPlate(choice: Choice) {
  <li class="on-plate">
    <Icon name={icons.circle_check}/>
    <div>
      <b>{choice.name}</b>
      if not choice.to_skip.is_empty() {
        <small class="skip">"Skip the {locale.list(choice.to_skip)} on the side."</small>
      }
      if not choice.unknown.is_empty() {
        <small>
          "Ask {choice.cook_name} about {locale.list(choice.unknown)}, which we couldn't check."
        </small>
      }
    </div>
  </li>
}

view RuledOut(choice: Choice) {
  <li class="ruled-out">
    <Icon name={icons.ban}/>
    <div>
      <span>{choice.name}</span>
      if not choice.mixed_in.is_empty() {
        <small>"Has {locale.list(choice.mixed_in)}."</small>
      } else if not choice.is_finished {
        <small>"Its ingredient list isn't finished."</small>
      } else {
        <small>"Nothing is left without the {locale.list(choice.to_skip)}."</small>
      }
    </div>
  </li>
}
