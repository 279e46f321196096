// Whether everyone can eat, in a sentence and course by course.
import locale
import ../../src/plates { Plate }
import ../../src/potlucks { Summary }

// For each course, whether there's something to eat.
pub fn filled(plate: Plate) -> List<Bool> {
  plate.courses.map(course => not course.dishes.is_empty())
}

fn gap_names(plate: Plate) -> List<Text> {
  plate.courses.filter(course => course.dishes.is_empty()).map(course => course.name)
}

pub view PlateVerdict(plate: Plate) {
  gaps = gap_names(plate)

  if plate.avoids is none {
    <small class="muted">"Hasn't answered"</small>
  } else if gaps.is_empty() {
    <small class="success">"A whole meal"</small>
  } else if gaps.size == plate.courses.size {
    <small class="danger">"Nothing to eat"</small>
  } else {
    <small class="warning">"No {locale.list(gaps, :disjunction)}"</small>
  }
}

pub view PotluckVerdict(potluck: Summary, everyone: List<Plate>) {
  live answered = everyone.filter(plate => plate.avoids is not none)
  live awaited = everyone.filter(plate => plate.avoids is none).map(plate => plate.name)
  live gaps = @answered.flat_map(gap_names)
  live whole_count = @answered.count(plate => gap_names(plate).is_empty())
  live is_everyone_fed = @whole_count == everyone.size

  <div class="card verdict" class.fed={@is_everyone_fed}>
    <div class="stack tight grow" role="status">
      <h2>
        if @answered.is_empty() {
          "Nobody has said what they avoid yet"
        } else if @is_everyone_fed {
          "There's a plate for everyone"
        } else {
          "{@whole_count} of {@answered.size.with_noun("guest", "guests")} can put together a whole meal"
        }
      </h2>
      <p class="muted">
        if @is_everyone_fed { "Every guest has something to eat in every course." }
        if not @gaps.is_empty() { "{@gaps.size.with_noun("gap", "gaps")} to close. " }
        if not @awaited.is_empty() { "Waiting to hear from {locale.list(@awaited)}." }
      </p>
    </div>
    <div class="coverage">
      for position, course in potluck.courses if not @answered.is_empty() {
        count = @gaps.count(name => name == course.name)
        <a class="course-{position}" href="/potlucks/{potluck.id}/menu">
          <b class="course-name">"{course.name} "</b>
          if count == 0 {
            <small class="success">"No gaps"</small>
          } else {
            <small class="warning">{count.with_noun("gap", "gaps")}</small>
          }
        </a>
      }
    </div>
  </div>
}
