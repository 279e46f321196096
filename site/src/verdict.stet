// Whether everyone can eat, in a sentence and course by course.
import locale
import ../../src/meal { Standing }
import ../../src/plates { Plate }
import ../../src/potlucks { Summary }

fn course_names(plate: Plate, standing: Standing) -> List<Text> {
  plate.courses.filter(course => course.standing == standing).map(course => course.name)
}

pub view PlateVerdict(plate: Plate) {
  (gaps, to_check) = (course_names(plate, :gap), course_names(plate, :to_check))

  if plate.avoids is none {
    <small class="muted">"Hasn't answered"</small>
  } else if gaps.is_empty() {
    <small class.success={to_check.is_empty()}>"A whole meal"</small>
  } else if gaps.size == plate.courses.size {
    <small class="danger">"Nothing to eat"</small>
  } else {
    <small class="warning">"No {locale.list(gaps, :disjunction)}"</small>
  }
  if not to_check.is_empty() { <small class="doubt">"Check {locale.list(to_check)}"</small> }
}

pub view PotluckVerdict(potluck: Summary, everyone: List<Plate>) {
  live answered = everyone.filter(plate => plate.avoids is not none)
  live awaited = everyone.filter(plate => plate.avoids is none).map(plate => plate.name)
  live gaps = @answered.flat_map(plate => course_names(plate, :gap))
  live to_check = @answered.flat_map(plate => course_names(plate, :to_check))
  live warned_count = @answered.count(plate => not course_names(plate, :to_check).is_empty())
  live whole_count = @answered.count(plate => course_names(plate, :gap).is_empty())
  live is_everyone_fed = @whole_count == everyone.size

  <div class="card verdict" class.fed={@is_everyone_fed and @warned_count == 0}>
    <div class="stack tight grow" role="status">
      <h2>
        if @answered.is_empty() {
          "Nobody has said what they avoid yet"
        } else if @is_everyone_fed {
          "There's a plate for everyone"
        } else {
          "{@whole_count} of {@answered.size.with_noun("guest", "guests")} can put together a whole meal"
        }
      </h2>
      <p class="muted">
        if @is_everyone_fed { "Every guest has something to eat in every course." }
        if not @gaps.is_empty() { "{@gaps.size.with_noun("gap", "gaps")} to close. " }
        if not @awaited.is_empty() { "Waiting to hear from {locale.list(@awaited)}." }
      </p>
      if @warned_count > 0 {
        <p class="doubt">
          "{@warned_count.with_noun("guest has", "guests have")} a course to check."
        </p>
      }
    </div>
    <div class="coverage">
      for position, course in potluck.courses if not @answered.is_empty() {
        count = @gaps.count(name => name == course.name)
        to_check_count = @to_check.count(name => name == course.name)
        <a class="course-{position}" href="/potlucks/{potluck.id}/menu">
          <b class="course-name">"{course.name} "</b>
          if count == 0 {
            <small class.success={to_check_count == 0}>"No gaps"</small>
          } else {
            <small class="warning">{count.with_noun("gap", "gaps")}</small>
          }
          if to_check_count > 0 { <small class="doubt">" {to_check_count} to check"</small> }
        </a>
      }
    </div>
  </div>
}
