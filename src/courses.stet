// What a host does to a potluck's courses. Dishes know a course by its id, so they follow it when
// it's renamed or moved.
import calls { Edit, Seen }
import server/backend { Tx, User }
import ../share/limits { max_courses }
import ../share/same_name { first_repeat }
import ./access
import ./form_types { Course, CourseName }
import ./state { State }

export mutation add(user: User, edit db: State, edit tx: Tx, potluck_id: Text, name: CourseName) {
  var courses = access.hosted(db, user, potluck_id).courses
  courses.push(Course { id: tx.new_id(), name })
  save(edit db, user, potluck_id, courses)
}

export mutation rename(
  user: User,
  edit db: State,
  potluck_id: Text,
  course_id: Text,
  change: Edit<CourseName>,
) -> CourseName {
  var courses = access.hosted(db, user, potluck_id).courses
  at = position(courses, course_id)
  courses[at].name = change.over(courses[at].name)
  save(edit db, user, potluck_id, courses)
  courses[at].name
}

// Puts it last if `before_id` is none.
export mutation move(
  user: User,
  edit db: State,
  potluck_id: Text,
  course_id: Text,
  before_id: Text?,
) {
  var courses = access.hosted(db, user, potluck_id).courses
  moved = courses.remove(position(courses, course_id))
  at = if before_id is some(id) { position(courses, id) } else { courses.size }
  courses.insert(at, moved)
  save(edit db, user, potluck_id, courses)
}

export mutation remove(user: User, edit db: State, potluck_id: Text, seen: Seen<Course>) {
  var courses = access.hosted(db, user, potluck_id).courses
  course = courses.remove(position(courses, seen.value.id))
  seen.check_unchanged(course)
  dishes = access.viewer(db, user, potluck_id).dishes(db)
  if dishes.any(((_, dish)) => dish.recipe.course_id == course.id) {
    fail calls.invalid("{course.name} still has dishes. Ask their cooks to move them first.")
  }

  save(edit db, user, potluck_id, courses)
}

fn position(courses: [Course], id: Str) -> Size {
  courses.find_where(course => course.id == id)
    else fail calls.not_found("That course has been removed.")
}

fn save(edit db: State, user: User, potluck_id: Str, courses: [Course]) {
  validate(courses)
  var potluck = access.hosted(db, user, potluck_id)
  potluck.courses = courses
  db.potlucks.put(potluck_id, potluck)
}

pub fn validate(courses: [Course]) {
  if courses.is_empty() { fail calls.invalid("A potluck needs at least one course.") }
  if courses.size > max_courses {
    fail calls.invalid("A potluck can have up to {max_courses} courses.")
  }

  if first_repeat(courses.map(course => Text(course.name))) is not none {
    fail calls.invalid("Two courses can't have the same name.")
  }
}
