// Proves that nobody learns anything of a potluck by trying to change it. Nothing calls this code.
import calls { CallError, Edit, Seen }
import error
import server/backend { Tx, User }
import ./access
import ./courses
import ./dishes { Adjustment }
import ./form_types { Course, CourseName, Occasion, Recipe }
import ./guests
import ./invitations
import ./potlucks { Summary }
import ./state { State }

// Every mutation that takes a potluck's id, with its other arguments. Add a case for each new one.
pub type Mutation =
  | update_potluck(Edit<Occasion>)
  | delete_potluck(Summary)
  | replace_code
  | add_course(CourseName)
  | rename_course(course_id: Text, change: Edit<CourseName>)
  | move_course(course_id: Text, before_id: Text?)
  | remove_course(Seen<Course>)
  | remove_guest(guest_id: Text)
  | leave
  | add_dish(Recipe)
  | update_dish(dish_id: Text, change: Edit<Recipe>)
  | adjust_dish(dish_id: Text, ingredient: Text, adjustment: Adjustment)
  | mark_essential(dish_id: Text, ingredient: Text)
  | remove_dish(dish_id: Text, seen: Seen<Recipe>)

type Reply =
  | done
  | occasion(Occasion)
  | text(Text)
  | recipe(Recipe)
  | refused(CallError)
  | failed(error.Error)

fn reply_to(edit db: State, edit tx: Tx, user: User, id: Text, mutation: Mutation) -> Reply {
  match mutation {
    :update_potluck(change) => return :occasion(potlucks.update(user, edit db, edit tx, id, change))
    :delete_potluck(seen) => potlucks.delete(user, edit db, Seen.of(Summary { ..seen, id }))
    :replace_code => invitations.replace_code(user, edit db, edit tx, id)
    :add_course(name) => courses.add(user, edit db, edit tx, id, name)
    :rename_course(course_id, change) =>
      return :text(courses.rename(user, edit db, id, course_id, change))
    :move_course(course_id, before_id) => courses.move(user, edit db, id, course_id, before_id)
    :remove_course(seen) => courses.remove(user, edit db, id, seen)
    :remove_guest(guest_id) => guests.remove(user, edit db, edit tx, id, guest_id)
    :leave => guests.leave(user, edit db, id)
    :add_dish(recipe) => return :text(dishes.add(user, edit db, edit tx, id, recipe))
    :update_dish(dish_id, change) =>
      return :recipe(dishes.update(user, edit db, id, dish_id, change))
    :adjust_dish(dish_id, name, how) => dishes.adjust(user, edit db, id, dish_id, name, how)
    :mark_essential(dish_id, name) => dishes.mark_essential(user, edit db, id, dish_id, name)
    :remove_dish(dish_id, seen) => dishes.remove(user, edit db, id, dish_id, seen)
  }

  :done
}

fn attempt(take db: State, take tx: Tx, user: User, id: Text, mutation: Mutation) -> Reply {
  // allow(lost-edit): only the reply matters.
  reply_to(edit db, edit tx, user, id, mutation) catch refusal {
    match refusal {
      CallError(reason) => :refused(reason)
      error.Error(reason) => :failed(reason)
    }
  }
}

// Whoever isn't on the guest list gets one and the same refusal, whatever has been saved.
pub fn outsiders_are_refused(
  db: State,
  tx: Tx,
  user: User,
  id: Text,
  mutation: Mutation,
) -> ProofOnly<Bool> fails nothing {
  proved require not db.seats.has((id, user.id))
  claim result

  reply = attempt(copy db, copy tx, user, id, mutation)
  refusal = Reply.refused(calls.not_found(access.not_a_guest))
  prove identical(reply, refusal) by { cases mutation }
  proof_only(identical(reply, refusal))
}

// Another invitation code would make no difference to the reply, for anyone but the host.
pub fn code_stays_hidden(
  edit db: State,
  tx: Tx,
  user: User,
  id: Text,
  mutation: Mutation,
  other_code: Text,
) -> ProofOnly<Bool> fails nothing {
  claim result

  var potluck = db.potlucks.get(id) else return proof_only(true)
  if potluck.host_id == user.id { return proof_only(true) }
  before = attempt(copy db, copy tx, user, id, mutation)
  potluck.set_code(other_code)
  db.potlucks.put(id, potluck)
  after = attempt(copy db, copy tx, user, id, mutation)

  prove if db.seats.has((id, user.id)) {
    identical(access.viewer(old db, user, id), access.viewer(db, user, id))
  }

  // The search is only quick if it takes one mutation at a time.
  prove if mutation is :update_potluck(_) { identical(before, after) }
  prove if mutation is :delete_potluck(_) { identical(before, after) }
  prove if mutation is :replace_code { identical(before, after) }
  prove if mutation is :add_course(_) { identical(before, after) }
  prove if mutation is :rename_course(_, _) { identical(before, after) }
  prove if mutation is :move_course(_, _) { identical(before, after) }
  prove if mutation is :remove_course(_) { identical(before, after) }
  prove if mutation is :remove_guest(_) { identical(before, after) }
  prove if mutation is :leave { identical(before, after) }
  prove if mutation is :remove_dish(_, _) { identical(before, after) }
  prove if mutation is :update_dish(_, _) { identical(before, after) }
  prove if mutation is :add_dish(_) { (before is :text(_)) == (after is :text(_)) }
  prove if mutation is :add_dish(_) { identical(before, after) } by { cases before is :text(_) }

  prove if mutation is :adjust_dish(_, _, _) { identical(before, after) }
  prove if mutation is :mark_essential(_, _) { identical(before, after) }
  proof_only(identical(before, after))
}
