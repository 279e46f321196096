// Proves who can see what of a potluck. Nothing calls this code. `potlucks.mine`,
// `offers.matching` and `invitations.open` take no potluck's id, and have claims of their own.
import calls { CallError }
import error
import server/backend { User }
import ./access { Viewer }
import ./choices { GuestChoices }
import ./dishes
import ./form_types { Ingredients, Recipe }
import ./invitations
import ./menu { Menu, Preview }
import ./offers { Start }
import ./plates { Plate }
import ./potlucks { Summary }
import ./spread { Spread }
import ./state { State }
import ./suggestions { Suggestion }

// Every query that takes a potluck's id, with its other arguments. Add a case for each new one.
pub type Query =
  | summary
  | all_plates
  | full_plate(guest_id: Text)
  | whole_menu
  | preview(dish_id: Text?, course_id: Text, ingredients: Ingredients)
  | ranked
  | recipe(dish_id: Text)
  | chosen(dish_id: Text)
  | code

type Reply =
  | summary(Summary)
  | all_plates(List<Plate>)
  | full_plate(GuestChoices)
  | whole_menu(Menu)
  | preview(Preview)
  | ranked(List<Suggestion>)
  | recipe(Recipe)
  | chosen(Start)
  | code(Text)
  | refused(CallError)
  | failed(error.Error)

fn reply_to(db: State, user: User, id: Text, query: Query) -> Reply {
  match query {
    :summary => :summary(potlucks.one(user, db, id))
    :all_plates => :all_plates(plates.all(user, db, id))
    :full_plate(guest_id) => :full_plate(choices.of_guest(user, db, id, guest_id))
    :whole_menu => :whole_menu(menu.whole(user, db, id))
    :preview(dish_id, course_id, ingredients) =>
      :preview(menu.preview(user, db, id, dish_id, course_id, ingredients))
    :ranked => :ranked(suggestions.ranked(user, db, id))
    :recipe(dish_id) => :recipe(dishes.recipe(user, db, id, dish_id))
    :chosen(dish_id) => :chosen(offers.chosen(user, db, id, dish_id))
    :code => :code(invitations.code(user, db, id))
  }
}

// A refusal can give a secret away too, so it's compared like any other reply.
fn ask(db: State, user: User, id: Text, query: Query) -> Reply {
  reply_to(db, user, id, query) catch refusal {
    match refusal {
      CallError(reason) => :refused(reason)
      error.Error(reason) => :failed(reason)
    }
  }
}

// Whoever isn't on the guest list gets one and the same refusal, whatever has been saved.
pub fn outsiders_are_refused(db: State, user: User, id: Text, query: Query) -> ProofOnly<Bool>
    fails nothing {
  proved require not db.seats.has((id, user.id))
  claim result

  reply = ask(db, user, id, query)
  proof_only(identical(reply, Reply.refused(calls.not_found(access.not_a_guest))))
}

// A guest gets the same reply from two stores that only agree on what that guest may see. So it
// says nothing of other potlucks, of what their guests avoid, or of the host's link.
pub fn guests_learn_nothing_more(
  db: State,
  other: State,
  user: User,
  id: Text,
  query: Query,
) -> ProofOnly<Bool> fails nothing {
  proved require db.seats.has((id, user.id)) and have_same_details(db, other, id, user.id)
  proved require have_same_guests(db, other, id) and have_same_dishes(db, other, id)
  claim result

  (reply, other_reply) = (ask(db, user, id, query), ask(other, user, id, query))
  prove identical(access.viewer(db, user, id), access.viewer(other, user, id))
  proof same_rows_read_alike(db, other, access.viewer(db, user, id))
  prove if query is :chosen(_) { identical(reply, other_reply) }
  prove identical(reply, other_reply) by { cases query }
  proof_only(identical(reply, other_reply))
}

spec fn have_same_details(db: State, other: State, id: Text, user_id: Str) -> Bool {
  db.potlucks.row(id) is some(first)
    and other.potlucks.row(id) is some(second)
    and first.host_id == second.host_id
    and identical(first.occasion, second.occasion)
    and identical(first.courses, second.courses)
    and (first.host_id != user_id or first.code() == second.code())
    and db.names.row(first.host_id) == other.names.row(first.host_id)
}

spec fn have_same_guests(db: State, other: State, id: Text) -> Bool {
  every guest_id: Text {
    identical(db.seats.row((id, guest_id)), other.seats.row((id, guest_id)))
      and if db.seats.has((id, guest_id)) {
        db.names.row(guest_id) == other.names.row(guest_id)
          and identical(db.diets.row(guest_id), other.diets.row(guest_id))
      }
  }
}

spec fn have_same_dishes(db: State, other: State, id: Text) -> Bool {
  every dish_id: Text {
    identical(db.dishes.row((id, dish_id)), other.dishes.row((id, dish_id)))
  }
}

proof fn same_rows_read_alike(db: State, other: State, viewer: Viewer) {
  require have_same_guests(db, other, viewer.potluck_id)
    and have_same_dishes(db, other, viewer.potluck_id)
  claim if (viewer.guest_ids(db), viewer.guest_ids(other)) returns (a, b) { identical(a, b) }
  claim if (viewer.dishes(db), viewer.dishes(other)) returns (a, b) { identical(a, b) }
  claim if (Spread(db, viewer), Spread(other, viewer)) returns (a, b) { identical(a, b) }

  if (viewer.seats(db), viewer.seats(other)) returns (first, second) {
    same_members_sorted(first, second, (a, b) => a.0 < b.0)
  }

  if (viewer.dishes(db), viewer.dishes(other)) returns (first, second) {
    same_members_sorted(first, second, (a, b) => a.0 < b.0)
  }
}
