// What the server saves, and the rules that it follows. Rows are held in memory, and each change is
// synced to a log on disk before the reply is sent.
import server/members
import server/private_rows { Private }
import server/saved_state
import server/store
import ../share/limits { max_courses, max_dish_entries, max_potlucks, max_restrictions }
import ./entries { FoodName }
import ./form_types { Course, Occasion, Recipe, UserName }
import ./potlucks { is_over }

pub data Diet { avoids: List<FoodName> } where avoids.size <= max_restrictions

pub type Potluck {
  pub host_id: Text,
  pub occasion: Occasion,
  pub courses: List<Course>,
  invitation_code: Text,
} where 1 <= courses.size <= max_courses

pub Potluck is store.Row

pub fn Potluck.new(host_id: Str, occasion: Occasion, courses: [Course], code: Str) -> Potluck {
  require 1 <= courses.size <= max_courses

  Potluck { host_id, occasion, courses, invitation_code: code }
}

// No other module can read the code except by this, and main.stet says who may call it.
pub fn Potluck.show_code(self) -> Text { @invitation_code }

pub fn Potluck.set_code(edit self, code: Str) { @invitation_code = code }

pub spec fn Potluck.code(self) -> Text { @invitation_code }

pub data PotluckIndexes { invitation: store.Index<Text>, host: store.Index<Text> }

pub PotluckIndexes is store.Indexes<Text, Potluck> {
  fn add_keys(edit self, _id: Text, potluck: Potluck) {
    @invitation.add_unique(potluck.invitation_code)
    @host.add(potluck.host_id)
  }
}

// One person's place on a guest list.
pub data Seat { joined: Moment }

pub data SeatIndexes { guest: store.Index<Text> }

pub SeatIndexes is store.Indexes<(Text, Text), Seat> {
  fn add_keys(edit self, key: (Text, Text), _seat: Seat) { @guest.add(key.1) }
}

pub data Dish { cook_id: Text, recipe: Recipe }

pub type State {
  // By user id. Show these to others, and not email addresses.
  pub names: store.Table<Text, UserName> = store.Table(),

  // By user id. These can give away someone's health or faith, so they're private.
  pub diets: store.Table<Text, Private<Diet>> = store.Table(),

  pub potlucks: store.Table<Text, Potluck, store.InMemory, PotluckIndexes> = store.Table(),

  // By potluck id and user id.
  pub seats: store.Table<(Text, Text), Seat, store.InMemory, SeatIndexes> = store.Table(),

  // By potluck id and dish id.
  pub dishes: store.Table<(Text, Text), Dish> = store.Table(),
}

pub State is store.Tables

pub const database = saved_state.Database<State>.new()

// Users sign in with an email address that they've shown is theirs. Their session is in a cookie.
pub const store_options: saved_state.Options = saved_state.Options {
  members: members.Options { token_transport: :cookie, names: :confirmed_emails },
}

pub State is saved_state.Stored {
  keeps_members = true
  keeps_jobs = true

  // This runs after every change, whichever mutation, job or sign-up made it. If a rule is broken,
  // nothing is saved. Each `proved require` has the prover show that no mutation can break it.
  fn rules(before: State, after: State, edit tx: saved_state.Tx) {
    State { names, diets, potlucks, seats, dishes } = after

    only_own_name = names.all_changes(before.names, (member_id, _, _) => member_id == tx.user_id)
    kept_only_own_name = tx.keeps_rule("nobody can set someone else's name", only_own_name)
    proved require kept_only_own_name

    only_own_diet = diets.all_changes(before.diets, (guest_id, _, _) => guest_id == tx.user_id)
      and diets.all_new_values(before.diets, diet => diet.owner, id => id == tx.user_id)
    kept_only_own_diet = tx.keeps_rule("only a guest can change what they avoid", only_own_diet)
    proved require kept_only_own_diet

    only_hosts = potlucks.all_old_rows(before.potlucks, potluck => potluck.host_id == tx.user_id)
      and potlucks.all_new_values(before.potlucks, it => it.host_id, id => id == tx.user_id)
    kept_only_hosts = tx.keeps_rule("only its host can change a potluck", only_hosts)
    proved require kept_only_hosts

    // This isn't an invariant, since a host who already has more keeps them.
    within_limit = potlucks.all_new_values(
      before.potlucks,
      potluck => potluck.host_id,
      id => potlucks.count_by(it => it.host, id) <= max_potlucks,
    )
    kept_within_limit = tx.keeps_rule("nobody gains a potluck beyond the limit", within_limit)
    proved require kept_within_limit

    // This one isn't proved, since a proof doesn't know that a new id differs from the last.
    stays_ended = potlucks.all_changes(before.potlucks, (_, old_potluck, new_potluck) => {
      (some(was), some(now)) = (old_potluck, new_potluck) else return true
      now.invitation_code != was.invitation_code
        or is_over(now.occasion.date, tx.now)
        or not is_over(was.occasion.date, tx.now)
    })

    tx.guard_rule("a link that has ended with its date stays ended", stays_ended)

    only_own_seat = seats.all_changes(before.seats, (key, _, new_seat) => {
      key.1 == tx.user_id
        or (new_seat is none and before.potlucks.get(key.0)?.host_id == tx.user_id)
    })

    kept_only_own_seat = tx.keeps_rule(
      "guests join by themselves, and only they or the host can undo that",
      only_own_seat,
    )
    proved require kept_only_own_seat

    only_cooks = dishes.all_changes(before.dishes, (key, old_dish, new_dish) => {
      match (old_dish, new_dish) {
        (some(was), some(now)) => was.cook_id == tx.user_id and now.cook_id == tx.user_id
        (none, some(added)) => added.cook_id == tx.user_id
        (some(removed), none) =>
          removed.cook_id == tx.user_id or not seats.has((key.0, removed.cook_id))
        (none, none) => true
      }
    })

    kept_only_cooks =
      tx.keeps_rule("only its cook can change a dish, which leaves when they do", only_cooks)
    proved require kept_only_cooks
  }

  // How the tables agree with each other. These are tested after every change, and on all the rows
  // when a new release starts.
  fn invariants(before: State, after: State, edit checks: saved_state.Checks) {
    State { potlucks, seats, dishes, .. } = after
    is_whole = potlucks.all_changes(before.potlucks, (id, _, _) => after.is_whole(id))
      and seats.all_changes(before.seats, (key, _, _) => after.is_whole(key.0))
      and dishes.all_changes(before.dishes, (key, _, _) => after.is_whole(key.0))
    checks.guard_rule("a potluck's rows agree with each other", is_whole)

    // A suggestion's buttons find its ingredient by name.
    listed_once = dishes.all_new_values(before.dishes, dish => dish.recipe, lists_each_name_once)
    kept_listed_once = checks.keeps_rule("no list of ingredients has a name twice", listed_once)
    proved require kept_listed_once

    mixed_in = dishes.all_new_values(before.dishes, dish => dish.recipe, mixes_in_essentials)
    kept_mixed_in = checks.keeps_rule("nothing essential is on the side", mixed_in)
    proved require kept_mixed_in

    contents_fit = dishes.all_new_values(before.dishes, dish => dish.recipe, has_valid_contents)
    kept_contents_fit = checks.keeps_rule(
      "contents are within the limit, and none is ticked while empty",
      contents_fit,
    )
    proved require kept_contents_fit
  }
}

pub fn lists_each_name_once(recipe: Recipe) -> Bool {
  claim result == recipe.ingredients.all_distinct(it => it.name)

  Set.of(recipe.ingredients.map(it => it.name)).size == recipe.ingredients.size
}

fn mixes_in_essentials(recipe: Recipe) -> Bool {
  not recipe.ingredients.any(it => it.is_essential and it.is_on_side)
}

fn has_valid_contents(recipe: Recipe) -> Bool {
  recipe.ingredients.sum(it => it.contents.size) <= max_dish_entries
    and not recipe.ingredients.any(it => it.is_complete and it.contents.is_empty())
}

// The host and every cook are guests, each dish is in one of the courses, and nothing is left of a
// potluck that has been deleted.
fn State.is_whole(self, potluck_id: Str) -> Bool {
  dishes = @dishes.all().under(potluck_id).values()
  potluck =
    @potlucks.get(potluck_id) else return dishes.is_empty() and @seats.count_under(potluck_id) == 0

  @seats.has((potluck_id, potluck.host_id))
    and dishes.all(dish => @seats.has((potluck_id, dish.cook_id)))
    and dishes.all(dish => potluck.courses.any(course => course.id == dish.recipe.course_id))
}
