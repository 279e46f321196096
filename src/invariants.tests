// Long runs of changes by three people. That the host and the cooks are guests, and that each dish
// has a course, is only checked at run time, and a mutation that broke it would get a 500.
import calls { Edit, Seen }
import random
import server/scenarios { TestClient }
import ./courses
import ./dishes
import ./form_types { Course, Recipe }
import ./guests
import ./helpers/accounts { joined }
import ./helpers/steps { id_of, ingredients, invited, planned_by, remove_dish }
import ./invitations
import ./main { play }
import ./menu
import ./potlucks

with scenarios

type Person = ann | bo | cy

// A number picks one of the courses or dishes that there have ever been, so it may have gone.
type Act =
  | join
  | leave
  | remove_guest(Person)
  | add_course
  | move_course(u8, u8)
  | remove_course(u8)
  | add_dish(u8)
  | move_dish(dish: u8, course: u8)
  | remove_dish(u8)

fn draw_act(edit rng: random.Rng) -> Act {
  (first, second) = (u8(rng.below(256)), u8(rng.below(256)))
  acts: List<Act> = [
    :join, :join, :leave, :remove_guest(Person.all[rng.below(3)]), :add_course,
    :move_course(first, second), :remove_course(first), :add_dish(first), :move_dish(first, second),
    :remove_dish(first),
  ]
  acts[rng.below(acts.size)]
}

data Party {
  id: Text,
  people: List<TestClient>,
  ids: List<Text>,
  courses: List<Course>,
  dishes: List<(Text, Recipe)>,
}

fn Party.course(self, pick: u8) -> Course { @courses[Int(pick) % @courses.size] }

fn Party.perform(edit self, person: Person, act: Act) {
  (host, actor) = (copy @people[0], copy @people[Int(person)])
  match act {
    :join => _ = actor.send(Server.invitations.accept(host.send(Server.invitations.code(@id))))
    :leave => actor.send(Server.guests.leave(@id))
    :remove_guest(other) => actor.send(Server.guests.remove(@id, @ids[Int(other)]))
    :add_course => {
      actor.send(Server.courses.add(@id, "Extra"))
      @courses.append(host.send(Server.potlucks.one(@id)).courses)
    }
    :move_course(moved, next) =>
      actor.send(Server.courses.move(@id, @course(moved).id, @course(next).id))
    :remove_course(pick) => actor.send(Server.courses.remove(@id, Seen.of(@course(pick))))
    :add_dish(pick) => {
      recipe = Recipe {
        name: "Stew",
        course_id: @course(pick).id,
        ingredients: ingredients("rice"),
      }

      @dishes.push((actor.send(Server.dishes.add(@id, recipe)), recipe))
    }
    :move_dish(pick, course) => {
      at = Int(pick) % @dishes.size
      (dish_id, saved) = copy @dishes[at]
      moving = Edit.of(saved, Recipe { ..saved, course_id: @course(course).id })
      @dishes[at].1 = actor.send(Server.dishes.update(@id, dish_id, moving))
    }
    :remove_dish(pick) => {
      (dish_id, saved) = copy @dishes[Int(pick) % @dishes.size]
      actor.send(Server.dishes.remove(@id, dish_id, Seen.of(saved)))
    }
  }
}

test "whatever anyone tries is done or refused with a reason, and the menu loads" {
  set_time_limit(2m)
  seed = each(0..10)
  play(() => {
    ann = joined("Ann")
    id = planned_by(ann)
    people: List<TestClient> = [ann, invited("Bo", ann, id), invited("Cy", ann, id)]
    var party = Party {
      id,
      ids: people.map(person => id_of(person, id)),
      people,
      courses: ann.send(Server.potlucks.one(id)).courses,
      dishes: [],
    }

    party.perform(:bo, :add_dish(0))
    var rng = random.new(seed)
    for _ in 0..100 {
      (person, act) = (Person.all[rng.below(3)], draw_act(edit rng))
      party.perform(person, act) catch refusal {
        expect refusal.kind is :invalid | :forbidden | :not_found
      }

      _ = ann.send(Server.menu.whole(id))
    }
  })
}
