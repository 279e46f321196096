// What people do at any potluck, by calling the server as the page would.
import calls { Edit, Seen }
import time
import server/scenarios { TestClient }
import ../../share/diet_change { DietChange }
import ../diets
import ../dishes
import ../entries { Contents, FoodName, Ingredient }
import ../form_types { Occasion, Recipe, Title }
import ../invitations
import ../plates
import ../potlucks
import ./accounts { joined }

// ## Potlucks and guests

// A scene starts on 2027-03-01, just after 09:00 UTC.
pub fn occasion(title: Title = "Spring supper", date: Str = "2027-03-13") -> Occasion {
  Occasion {
    title,
    date: time.Date.parse(date) else panic("not a date"),
    starts: time.TimeOfDay.of(18, 30, 0),
    place: "12 Orchard Lane",
  }
}

// Returns the id of a new potluck that has three courses.
pub fn planned_by(host: TestClient) -> Text {
  host.send(Server.potlucks.create(occasion(), ["Starter", "Main", "Dessert"]))
}

// Has someone make an account, and accept the host's invitation.
pub fn invited(name: Str, host: TestClient, potluck_id: Str) -> TestClient {
  guest = joined(name)
  _ = guest.send(Server.invitations.accept(host.send(Server.invitations.code(potluck_id))))
  guest
}

pub fn id_of(guest: TestClient, potluck_id: Str) -> Text {
  guest.send(Server.plates.all(potluck_id))[0].guest_id
}

pub fn avoid(guest: TestClient, names: List<Text>) {
  saved = guest.send(Server.diets.mine()) else []
  _ = guest.send(Server.diets.save(DietChange { was: saved, now: names }))
}

// The names of each gap's guest and course.
pub fn gaps(guest: TestClient, potluck_id: Str) -> List<(Text, Text)> {
  guest.send(Server.plates.all(potluck_id)).flat_map(plate => {
    plate.courses.filter(it => it.dishes.is_empty()).map(it => (plate.name, it.name))
  })
}

// ## Dishes

// Reads a list such as "rice, *peanuts", in which a star means "on the side". A "!" at the end of a
// name means "essential". Contents follow as in "aioli [eggs; garlic]", and a "." after them means
// "That's everything".
pub fn ingredients(list: Str) -> List<Ingredient> {
  list.split_text(", ").list().map(text => {
    (name, bracketed) = text.cut_text(" [")
    listed = (bracketed else "").cut(']').0.split_text("; ").list().filter(it => not it.is_empty())
    Ingredient {
      name: food_name(name.replace("*", "").replace("!", "")),
      is_on_side: name.starts_with("*"),
      is_essential: name.ends_with("!"),
      contents: Contents.of(listed.map(food_name)) else panic("too many entries"),
      is_complete: text.ends_with("]."),
    }
  })
}

fn food_name(text: Str) -> FoodName { FoodName.of(text) else panic("not a food's name") }

// Adds a dish to the course that has this name, and returns its id.
pub fn bring(
  cook: TestClient,
  potluck_id: Str,
  course: Str,
  name: Title,
  list: Str,
  is_finished: Bool = true,
) -> Text {
  courses = cook.send(Server.potlucks.one(potluck_id)).courses
  course_id = courses.first_where(it => it.name == course)?.id else "no such course"
  cook.send(Server.dishes.add(potluck_id, Recipe {
    name,
    course_id,
    ingredients: ingredients(list),
    is_finished,
  }))
}

// Saves the dish with these ingredients in place of those that it has.
pub fn change_dish(cook: TestClient, potluck_id: Str, dish_id: Str, list: Str) {
  saved = cook.send(Server.dishes.recipe(potluck_id, dish_id))
  changed = Recipe { ..saved, ingredients: ingredients(list) }
  _ = cook.send(Server.dishes.update(potluck_id, dish_id, Edit.of(saved, changed)))
}

pub fn remove_dish(cook: TestClient, potluck_id: Str, dish_id: Str) {
  saved = cook.send(Server.dishes.recipe(potluck_id, dish_id))
  cook.send(Server.dishes.remove(potluck_id, dish_id, Seen.of(saved)))
}
