// Saving what a cook says is in an ingredient.
import calls { Edit, Seen }
import tasks
import server/scenarios { kill, start }
import ./dinner { Dinner }
import ./dishes { ingredients }
import ./entries { Recipe }
import ./main { play }

with scenarios

fn spices(count: Int) -> Text { List.filled_by(count, n => "spice {n}").join("; ") }

test "contents stay through a suggestion's buttons and a restart" {
  play(() => {
    dinner = Dinner([])
    Dinner { id, bo, .. } = dinner
    bowl = dinner.cook("Bowl", "rice, aioli [eggs; garlic]., salsa [eggs], stock [leeks].")
    bo.send(Server.dishes.adjust(id, bowl, "rice", :leave_out))
    bo.send(Server.dishes.adjust(id, bowl, "aioli", :serve_on_side))
    bo.send(Server.dishes.mark_essential(id, bowl, "stock"))
    kill()
    start([])
    expect dinner.saved(bowl)
      == ingredients("*aioli [eggs; garlic]., salsa [eggs], stock! [leeks].")
  })
}

test "contents that are refused leave the dish as it was, and the cook is told why" {
  (list, message) = each(
    (
      "stock [{spices(30)}], pesto [{spices(30)}], miso [salt]",
      "A dish's contents can have up to 60 entries in all.",
    ),
    ("stock [Salt; salt]", "“salt” is listed twice in “stock”."),
    ("stock [].", "List what's in “stock” before you say that's everything."),
  )
  play(() => {
    dinner = Dinner([])
    fullest = "stock [{spices(30)}], pesto [{spices(30)}]."
    soup = dinner.cook("Soup", fullest)
    expect dinner.change(soup, list) fails e and e.message == message
    expect dinner.cook("Stew", list) fails e and e.message == message
    expect dinner.saved(soup) == ingredients(fullest)
  })
}

test "only the cook can change an ingredient's contents, or its tick" {
  play(() => {
    dinner = Dinner([])
    Dinner { id, ann, bo } = dinner
    soup = dinner.cook("Soup", "stock [leeks; celery]")
    saved = bo.send(Server.dishes.recipe(id, soup))
    for list in ["stock [leeks]", "stock [leeks; celery]."] {
      change = Edit.of(saved, Recipe { ..saved, ingredients: ingredients(list) })
      expect ann.send(Server.dishes.update(id, soup, change)) fails e
        and e.message == "Only its cook can change a dish."
    }

    expect dinner.saved(soup) == saved.ingredients
  })
}

test "of an entry and a tick that race from two screens, one is saved and the other refused" {
  lists = ["mayonnaise [eggs; peanut oil]", "mayonnaise [eggs]."]
  play(() => {
    dinner = Dinner([])
    Dinner { id, bo, .. } = dinner
    salad = dinner.cook("Salad", "mayonnaise [eggs]")
    seen = bo.send(Server.dishes.recipe(id, salad))
    simulate(only: [], () => {
      replies = tasks.map_index(2, i => {
        change = Edit.of(seen, Recipe { ..seen, ingredients: ingredients(lists[i]) })
        bo.post_call(Server.dishes.update(id, salad, change))
      })

      expect replies.count(reply => reply.contains("changed_elsewhere")) == 1
      winner = replies.find_where(reply => reply.status() == 200) else panic("neither was saved")
      expect dinner.saved(salad) == ingredients(lists[winner])
    })

    expect bo.send(Server.dishes.remove(id, salad, Seen.of(seen))) fails e
      and e.code == "changed_elsewhere"
  })
}
