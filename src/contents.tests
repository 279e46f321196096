// What a cook says is in an ingredient: how it's saved, and what it does to plates.
import calls { Edit, Seen }
import tasks
import test_tabs { css }
import server/scenarios { kill, start }
import ./dishes
import ./form_types { Recipe }
import ./helpers/accounts { joined }
import ./helpers/dinner { Dinner, mayonnaise, potato_salad }
import ./helpers/steps { id_of, ingredients }
import ./invitations
import ./main { play }

with scenarios

// ## Saving

fn spices(count: Int) -> Text { List.filled_by(count, n => "spice {n}").join("; ") }

test "contents stay through a suggestion's buttons and a restart" {
  play(() => {
    dinner = Dinner([])
    Dinner { id, bo, .. } = dinner
    bowl = dinner.cook("Bowl", "rice, aioli [eggs; garlic]., salsa [eggs], stock [leeks].")
    bo.send(Server.dishes.adjust(id, bowl, "rice", :leave_out))
    bo.send(Server.dishes.adjust(id, bowl, "aioli", :serve_on_side))
    bo.send(Server.dishes.mark_essential(id, bowl, "stock"))
    kill()
    start([])
    expect dinner.saved(bowl)
      == ingredients("*aioli [eggs; garlic]., salsa [eggs], stock! [leeks].")
  })
}

test "contents that are refused leave the dish as it was, and the cook is told why" {
  (list, message) = each(
    (
      "stock [{spices(30)}], pesto [{spices(30)}], miso [salt]",
      "A dish's contents can have up to 60 entries in all.",
    ),
    ("stock [Salt; salt]", "“salt” is listed twice in “stock”."),
    ("stock [].", "List what's in “stock” before you say that's everything."),
  )
  play(() => {
    dinner = Dinner([])
    fullest = "stock [{spices(30)}], pesto [{spices(30)}]."
    soup = dinner.cook("Soup", fullest)
    expect dinner.change(soup, list) fails e and e.message == message
    expect dinner.cook("Stew", list) fails e and e.message == message
    expect dinner.saved(soup) == ingredients(fullest)
  })
}

test "only the cook can change an ingredient's contents, or its tick" {
  play(() => {
    dinner = Dinner([])
    Dinner { id, ann, bo } = dinner
    soup = dinner.cook("Soup", "stock [leeks; celery]")
    saved = bo.send(Server.dishes.recipe(id, soup))
    for list in ["stock [leeks]", "stock [leeks; celery]."] {
      change = Edit.of(saved, Recipe { ..saved, ingredients: ingredients(list) })
      expect ann.send(Server.dishes.update(id, soup, change)) fails e
        and e.message == "Only its cook can change a dish."
    }

    expect dinner.saved(soup) == saved.ingredients
  })
}

test "of an entry and a tick that race from two screens, one is saved and the other refused" {
  lists = ["mayonnaise [eggs; peanut oil]", "mayonnaise [eggs]."]
  play(() => {
    dinner = Dinner([])
    Dinner { id, bo, .. } = dinner
    salad = dinner.cook("Salad", "mayonnaise [eggs]")
    seen = bo.send(Server.dishes.recipe(id, salad))
    simulate(only: [], () => {
      replies = tasks.map_index(2, i => {
        change = Edit.of(seen, Recipe { ..seen, ingredients: ingredients(lists[i]) })
        bo.post_call(Server.dishes.update(id, salad, change))
      })

      expect replies.count(reply => reply.contains("changed_elsewhere")) == 1
      winner = replies.find_where(reply => reply.status() == 200) else panic("neither was saved")
      expect dinner.saved(salad) == ingredients(lists[winner])
    })

    expect bo.send(Server.dishes.remove(id, salad, Seen.of(seen))) fails e
      and e.code == "changed_elsewhere"
  })
}

// ## Plates

test "contents only take the place of the guess while they're ticked" {
  play(() => {
    (dinner, salad) = potato_salad("mayonnaise")
    at_first = "Ann filled, Cy to_check, Di gap, Ed gap, Flo gap"
    expect dinner.standings() == at_first
    dinner.change(salad, "potatoes, {mayonnaise}")
    expect dinner.standings() == at_first
    dinner.change(salad, "potatoes, {mayonnaise}.")
    expect dinner.standings() == "Ann filled, Cy filled, Di filled, Ed gap, Flo gap"
    dinner.change(salad, "potatoes, {mayonnaise}")
    expect dinner.standings() == at_first
  })
}

test "a ticked name keeps what it says outright, and no more" {
  (listed, avoided, standing) = each(
    ("peanut butter [sugar; salt].", "peanuts", "gap"),
    ("beer [water; barley].", "alcohol", "gap"),
    ("flour [rice].", "gluten", "gap"),
    ("cheesecake [sugar].", "dairy", "gap"),
    ("vegan mayonnaise [canola oil; eggs].", "eggs", "gap"),
    ("soy sauce [water; soybeans; salt].", "gluten", "filled"),
    ("chicken thighs [chicken].", "peanuts", "filled"),
    ("ham [turkey; salt].", "pork", "filled"),
    ("ham [turkey; salt].", "halal", "to_check"),
    ("dressing [mayonnaise; salt].", "soy", "gap"),
    ("dressing [peanuts; butter].", "dairy", "gap"),
    ("butter [cream; annatto]", "peanuts", "to_check"),
    ("butter [cream; salt]", "peanuts", "filled"),
  )
  play(() => {
    dinner = Dinner([("Cy", avoided)])
    _ = dinner.cook("Bowl", "rice, {listed}")
    expect dinner.standings() == "Ann filled, Cy {standing}"
  })
}

test "a suggestion has a warning until its dish's contents are ticked" with test_tabs {
  play(() => {
    dinner = Dinner([("Cy", "peanuts")])
    bowl = dinner.cook("Bowl", "rice, peanuts, marinara [tomatoes; basil].")
    tab = dinner.bo.open_tab("/potlucks/{dinner.id}")
    effect: Text = "Feeds Cy. That makes a whole meal for Cy."
    expect tab.texts(css(".suggestion .stack small")) == [effect]

    dinner.change(bowl, "rice, peanuts, marinara [tomatoes; basil]")
    tab.reload()
    expect tab.texts(css(".suggestion .stack small"))
      == [effect, "The dish would be to check for Cy."]
  })
}

// ## Where they show

test "a card gives ticked contents, and warns of just what's in them" with test_tabs {
  play(() => {
    (Dinner { id, bo, .. }, _) = potato_salad("{mayonnaise}.")
    listed: Text = "potatoes, mayonnaise (canola oil, eggs, vinegar, salt)"
    tab = bo.open_tab("/potlucks/{id}/cards")
    expect tab.texts(css(".buffet-card p")) == [listed, "May contain eggs"]

    tab.visit("/potlucks/{id}/menu")
    expect tab.texts(css(".dish p, .may-contain, .doubt")) == [listed, "May contain eggs"]
  })
}

test "a warning names an entry that couldn't be checked, and its ingredient" with test_tabs {
  play(() => {
    (dinner, salad) = potato_salad("mayonnaise [canola oil; eggs; xanthan gum].")
    expect dinner.standings() == "Ann filled, Cy to_check, Di to_check, Ed gap, Flo gap"
    for name in ["Cy", "Di"] {
      expect dinner.open_plate(name).texts(css(".on-plate .doubt"))
        == ["Ask Bo about xanthan gum in mayonnaise, which we couldn't check."]
    }

    tab = dinner.bo.open_tab("/potlucks/{dinner.id}/menu")
    expect tab.texts(css(".dish .doubt")) == ["We couldn't check xanthan gum in mayonnaise."]
    tab.visit("/potlucks/{dinner.id}/cards")
    expect tab.is_visible("Ask Bo about xanthan gum in mayonnaise.")

    dinner.change(salad, "potatoes, mayonnaise [canola oil; eggs; xanthan gum]")
    tab.reload()
    expect tab.is_visible("Ask Bo about mayonnaise; xanthan gum in mayonnaise.")
    tab.visit("/potlucks/{dinner.id}/menu/{salad}/edit")
    expect tab.is_visible("We couldn't check mayonnaise; xanthan gum in mayonnaise.")
  })
}

test "a warning parts its names with semicolons just if one is an entry" with test_tabs {
  (list, named) = each(
    (
      "rice, mayonnaise [eggs; xanthan gum]., stock, marinara",
      "xanthan gum in mayonnaise; stock; marinara",
    ),
    ("rice, stock, marinara", "stock and marinara"),
    ("stock, rice [sumac]", "stock; sumac in rice"),

    // These have contents, or a name that sounds like an entry, but no entry is named.
    ("mayonnaise [eggs]., stock [leeks], marinara", "stock and marinara"),
    ("durian in syrup, stock, marinara", "durian in syrup, stock, and marinara"),
  )
  play(() => {
    dinner = Dinner([("Cy", "peanuts")])
    _ = dinner.cook("Bowl", list)
    expect dinner.open_plate("Cy").texts(css(".on-plate .doubt"))
      == ["Ask Bo about {named}, which we couldn't check."]
    tab = dinner.bo.open_tab("/potlucks/{dinner.id}/menu")
    expect tab.texts(css(".dish .doubt")) == ["We couldn't check {named}."]
    tab.visit("/potlucks/{dinner.id}/cards")
    expect tab.is_visible("Ask Bo about {named}.")
  })
}

test "an ingredient goes on the side as one thing, with its contents" with test_tabs {
  play(() => {
    dinner = Dinner([("Cy", "peanuts"), ("Di", "vegetarian")])
    bowl = dinner.cook("Bowl", "rice, marinara [tomatoes; anchovies]")
    expect dinner.standings() == "Ann filled, Cy to_check, Di gap"
    tab = dinner.bo.open_tab("/potlucks/{dinner.id}/cards")
    marinara = "marinara (tomatoes, anchovies, and maybe more)"
    expect tab.texts(css(".buffet-card p"))
      == ["rice, {marinara}", "May contain fish", "Ask Bo about marinara."]

    tab.visit("/potlucks/{dinner.id}")
    expect tab.texts(css(".suggestion p, .suggestion .effect"))
      == ["Leave marinara out of your Bowl", "Feeds Di. That makes a whole meal for Di."]
    tab.click("Serve marinara on the side of Bowl")
    tab.click("I'll do that")
    expect dinner.standings() == "Ann filled, Cy to_check, Di to_check"
    expect dinner.open_plate("Di").is_visible("Skip the marinara on the side.")
    tab.visit("/potlucks/{dinner.id}/menu")
    expect tab.texts(css(".dish .on-side")) == ["On the side: {marinara}, for Di"]
    tab.visit("/potlucks/{dinner.id}/cards")
    expect tab.is_visible("On the side: {marinara}")

    dinner.change(bowl, "rice, *marinara [tomatoes; anchovies].")
    expect dinner.standings() == "Ann filled, Cy filled, Di filled"
    expect dinner.open_plate("Di").texts(css(".on-plate small"))
      == ["Skip the marinara on the side."]
    expect dinner.open_plate("Cy").count(css(".on-plate small")) == 0
  })
}

test "someone who isn't a guest is sent no contents" with test_tabs {
  play(() => {
    (Dinner { id, ann, bo }, salad) = potato_salad("{mayonnaise}.")
    code = ann.send(Server.invitations.code(id))
    stranger = joined("Mal")
    for screen in ["", "/menu", "/cards", "/menu/{salad}/edit", "/plates/{id_of(bo, id)}"] {
      expect not stranger.open_tab("/potlucks/{id}{screen}").received_text().contains("canola")
    }

    invitation = stranger.open_tab("/join/{code}").received_text()
    expect invitation.contains("Ann") and not invitation.contains("canola")
    expect ann.open_tab("/potlucks/{id}/menu").received_text().contains("canola")
  })
}
