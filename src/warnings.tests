// What guests are told about food that may not suit them, at potlucks that have only a Main.
import test_tabs { css }
import server/scenarios { TestClient }
import ./helpers/accounts { joined }
import ./helpers/dinner { Dinner }
import ./helpers/steps { avoid, bring, invited, occasion }
import ./main { play }
import ./potlucks

with scenarios

// The host avoids these foods, and brings one dish. Returns them and their potluck's id.
fn one_dish(host_name: Str, avoids: List<Text>, list: Str) -> (TestClient, Text) {
  host = joined(host_name)
  id = host.send(Server.potlucks.create(occasion(), ["Main"]))
  avoid(host, avoids)
  _ = bring(host, id, "Main", "Bowl", list)
  (host, id)
}

test "eggnog is dairy as well as eggs" with test_tabs {
  play(() => {
    (bo, id) = one_dish("Bo", ["dairy"], "eggnog, rice, sugar")
    tab = bo.open_tab("/potlucks/{id}/cards")
    expect tab.texts(css(".buffet-card p"))
      == ["eggnog, rice, sugar", "May contain dairy, eggs, and alcohol", "Ask Bo about eggnog."]

    tab.visit("/potlucks/{id}")
    expect tab.texts(css(".coverage a")) == ["Main 1 gap"]
    tab.click("Leave eggnog out of Bowl")
    tab.click("I'll do that")
    expect tab.texts(css(".coverage a")) == ["Main No gaps"]
  })
}

test "a prepared food leaves a gap for a guest who avoids what it often has" with test_tabs {
  play(() => {
    (food, avoided) = each(
      ("peanut butter cups", "dairy"),
      ("fried chicken", "gluten"),
      ("marinara", "garlic"),
      ("nougat", "eggs"),
      ("tapenade", "olives"),
    )
    (bo, id) = one_dish("Bo", [avoided], "rice, {food}")
    expect bo.open_tab("/potlucks/{id}").texts(css(".setting small")) == ["Nothing to eat"]
  })
}

test "a course is to check if its only dish has a prepared or unknown food" with test_tabs {
  play(() => {
    (avoided, food) = each(("peanuts", "marinara"), ("gluten", "udon"))
    (cy, id) = one_dish("Cy", [avoided], "rice, {food}")
    avoid(invited("Ann", cy, id), [])
    tab = cy.open_tab("/potlucks/{id}")
    expect tab.texts(css(".verdict h2, .verdict p")) == [
      "There's a plate for everyone",
      "Every guest has something to eat in every course.",
      "1 guest has a course to check.",
    ]
    expect tab.texts(css(".coverage small")) == ["No gaps", "1 to check"]
    expect tab.texts(css(".setting:first-child small")) == ["A whole meal", "Check Main"]
    expect tab.texts(css(".setting:last-child small")) == ["A whole meal"]

    tab.click(css(".setting", showing: "Cy"))
    expect tab.texts(css(".course .badge")) == ["To check"]
    expect tab.texts(css(".on-plate small")) == ["Ask Cy about {food}, which we couldn't check."]

    tab.visit("/potlucks/{id}/guests")
    expect tab.texts(css("tbody tr > :nth-child(3)")) == ["Bowl", "To check Bowl (to check)"]
  })
}

test "the menu and the card name what couldn't be checked" with test_tabs {
  play(() => {
    (listed, food) = each(("marinara", "marinara"), ("*udon", "udon"))
    (cy, id) = one_dish("Cy", ["peanuts"], "rice, {listed}")
    avoid(invited("Ann", cy, id), [])
    tab = cy.open_tab("/potlucks/{id}/menu")
    expect tab.texts(css(".dish .badge")) == ["Feeds 2 of 2"] and tab.count(css(".prompt")) == 0
    expect tab.texts(css(".dish .doubt")) == ["We couldn't check {food}."]

    tab.visit("/potlucks/{id}/cards")
    expect tab.is_visible("Ask Cy about {food}.")
  })
}

test "one plain dish settles a course, and the other is still to ask about" with test_tabs {
  play(() => {
    (cy, id) = one_dish("Cy", ["peanuts"], "rice, marinara")
    avoid(invited("Ann", cy, id), [])
    _ = bring(cy, id, "Main", "Pilaf", "rice, carrots")
    tab = cy.open_tab("/potlucks/{id}")
    expect not tab.screen().lower_ascii().contains("check")

    tab.click(css(".setting", showing: "Cy"))
    expect tab.count(css(".course .badge")) == 0
    expect tab.texts(css(".on-plate b, .on-plate small"))
      == ["Bowl", "Ask Cy about marinara, which we couldn't check.", "Pilaf"]
  })
}

test "a restriction that isn't understood makes even plain food one to check" with test_tabs {
  play(() => {
    (avoided, list) = each(("low fodmap", "rice, carrots"), ("halal", "bacon, rice"))
    (di, id) = one_dish("Di", ["peanuts", avoided], list)
    tab = di.open_tab("/potlucks/{id}")
    expect tab.texts(css(".setting small")) == ["A whole meal", "Check Main"]

    tab.click(css(".setting"))
    expect tab.is_visible("Ask Di whether it suits “{avoided}”, which we don't understand.")
  })
}

test "cooks are told whose restrictions a dish couldn't be checked against" with test_tabs {
  play(() => {
    (di, id) = one_dish("Di", ["low fodmap"], "rice, carrots")
    warning = "We couldn't check it for Di, since we don't understand all that they avoid."
    tab = di.open_tab("/potlucks/{id}/menu")
    expect tab.is_visible("Feeds 1 of 1") and tab.texts(css(".dish .doubt")) == [warning]

    tab.click("Edit Bowl")
    expect tab.is_visible("It feeds 1 of 1 guest") and tab.is_visible(warning)
  })
}

test "gluten-free flour counts however it's described, unless it's one of two" with test_tabs {
  play(() => {
    (flour, shown) = each(
      ("gluten-free all-purpose flour", "A whole meal; Check Main"),
      ("gluten-free plain flour", "A whole meal; Check Main"),
      ("gluten-free or plain flour", "Nothing to eat"),
    )
    (ed, id) = one_dish("Ed", ["gluten"], "apples, {flour}")
    expect ed.open_tab("/potlucks/{id}").texts(css(".setting small")).join("; ") == shown
  })
}

test "vegetables that are named after butter and oysters have neither" with test_tabs {
  play(() => {
    (list, shown) = each(
      ("butter beans, butter lettuce, oyster mushrooms", "A whole meal"),
      ("butter, beans", "Nothing to eat"),
    )
    (flo, id) = one_dish("Flo", ["dairy", "shellfish"], list)
    expect flo.open_tab("/potlucks/{id}").texts(css(".setting small")) == [shown]
  })
}

test "a plain food leaves a gap for a guest who avoids what it's made of" with test_tabs {
  play(() => {
    (food, avoided) = each(
      ("cheddar", "casein"),
      ("triticale", "wheat"),
      ("ghee", "butter"),
      ("vegetable oil", "soy"),
    )
    (bo, id) = one_dish("Bo", [avoided], "rice, {food}")
    expect bo.open_tab("/potlucks/{id}").texts(css(".setting small")) == ["Nothing to eat"]
  })
}

test "no food that a guest has named is put on their plate" with test_tabs {
  play(() => {
    (avoided, food) = each(
      ("eggs soy milk", "cheddar"),
      ("eggs soy milk", "tofu"),
      ("peanut butter", "peanuts"),
      ("nuts seeds", "sesame seeds"),
    )
    (bo, id) = one_dish("Bo", [avoided], "rice, {food}")
    expect bo.open_tab("/potlucks/{id}").texts(css(".setting small")) == ["Nothing to eat"]
  })
}

test "an emoji, or a word that begins with a digit, is to check like any other" with test_tabs {
  play(() => {
    (avoided, list) = each(
      ("🥜 and dairy", "rice, peanuts"),
      ("peanuts", "rice 🥜"),
      ("fennel", "rice, 5spice chicken"),
    )
    (bo, id) = one_dish("Bo", [avoided], list)
    expect bo.open_tab("/potlucks/{id}").texts(css(".setting small"))
      == ["A whole meal", "Check Main"]
  })
}

test "peanut butter that's free of sugar still has peanuts" with test_tabs {
  play(() => {
    (bo, id) = one_dish("Bo", ["peanuts"], "rice, peanut butter free of sugar")
    expect bo.open_tab("/potlucks/{id}").texts(css(".setting small")) == ["Nothing to eat"]
  })
}

test "a food is found inside a longer word by how it's spelled" with test_tabs {
  play(() => {
    (avoided, food, shown) = each(
      ("vegan", "honeycomb", "Nothing to eat"),
      ("gluten", "barleycorn", "Nothing to eat"),
      ("pork", "hotdogs", "Nothing to eat"),
      ("alcohol", "chicken wings", "A whole meal; Check Main"),
      ("dairy", "olives in brine", "A whole meal; Check Main"),
    )
    (bo, id) = one_dish("Bo", [avoided], "rice, {food}")
    expect bo.open_tab("/potlucks/{id}").texts(css(".setting small")).join("; ") == shown
  })
}

test "a prepared food is to check even if its name sounds plain" with test_tabs {
  play(() => {
    (avoided, food) = each(("vegetarian", "canned chili"), ("gluten", "chicken powder"))
    (bo, id) = one_dish("Bo", [avoided], "rice, {food}")
    expect bo.open_tab("/potlucks/{id}").texts(css(".setting small"))
      == ["A whole meal", "Check Main"]
  })
}

test "a suggestion and both its questions say when the dish would be to check" with test_tabs {
  play(() => {
    dinner = Dinner([("Cy", "peanuts")])
    _ = dinner.cook("Bowl", "rice, marinara, peanuts")
    tab = dinner.bo.open_tab("/potlucks/{dinner.id}")
    expect tab.texts(css(".suggestion p, .suggestion .stack small")) == [
      "Leave peanuts out of your Bowl",
      "Feeds Cy. That makes a whole meal for Cy.",
      "The dish would be to check for Cy.",
    ]
    expect tab.texts(css(".suggestion .count b")) == ["1"]

    tab.click(each("Leave peanuts out of Bowl", "Serve peanuts on the side of Bowl"))
    expect tab.is_visible("Cy will be relying on it. The dish would be to check for Cy.")
  })
}

test "a doubt goes with a food that's left out, but stays if it's on the side" with test_tabs {
  play(() => {
    dinner = Dinner([("Cy", "garlic")])
    _ = dinner.cook("Bowl", "rice, marinara")
    tab = dinner.bo.open_tab("/potlucks/{dinner.id}")
    expect tab.texts(css(".suggestion .stack small"))
      == ["Feeds Cy. That makes a whole meal for Cy."]

    (button, detail) = each(
      ("Leave marinara out of Bowl", "Cy will be relying on it."),
      (
        "Serve marinara on the side of Bowl",
        "Cy will be relying on it. The dish would be to check for Cy.",
      ),
    )
    tab.click(button)
    expect tab.is_visible(detail)
  })
}

test "the guest list marks a dish to check, even when another fills the course" with test_tabs {
  play(() => {
    dinner = Dinner([("Di", "gluten")])
    _ = dinner.cook("Pilaf", "rice, carrots")
    _ = dinner.cook("Noodle bowl", "udon, carrots")
    tab = dinner.ann.open_tab("/potlucks/{dinner.id}/guests")
    expect tab.texts(css("tbody tr > :nth-child(1)")) == ["Ann", "Bo", "Di"]
    expect tab.texts(css("tbody tr > :nth-child(3)"))
      == ["Pilaf, Noodle bowl", "–", "Pilaf, Noodle bowl (to check)"]
  })
}
