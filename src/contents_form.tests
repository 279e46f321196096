// Entering an ingredient's contents in the dish's form.
import test_tabs { BrowserTab, css }
import server/scenarios { wait }
import ./helpers/dinner { Dinner, mayonnaise, potato_salad }
import ./helpers/steps { bring, ingredients }
import ./main { play }

with scenarios

test "a cook is invited to give contents, and sees who relies on them before saving"
    with test_tabs {
  play(() => {
    (dinner, salad) = potato_salad("mayonnaise")
    tab = dinner.bo.open_tab("/potlucks/{dinner.id}/menu/{salad}/edit")
    expect not tab.is_visible("Say what's in potatoes") and not tab.is_visible("That's everything")
    tab.click("Say what's in mayonnaise")
    expect tab.is_focused("What's in mayonnaise")
    tab.paste("What's in mayonnaise", "canola oil, eggs, vinegar")
    tab.type("What's in mayonnaise", "salt")
    tab.press("enter")
    expect tab.is_visible("It feeds 2 of 5 guests")
      and tab.texts(css(".advice small:not(.muted)")) == [
        "Avoided by Di, Ed, and Flo",
        "Leaving it out closes 3 gaps",
        "We couldn't check mayonnaise.",
      ]

    tab.click("That's everything")
    expect tab.is_visible("It feeds 3 of 5 guests")
      and tab.texts(css(".advice small:not(.muted)")) == [
        "Avoided by Ed and Flo",
        "Di relies on your list for mayonnaise.",
        "Leaving it out closes 2 gaps",
      ]

    // A plain ingredient can have contents too, and only one ingredient's are open at a time.
    tab.click("Contents of potatoes")
    expect tab.texts(css(".listed")) == ["(canola oil, eggs, vinegar, salt)"]
    expect not tab.is_checked("That's everything")
    tab.paste("What's in potatoes", "salt, dill")
    tab.click("Save")
    expect dinner.saved(salad) == ingredients("potatoes [salt; dill], {mayonnaise}.")
  })
}

test "unsaved contents and their tick survive a reload" with test_tabs {
  is_new = each(true, false)
  play(() => {
    dinner = Dinner([])
    _ = dinner.cook("Salad", "potatoes, aioli [garlic]")
    tab = dinner.bo.open_tab("/potlucks/{dinner.id}/menu")
    tab.click(if is_new { "Add a dish to Main" } else { "Edit Salad" })
    if is_new {
      tab.type("Dish", "Slaw")
      tab.paste("Ingredients", "cabbage, aioli")
    }

    tab.click("Contents of aioli")
    tab.paste("What's in aioli", "eggs, olive oil")
    tab.click("That's everything")
    wait(2s)
    tab.reload()
    tab.click(if is_new { "Add to the menu" } else { "Save" })
    expect tab.is_visible(
      if is_new {
        "cabbage, aioli (eggs, olive oil)"
      } else {
        "potatoes, aioli (garlic, eggs, olive oil)"
      }
    )
  })
}

test "contents belong to one ingredient in one dish, and go with it" with test_tabs {
  play(() => {
    (dinner, salad) = potato_salad("{mayonnaise}.")
    Dinner { id, ann, bo } = dinner
    _ = bring(ann, id, "Main", "Slaw", "cabbage, mayonnaise")
    expect ann.open_tab("/potlucks/{id}/guests").texts(css("tbody tr > :nth-child(3)"))[2..4]
      == ["Potato salad, Slaw (to check)", "Potato salad"]

    tab = bo.open_tab("/potlucks/{id}/menu/{salad}/edit")
    tab.click("Contents of mayonnaise")
    tab.click("Remove: mayonnaise")
    if each(true, false) {
      tab.click("Save")
      tab.click("Edit Potato salad")
    }

    tab.paste("Ingredients", "mayonnaise, mayonnaise")
    expect not tab.is_visible("That's everything")
    tab.click("Save")
    expect dinner.saved(salad) == ingredients("potatoes, mayonnaise")
    expect dinner.standings() == "Ann filled, Cy to_check, Di gap, Ed gap, Flo gap"
  })
}

test "removing an ingredient leaves the others their own contents" with test_tabs {
  play(() => {
    dinner = Dinner([])
    bowl = dinner.cook("Bowl", "salsa [onions]., aioli [eggs], stock [leeks].")
    tab = dinner.bo.open_tab("/potlucks/{dinner.id}/menu/{bowl}/edit")
    tab.click("Contents of aioli")
    tab.click("Remove: salsa")
    expect not tab.is_focused("What's in aioli")
    tab.paste("What's in aioli", "garlic, lemon")
    tab.click("Remove: eggs")
    tab.click("Save")
    expect dinner.saved(bowl) == ingredients("aioli [garlic; lemon], stock [leeks].")
  })
}

test "correcting an ingredient's name keeps its entries, but not its tick" with test_tabs {
  play(() => {
    dinner = Dinner([])
    bowl = dinner.cook("Bowl", "rice, dresing [peanut oil; lime].")
    tab = dinner.bo.open_tab("/potlucks/{dinner.id}/menu/{bowl}/edit")
    tab.press_in("Ingredients", "backspace")
    expect tab.value("Ingredients") == "dresing"
    tab.type("Ingredients", "dressing")
    tab.press("enter")
    tab.click("Save")
    expect dinner.saved(bowl) == ingredients("rice, dressing [peanut oil; lime]")
  })
}

test "a name only takes over the entries of one that Backspace took back" with test_tabs {
  (is_taken_back, expected) =
    each((true, "rice, carrots [lime], dill"), (false, "rice, carrots, dill"))
  play(() => {
    dinner = Dinner([])
    bowl = dinner.cook("Bowl", "rice, *dressing [lime].")
    tab = dinner.bo.open_tab("/potlucks/{dinner.id}/menu/{bowl}/edit")
    if is_taken_back {
      tab.press_in("Ingredients", "backspace")
    } else {
      tab.click("Remove: dressing")
    }

    tab.type("Ingredients", "carrots")
    tab.paste("Ingredients", ", dill,")
    tab.click("Save")
    expect dinner.saved(bowl) == ingredients(expected)
  })
}

test "contents that don't fit stop the form, and aren't dropped" with test_tabs {
  (pasted, message) = each(
    (List.filled_by(31, n => "spice {n}").join(", "), "can have up to 30 entries"),
    ("salt, {"x".repeat(61)}", "up to 60 characters"),
    ("Salt, salt", "“salt” is listed twice in “stock”."),
    ("", "List what's in “stock” before you say that's everything."),
  )
  is_closed = each(false, true)
  play(() => {
    dinner = Dinner([])
    soup = dinner.cook("Soup", "stock")
    tab = dinner.bo.open_tab("/potlucks/{dinner.id}/menu/{soup}/edit")
    tab.click("Contents of stock")
    tab.paste("What's in stock", pasted)
    tab.click("That's everything")
    if is_closed { tab.click("Contents of stock") }
    tab.click("Save")
    expect tab.has_text(css("form"), message)
    if message.contains("30") { expect tab.has_text(css(".advice li"), message) }
    expect dinner.saved(soup) == ingredients("stock")
  })
}

// ## Two screens

// Bo has his salad open on a screen that's offline, and adds peanut oil on another. Returns the
// potluck, the dish's id and the first screen.
fn left_behind() -> (Dinner, Text, BrowserTab) {
  dinner = Dinner([("Cy", "peanuts")])
  salad = dinner.cook("Salad", "potatoes, mayonnaise [canola oil; eggs]")
  address = "/potlucks/{dinner.id}/menu/{salad}/edit"
  (older, newer) = (dinner.bo.open_tab(address), dinner.bo.open_tab(address, browser: "phone"))
  older.click("Contents of mayonnaise")
  older.set_network(:offline)
  newer.click("Contents of mayonnaise")
  newer.type("What's in mayonnaise", "peanut oil")
  newer.press("enter")
  newer.click("Save")
  expect dinner.saved(salad) == ingredients(with_peanut_oil)
  (dinner, salad, older)
}

fn save_and_reconnect(tab: BrowserTab) {
  tab.click("Save")
  tab.set_network(:ok)
  wait(10s)
}

const with_peanut_oil = "potatoes, mayonnaise [canola oil; eggs; peanut oil]"

test "a tick from an older screen keeps the entry that it hadn't heard of" with test_tabs {
  play(() => {
    (dinner, salad, tab) = left_behind()
    tab.click("That's everything")
    save_and_reconnect(tab)
    expect dinner.saved(salad) == ingredients(with_peanut_oil)
    expect dinner.standings() == "Ann filled, Cy gap"

    tab.click("Save")
    expect dinner.saved(salad) == ingredients("{with_peanut_oil}.")
    expect dinner.standings() == "Ann filled, Cy gap"
  })
}

test "an older screen that would lose an entry names it, and has to be told to" with test_tabs {
  (removed, warning) = each(
    ("eggs", "Saving will remove eggs and peanut oil from mayonnaise."),
    ("mayonnaise", "Saving will remove mayonnaise (canola oil, eggs, peanut oil)."),
  )
  play(() => {
    (dinner, salad, tab) = left_behind()
    tab.click("Remove: {removed}")
    save_and_reconnect(tab)
    tab.click("Save")
    expect dinner.saved(salad) == ingredients(with_peanut_oil)
    expect tab.texts(css(".removal")) == [warning] and tab.is_visible("Keep mine")

    tab.click("Use theirs")
    expect tab.count(css(".removal")) == 0
    tab.click("Save")
    expect dinner.saved(salad) == ingredients(with_peanut_oil)
  })
}

test "a form that comes back after a reload doesn't lose an entry that was saved since"
    with test_tabs {
  play(() => {
    (dinner, salad, tab) = left_behind()
    tab.paste("What's in mayonnaise", "salt, sugar")
    wait(2s)
    tab.set_network(:ok)
    tab.reload()
    expect tab.texts(css(".removal")) == ["Saving will remove peanut oil from mayonnaise."]
    for _ in 0..2 { tab.click("Save") }
    expect dinner.saved(salad) == ingredients(with_peanut_oil)
  })
}
