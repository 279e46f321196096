test "each way ignores just what the table says" {
  (name, other, same_by) = each(
    ("Salt", " salt\u{a0}", "are_same list_key label_key food_key"),
    ("pâté", "pa\u{302}te\u{301}", "list_key label_key food_key"),
    ("pine nuts", "pine  nuts", "label_key food_key"),
    ("jalapeño", "jalapeno", "label_key food_key"),
    ("egg", "eggs", "food_key"),
    ("pine nuts", "pine-nuts", "food_key"),
    ("peanut butter", "peanut, butter", ""),
    ("?", "!", ""),
  )
  expect are_same(name, other) == same_by.contains("are_same")
  expect (list_key(name) == list_key(other)) == same_by.contains("list_key")
  expect (label_key(name) == label_key(other)) == same_by.contains("label_key")
  expect (food_key(name) == food_key(other)) == same_by.contains("food_key")
}

test "a repeat is given as it's spelled the second time" {
  expect first_repeat(["Salt", "egg", "eggs", "SALT", "Egg"]) == "SALT"
  expect first_repeat(["egg", "eggs"]) is none and first_repeat([]) is none
}
