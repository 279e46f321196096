import ./helpers/toy_meal { dish, guest }

test "everything that a guest avoids has to be absent or on the side" {
  ann = guest("nuts feta")
  expect dish(each("kale", "kale *nuts", "kale *nuts *feta")).counts_for(ann)
  expect not dish(each("kale nuts", "kale *nuts feta", "*kale feta")).counts_for(ann)
}

test "an unfinished list counts for nobody, even someone who eats everything" {
  expect not dish("kale", is_finished: false).counts_for(guest(each("", "nuts")))
}

test "a dish doesn't count if nothing of it would be left" {
  expect not dish("*brie *feta").counts_for(guest("brie feta"))
  expect dish("*brie *feta").counts_for(guest("brie"))
}

test "one dish is enough for a course, and an empty course is a gap for everyone" {
  expect not has_gap([dish("nuts"), dish("kale")], guest("nuts"))
  expect has_gap([dish("nuts"), dish("kale nuts")], guest("nuts"))
  expect has_gap([], guest(""))
}
