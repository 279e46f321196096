import ./helpers/toy_meal { dish, guest }

fn described(course: [Dish], guests: [Guest]) -> List<Text> {
  for_course(course, guests).map(change => {
    "{course[change.dish].ingredients[change.ingredient].name}: {change.fed.join(" ")}"
  })
}

test "a change feeds those for whom it's the only thing in the way" {
  guests = [guest("nuts", id: "ann"), guest("nuts feta", id: "bo"), guest("feta", id: "cy")]
  expect described([dish("kale nuts feta")], guests) == ["nuts: ann", "feta: cy"]
  expect described([dish("kale nuts *feta")], guests) == ["nuts: ann bo"]
}

test "a guest who has another dish in the course has no gap to close" {
  expect described([dish("kale nuts"), dish("rice")], [guest("nuts")]).is_empty()
}

test "nothing is offered for an unfinished list, or for a dish's only ingredient" {
  expect described([dish("kale nuts", is_finished: false), dish("nuts")], [guest("nuts")])
    .is_empty()
}

test "a change isn't offered if it would leave someone else with nothing" {
  guests = [guest("bread", id: "ann"), guest("brie", id: "bo")]
  expect described([dish("bread *brie")], guests).is_empty()
  expect described([dish("bread *brie")], guests[..1]) == ["bread: ann"]
}
