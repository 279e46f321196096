// For tests of the pantry and of how names are read, which need no server.
import ../reading { ingredient, restriction }

pub fn rules_out(avoided: Str, listed: Str) -> Bool {
  restriction(avoided).any(term => ingredient(listed).has(term))
}

// Each has its name, what it only sounds like, and what it is.
pub const look_alikes = [
  ("butter beans", "dairy", "legumes"),
  ("butter lettuce", "dairy", "lettuce"),
  ("oyster mushrooms", "shellfish", "mushrooms"),
  ("chestnut mushrooms", "nuts", "mushrooms"),
  ("cherry tomatoes", "cherries", "tomatoes"),
  ("plum tomatoes", "plums", "tomatoes"),
  ("grape tomatoes", "grapes", "tomatoes"),
  ("lamb's lettuce", "meat", "lettuce"),
  ("bread flour", "yeast", "gluten"),
  ("cake flour", "eggs", "gluten"),
  ("pastry flour", "dairy", "gluten"),
]
