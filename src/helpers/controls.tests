// Finds controls on the page.
import test_tabs { role }

// A box in "What I avoid", whose name may also be a suggestion's.
pub fn box(name: Str) -> Text { role(:checkbox, name) }
