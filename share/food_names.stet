// When two names in a list of foods are the same name.
import text_search
import unicode

// `unicode.name_key` would add 19 KB to the page.
pub fn are_same(name: Str, other: Str) -> Bool {
  text_search.equals_no_case(unicode.trim(name), unicode.trim(other))
}

pub fn is_listed(name: Str, names: [Text]) -> Bool { names.any(other => are_same(name, other)) }
