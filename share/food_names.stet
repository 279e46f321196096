// When two names in a list of foods are the same name.
import unicode

pub fn are_same(name: Str, other: Str) -> Bool { unicode.name_key(name) == unicode.name_key(other) }

pub fn is_listed(name: Str, names: [Text]) -> Bool { names.any(other => are_same(name, other)) }
