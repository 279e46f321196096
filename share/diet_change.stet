// What one screen has done to someone's list of what they avoid. The form shows it applied to the
// saved list, and the server saves it that way, so neither undoes another screen's change.
import text_search
import unicode
import ./same_name { is_listed }

// `was` is the saved list that the screen had, and `now` is what they made of it.
pub data DietChange { was: List<Text>, now: List<Text> }

pub fn DietChange.applied_to(self, saved: [Text]) -> List<Text> {
  claim @is_made(saved, result)

  (was, now) = (Set.of(@was), Set.of(@now))
  added_elsewhere = saved.filter(name => not was.has(name) and not now.has(name))
  from_here = @now.filter(name => {
    saved.has(name) or not (was.has(name) or is_listed(name, added_elsewhere))
  })

  from_here + added_elsewhere
}

// ## For the claims

// What it removes goes, what it adds is there, and nothing else has come or gone.
pub spec fn DietChange.is_made(self, before: [Text], after: [Text]) -> Bool {
  every name in before { after.has(name) != (@was.has(name) and not @now.has(name)) }
    and every name in after { before.has(name) or (@now.has(name) and not @was.has(name)) }
    and every name in @now { @was.has(name) or has_in_some_case(after, name) }
    and (before != @was or after == @now)
}

// Another screen may have added "kiwi" where this one adds "Kiwi".
spec fn has_in_some_case(names: [Text], name: Text) -> Bool {
  names.has(name) or any other in names {
    if text_search.equals_no_case(unicode.trim(name), unicode.trim(other)) returns is_same {
      is_same
    }
  }
}
