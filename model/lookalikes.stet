// What a service could take for equal, though it's written differently.
//
// GitHub Actions ignores case, and evaluates expressions before it compares anything.

import unicode
import ./matrix { Settings }

// Folding alone would keep ı apart from i, though both are I in upper case.
pub spec fn differ_only_in_case(a: Str, b: Str) -> Bool {
  a != b and unicode.fold_full(unicode.upper(a)) == unicode.fold_full(unicode.upper(b))
}

pub fn has_expression(text: Str) -> Bool { text.contains(`${{`) }

// Whether two of the jobs' names differ only in case.
pub fn has_two_spellings(jobs: [Settings]) -> Bool {
  claim result == any job in jobs {
    any other in jobs {
      any a, _ in job {
        any b, _ in other { differ_only_in_case(a, b) }
      }
    }
  }

  keys = names_in(jobs).map(name => caseless(name))
  Set.of(keys).size < keys.size
}

fn names_in(entries: [Settings]) -> Set<Text> {
  claim every name: Text {
    result.has(name) == any entry in entries { entry.has(name) }
  }

  var names = Set<Text>()
  for entry in entries {
    for name, _ in entry { names.add(name) }
  }

  names
}

fn caseless(text: Str) -> Text { unicode.fold_full(unicode.upper(text)) }
