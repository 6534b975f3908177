// What a service could take for equal, though it's written differently.
//
// A service matches exclusions and additions against the axes, and may compare loosely when it
// does. GitHub Actions ignores case, and compares values of different types as numbers. So an
// exclusion of "Debug" could remove "debug" too. It also evaluates expressions first, so one of
// those could equal any value. Nothing else is ever compared.

import unicode
import ./matrix { Matrix, Settings, Value }

// Whether a service can't match any name or value of the matrix with another. Lookalikes may share
// an axis, so long as no entry names one of them.
pub spec fn is_unmistakable(matrix: Matrix) -> Bool {
  every axis, values in matrix.axes {
    not differ_only_in_case(axis, "exclude")
      and not differ_only_in_case(axis, "include")
      and (every name, _ in matrix.axes { not differ_only_in_case(axis, name) })
      and (every entry in matrix.exclude { is_clear_of(entry, axis, values) })
      and every entry in matrix.include { is_clear_of(entry, axis, values) }
  }
}

spec fn is_clear_of(entry: Settings, axis: Str, values: [Value]) -> Bool {
  (every name, _ in entry { not differ_only_in_case(axis, name) })
    and if entry.get(axis) is some(named) {
      every value in values { not are_lookalikes(named, value) }
    }
}

pub spec fn are_lookalikes(a: Value, b: Value) -> Bool {
  if a == b { return false }
  if is_expression(a) or is_expression(b) { return true }

  // Two texts are compared as texts, so "3.1" and "3.10" can't be mistaken for each other.
  if a is :text(text_a) and b is :text(text_b) { return differ_only_in_case(text_a, text_b) }
  as_number(a) is some(number) and as_number(b) == number
}

// Folding alone would keep ı apart from i, though both are I in upper case.
pub spec fn differ_only_in_case(a: Str, b: Str) -> Bool {
  a != b and unicode.fold_full(unicode.upper(a)) == unicode.fold_full(unicode.upper(b))
}

pub fn has_expression(text: Str) -> Bool { text.contains(`${{`) }

pub fn is_expression(value: Value) -> Bool { value is :text(text) and has_expression(text) }

// The number that a loose comparison would take a value for.
pub fn as_number(value: Value) -> F64? {
  match value {
    :bool(flag) => F64(Int(flag))
    :int(number) => F64(number)
    :text(text) => parse_number(unicode.trim(text).lower_ascii())
  }
}

fn parse_number(digits: Str) -> F64? {
  if digits.is_empty() { return 0.0 }
  if digits.strip_prefix("0x") is some(hex) { return F64(try hex.parse_digits(16)) }
  if digits.strip_prefix("0o") is some(octal) { return F64(try octal.parse_digits(8)) }
  digits.to_float()
}

// Whether two of the jobs' names differ only in case.
pub fn has_two_spellings(jobs: [Settings]) -> Bool {
  claim result == any job in jobs {
    any other in jobs {
      any a, _ in job {
        any b, _ in other { differ_only_in_case(a, b) }
      }
    }
  }

  keys = names_in(jobs).map(name => caseless(name))
  Set.of(keys).size < keys.size
}

fn names_in(entries: [Settings]) -> Set<Text> {
  claim every name: Text {
    result.has(name) == any entry in entries { entry.has(name) }
  }

  var names = Set<Text>()
  for entry in entries {
    for name, _ in entry { names.add(name) }
  }

  names
}

fn caseless(text: Str) -> Text { unicode.fold_full(unicode.upper(text)) }
