// What a service could take for equal, though it's written differently.
//
// A service matches exclusions and additions against the axes, and may compare loosely when it
// does. GitHub Actions ignores case, and compares values of different types as numbers. So an
// exclusion of "Debug" could remove "debug" too. It also evaluates expressions first, so one of
// those could equal any value. It's taken to give one value, and not a list. Nothing else is ever
// compared.

import unicode
import ./matrix { Matrix, Settings, Value }

// ## The rule

// Whether a service can't match any name or value of the matrix with another. Lookalikes may share
// an axis, so long as no entry names one of them.
pub spec fn is_unmistakable(matrix: Matrix) -> Bool {
  has_clear_names(matrix)
    and has_clear_values(matrix.axes, matrix.exclude)
    and has_clear_values(matrix.axes, matrix.include)
}

// No axis's name appears in another case, not even as the title of a section.
spec fn has_clear_names(matrix: Matrix) -> Bool {
  every axis, _ in matrix.axes {
    every name: Text {
      if appears_in(matrix, name) { not differ_only_in_case(axis, name) }
    }
  }
}

spec fn appears_in(matrix: Matrix, name: Str) -> Bool {
  name == "exclude"
    or name == "include"
    or matrix.axes.has(name)
    or (any entry in matrix.exclude { entry.has(name) })
    or any entry in matrix.include { entry.has(name) }
}

// No entry gives an axis's name a lookalike of one of that axis's values.
spec fn has_clear_values(axes: Map<Text, List<Value>>, entries: [Settings]) -> Bool {
  every axis, values in axes {
    every entry in entries {
      if entry.get(axis) is some(named) {
        every value in values { not are_lookalikes(named, value) }
      }
    }
  }
}

pub spec fn are_lookalikes(a: Value, b: Value) -> Bool {
  if a == b { return false }
  if is_expression(a) or is_expression(b) { return true }

  // Two texts are compared as texts, so "3.1" and "3.10" can't be mistaken for each other.
  if a is :text(text_a) and b is :text(text_b) { return differ_only_in_case(text_a, text_b) }
  as_number(a) is some(number) and as_number(b) == number
}

// Folding alone would keep ı apart from i, though both are I in upper case.
pub spec fn differ_only_in_case(a: Str, b: Str) -> Bool {
  a != b and unicode.fold_full(unicode.upper(a)) == unicode.fold_full(unicode.upper(b))
}

pub fn has_expression(text: Str) -> Bool { text.contains(`${{`) }

pub fn is_expression(value: Value) -> Bool { value is :text(text) and has_expression(text) }

// The number that a loose comparison would take a value for.
pub fn as_number(value: Value) -> F64? {
  match value {
    :bool(flag) => F64(Int(flag))
    :int(number) => F64(number)
    :text(text) => parse_number(unicode.trim_where(text, c => is_padding(c)).lower_ascii())
  }
}

// JavaScript skips a byte order mark around a number, though Unicode doesn't call it a space.
fn is_padding(c: Char) -> Bool { c.is_space() or Int(c) == 0xfeff }

fn parse_number(digits: Str) -> F64? {
  if digits.is_empty() { return 0.0 }
  if digits.strip_prefix("0x") is some(hex) { return F64(try hex.parse_digits(16)) }
  if digits.strip_prefix("0o") is some(octal) { return F64(try octal.parse_digits(8)) }
  if digits.strip_prefix("0b") is some(binary) { return F64(try binary.parse_digits(2)) }
  digits.to_float()
}

// ## The checks

pub fn could_be_misread(matrix: Matrix) -> Bool {
  claim result == not is_unmistakable(matrix)

  if matrix.axes.is_empty() { return false }

  respells_an_axis(matrix)
    or names_a_lookalike(matrix.axes, matrix.exclude)
    or names_a_lookalike(matrix.axes, matrix.include)
}

fn respells_an_axis(matrix: Matrix) -> Bool {
  claim result == not has_clear_names(matrix)

  axis_by_key = Map.of(matrix.axes.keys(), axis => (caseless(axis), axis))
  all_names(matrix).any(name => axis_by_key.get(caseless(name)) is some(axis) and axis != name)
}

fn all_names(matrix: Matrix) -> Set<Text> {
  claim every name: Text { result.has(name) == appears_in(matrix, name) }

  var names = names_in(matrix.exclude).union(names_in(matrix.include))
  names.extend(matrix.axes.keys() + ["exclude", "include"])
  names
}

fn names_a_lookalike(axes: Map<Text, List<Value>>, entries: [Settings]) -> Bool {
  claim result == not has_clear_values(axes, entries)

  axes.any((axis, values) => has_lookalike(values_in(entries, axis), values))
}

// Comparing each pair takes no longer than expanding the matrix does.
fn has_lookalike(named: Set<Value>, values: [Value]) -> Bool {
  claim result == any a in named {
    any b in values { are_lookalikes(a, b) }
  }

  if named.is_empty() { return false }

  on_axis = values.map(value => Reading(value))
  named.keys().map(value => Reading(value)).any(a => on_axis.any(b => a.looks_like(b)))
}

// What a service could make of a value, worked out once so that it's quick to compare.
data Reading { value: Value, is_expression: Bool, text: Text?, number: F64? }

fn Reading.new(value: Value) -> Reading {
  text = if value is :text(given) { caseless(given) } else { none }
  Reading { value, is_expression: is_expression(value), text, number: as_number(value) }
}

fn Reading.looks_like(self, other: Reading) -> Bool {
  is_loosely_equal = if @text is some(text) and other.text is some(other_text) {
    text == other_text
  } else {
    @number is some(number) and other.number == number
  }

  (is_loosely_equal or @is_expression or other.is_expression) and @value != other.value
}

fn values_in(entries: [Settings], name: Str) -> Set<Value> {
  claim every value: Value {
    result.has(value) == any entry in entries { entry.get(name) == value }
  }

  var values = Set<Value>()
  for entry in entries {
    if entry.get(name) is some(value) { values.add(value) }
  }

  values
}

// Whether two of the jobs' names differ only in case.
pub fn has_two_spellings(jobs: [Settings]) -> Bool {
  claim result == any job in jobs {
    any other in jobs {
      any a, _ in job {
        any b, _ in other { differ_only_in_case(a, b) }
      }
    }
  }

  keys = names_in(jobs).map(name => caseless(name))
  Set.of(keys).size < keys.size
}

fn names_in(entries: [Settings]) -> Set<Text> {
  claim every name: Text {
    result.has(name) == any entry in entries { entry.has(name) }
  }

  var names = Set<Text>()
  for entry in entries {
    for name, _ in entry { names.add(name) }
  }

  names
}

pub fn caseless(text: Str) -> Text { unicode.fold_full(unicode.upper(text)) }
