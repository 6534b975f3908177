// Which names are safe to use as axes.
//
// A service matches exclusions and additions against the axes, and may compare loosely when it
// does. GitHub Actions ignores case, and compares values of different types as numbers. So an
// exclusion of "Debug" could remove "debug" too. It also evaluates expressions first, so one of
// those could equal any value. Settings that aren't axes are never compared.

import unicode
import ../model/matrix { Value }

// Returns the names that can be axes, given every name with all of its distinct values.
pub fn safe_axes(values_by_name: Map<Text, List<Value>>) -> Set<Text> {
  var spellings = Map<Text, Int>()
  for name, _ in values_by_name { spellings.increment(without_case(name)) }

  Set.of(values_by_name.filter_map((name, values) => {
    folded = without_case(name)
    is_section = folded == without_case("exclude") or folded == without_case("include")
    if is_section or spellings[folded] > 1 or has_lookalikes(values) { none } else { copy name }
  }))
}

fn has_lookalikes(values: [Value]) -> Bool {
  if values.size > 1 and values.any(value => is_expression(value)) { return true }

  var texts = Set<Text>(), numbers = Set<u64>()
  for value in values {
    is_new = match value {
      :bool(flag) => numbers.add(number_key(F64(Int(flag))))
      :int(number) => numbers.add(number_key(F64(number)))
      :text(text) => texts.add(without_case(text))
    }

    if not is_new { return true }
  }

  // Two texts are compared as texts, so "3.1" and "3.10" can't be mistaken for each other.
  texts.any(text => as_number(text) is some(number) and numbers.has(number_key(number)))
}

fn is_expression(value: Value) -> Bool { value is :text(text) and text.contains(`${{`) }

// Folding alone would keep ı apart from i, though both are I in upper case.
fn without_case(text: Str) -> Text { unicode.fold_full(unicode.upper(text)) }

// The number that a loose comparison would take a lower-case text for.
fn as_number(text: Str) -> F64? {
  digits = unicode.trim(text)
  if digits.is_empty() { return 0.0 }
  if digits.strip_prefix("0x") is some(hex) { return F64(try hex.parse_digits(16)) }
  if digits.strip_prefix("0o") is some(octal) { return F64(try octal.parse_digits(8)) }
  digits.to_float()
}

// A float can't be a key, and its bits would tell 0 from -0.
fn number_key(number: F64) -> u64 {
  if number == 0.0 { 0 } else { number.bits() }
}
