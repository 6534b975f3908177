// Finds the names and values that a service could confuse, so that the search can steer clear of
// them. model/lookalikes.stet has the rule, and the check that catches a slip here.

import unicode
import ../model/lookalikes { as_number, is_expression }
import ../model/matrix { Value }

// Folding alone would keep ı apart from i, though both are I in upper case.
pub fn without_case(text: Str) -> Text { unicode.fold_full(unicode.upper(text)) }

// Takes a name without its case.
pub fn is_section(folded: Str) -> Bool { folded == "exclude" or folded == "include" }

pub fn has_lookalikes(values: [Value]) -> Bool { values.size > 1 and could_confuse(values, values) }

// Whether one of the named values is a lookalike of one on the axis. It files the axis's values by
// what they could match, since the search can't afford to compare each pair.
pub fn could_confuse(named: [Value], axis: [Value]) -> Bool {
  var filed = Map<Clue, List<Value>>()
  for value in axis {
    for clue in clues(value) { filed.get_or_insert(clue, []).push(value) }
  }

  named.any(value => {
    clues(value).any(clue => {
      filed.get(clue.counterpart()) is some(found) and found.any(other => other != value)
    })
  })
}

// Two different values are lookalikes if one has a clue and the other has its counterpart.
type Clue = expression | any_value | text(Text) | number(u64) | reads_as(u64)

fn Clue.counterpart(self) -> Clue {
  match self {
    :expression => :any_value
    :any_value => :expression
    :text(folded) => :text(folded)
    :number(key) => :reads_as(key)
    :reads_as(key) => :number(key)
  }
}

fn clues(value: Value) -> List<Clue> {
  var found: List<Clue> = [:any_value]
  if is_expression(value) { found.push(:expression) }
  if value is :text(text) { found.push(:text(without_case(text))) }
  if as_number(value) is some(number) {
    found.push(:reads_as(number_key(number)))
    if value is not :text(_) { found.push(:number(number_key(number))) }
  }

  found
}

// A float can't be a key, and its bits would tell 0 from -0.
fn number_key(number: F64) -> u64 {
  if number == 0.0 { 0 } else { number.bits() }
}
