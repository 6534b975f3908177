// Finds the names and values that a service could confuse, so that the search can steer clear of
// them. model/lookalikes.stet has the rule, and the check that catches a slip here.

import unicode
import ../model/lookalikes { as_number, is_expression }
import ../model/matrix { Value }

// Folding alone would keep ı apart from i, though both are I in upper case.
pub fn without_case(text: Str) -> Text { unicode.fold_full(unicode.upper(text)) }

// Takes a name without its case.
pub fn is_section(folded: Str) -> Bool { folded == "exclude" or folded == "include" }

// Takes distinct values. Every list pays for this, so it's a quicker way to get
// `could_confuse(values, values)`.
pub fn has_lookalikes(values: [Value]) -> Bool {
  if values.size == 1 { return false }
  if values.any(value => is_expression(value)) { return true }

  var texts = Set<Text>(), numbers = Set<u64>()
  for value in values {
    is_new = if value is :text(text) {
      texts.add(without_case(text))
    } else {
      numbers.add(number_key(value) else never)
    }

    if not is_new { return true }
  }

  not numbers.is_empty()
    and values.any(
      value => value is :text(_) and number_key(value) is some(key) and numbers.has(key)
    )
}

// Whether one of the named values is a lookalike of one on the axis.
pub fn could_confuse(named: [Value], axis: [Value]) -> Bool {
  index = Index(axis)
  named.any(value => index.has_lookalike_of(value))
}

// Values filed by what they could match, since the search can't afford to compare each pair.
pub type Index { filed: Map<Clue, List<Value>> }

pub fn Index.new(values: [Value]) -> Index {
  var filed = Map<Clue, List<Value>>()
  for value in values {
    for clue in clues(value) { filed.get_or_insert(clue, []).push(value) }
  }

  Index { filed }
}

pub fn Index.has_lookalike_of(self, value: Value) -> Bool {
  clues(value).any(clue => {
    @filed.get(clue.counterpart()) is some(found) and found.any(other => other != value)
  })
}

// Two different values are lookalikes if one has a clue and the other has its counterpart.
type Clue = expression | any_value | text(Text) | number(u64) | reads_as(u64)

fn Clue.counterpart(self) -> Clue {
  match self {
    :expression => :any_value
    :any_value => :expression
    :text(folded) => :text(folded)
    :number(key) => :reads_as(key)
    :reads_as(key) => :number(key)
  }
}

fn clues(value: Value) -> List<Clue> {
  var found: List<Clue> = [:any_value]
  if is_expression(value) { found.push(:expression) }
  if value is :text(text) { found.push(:text(without_case(text))) }
  if number_key(value) is some(key) {
    found.push(:reads_as(key))
    if value is not :text(_) { found.push(:number(key)) }
  }

  found
}

// A float can't be a key, and its bits would tell 0 from -0.
fn number_key(value: Value) -> u64? {
  number = try as_number(value)
  if number == 0.0 { 0 } else { number.bits() }
}
