// All that the search knows of lookalikes: different values that a service could take for equal.
// They may share an axis, but no exclusion or addition may name one of them there.
//
// model/lookalikes.stet has the rule and the final check. This is written apart from that check, so
// that the check catches a slip here.

import unicode
import ../model/lookalikes { as_number, is_expression }
import ../model/matrix { Value }
import ./catalog { Catalog, Column, Entry, JobId, NameId, SettingId }
import ./draft { Draft }

// ## Which names and jobs have them

// Whether two of the column's values are lookalikes.
pub fn exist_in(catalog: Catalog, column: Column) -> Bool {
  proved require catalog.has_column(column)

  catalog.may_have_lookalike(column.values[0]) and exist_among(catalog.values(column.values))
}

// Returns the names for which two of the jobs have lookalikes.
pub fn names_with_any(catalog: Catalog, jobs: [JobId]) -> Set<NameId> {
  proved require catalog.has_jobs(jobs)

  if not catalog.has_lookalikes { return Set() }

  columns = catalog.columns(jobs).filter(column => exist_in(catalog, column))
  Set.of(columns.map(column => column.name))
}

// Returns those of the `combined` jobs whose values on the axes have no lookalike in any of the
// jobs. If all the others are listed, no entry can be misread.
pub fn jobs_without_any(
  catalog: Catalog,
  jobs: [JobId],
  axes: [NameId],
  combined: [JobId],
) -> List<JobId> {
  proved require catalog.has_jobs(jobs), catalog.all_have(combined, axes)
  claim catalog.all_have(result, axes)

  if not catalog.has_lookalikes { return combined }

  var found = Set<SettingId>()
  for column in catalog.columns(jobs) {
    if axes.has(column.name) { found.extend(found_among(catalog, column.values)) }
  }

  combined.filter(job => not catalog.jobs[job].any(id => found.has(id)))
}

// Returns the settings to set aside so that the jobs' other settings have no lookalikes. An
// expression looks like every other value of its name, but only the expression has to go.
pub fn to_set_aside(catalog: Catalog, jobs: [JobId]) -> Set<SettingId> {
  proved require catalog.has_jobs(jobs)

  var found = Set<SettingId>()
  for column in catalog.columns(jobs) {
    found.extend(column.values.filter(id => is_expression(catalog.setting(id).value())))
    found.extend(found_among(catalog, column.values.filter(id => not found.has(id))))
  }

  found
}

// Takes settings with one name, and returns those that have a lookalike among the others.
fn found_among(catalog: Catalog, settings: [SettingId]) -> List<SettingId> {
  proved require catalog.has_settings(settings)

  possible = settings.filter(id => catalog.may_have_lookalike(id))
  index = Index(catalog.values(possible))
  possible.filter(id => index.has_lookalike_of(catalog.setting(id).value()))
}

// ## Whether a matrix names one

// Whether one of the draft's entries gives an axis's name a lookalike of one of that axis's values.
pub fn are_named_in(catalog: Catalog, draft: Draft) -> Bool {
  proved require draft.is_in(catalog)

  if not catalog.has_lookalikes { return false }

  named = settings_to_check(catalog, draft.listed, draft.exclusions + draft.extras)
  draft.axes.any(values => could_confuse(catalog, named, values))
}

// Gathers the settings of the jobs and the entries for `could_confuse`. It returns each just once,
// and leaves out those that can't have a lookalike.
pub fn settings_to_check(catalog: Catalog, jobs: [JobId], entries: [Entry]) -> List<SettingId> {
  proved require catalog.has_jobs(jobs), catalog.has_entries(entries)
  claim catalog.has_settings(result)

  if not catalog.has_lookalikes { return [] }

  settings = jobs.flat_map(job => catalog.jobs[job]) + entries.flatten()
  prove catalog.has_settings(settings)
  var possible = settings.filter(id => catalog.may_have_lookalike(id))
  possible.sort()
  possible.dedup()
  possible
}

// Whether one of the settings gives the axis's name a lookalike of one of its values.
pub fn could_confuse(catalog: Catalog, settings: [SettingId], axis: [SettingId]) -> Bool {
  proved require catalog.has_settings(settings), axis.size > 0, catalog.has_settings(axis)

  if not catalog.may_have_lookalike(axis[0]) { return false }

  name = catalog.name_of(axis[0])
  named = settings.filter(id => catalog.name_of(id) == name)
  not named.is_empty() and any_looks_like(catalog.values(named), catalog.values(axis))
}

// ## Comparing values

// Folding alone would keep ı apart from i, though both are I in upper case.
pub fn without_case(text: Str) -> Text { unicode.fold_full(unicode.upper(text)) }

// Whether two of these distinct values are lookalikes. Every list pays for this, so it's a quicker
// way to get `any_looks_like(values, values)`.
pub fn exist_among(values: [Value]) -> Bool {
  if values.size == 1 { return false }
  if values.any(value => is_expression(value)) { return true }

  var texts = Set<Text>(), numbers = Set<u64>()
  for value in values {
    is_new = if value is :text(text) {
      texts.add(without_case(text))
    } else {
      numbers.add(number_key(value) else never)
    }

    if not is_new { return true }
  }

  not numbers.is_empty()
    and values.any(
      value => value is :text(_) and number_key(value) is some(key) and numbers.has(key)
    )
}

// Whether one of the named values is a lookalike of one on the axis.
fn any_looks_like(named: [Value], axis: [Value]) -> Bool {
  index = Index(axis)
  named.any(value => index.has_lookalike_of(value))
}

// Values filed by what they could match, since the search can't afford to compare each pair.
type Index { filed: Map<Clue, List<Value>> }

fn Index.new(values: [Value]) -> Index {
  var filed = Map<Clue, List<Value>>()
  for value in values {
    for clue in clues(value) { filed.get_or_insert(clue, []).push(value) }
  }

  Index { filed }
}

fn Index.has_lookalike_of(self, value: Value) -> Bool {
  clues(value).any(clue => {
    @filed.get(clue.counterpart()) is some(found) and found.any(other => other != value)
  })
}

// Two different values are lookalikes if one has a clue and the other has its counterpart.
type Clue = expression | any_value | text(Text) | number(u64) | reads_as(u64)

fn Clue.counterpart(self) -> Clue {
  match self {
    :expression => :any_value
    :any_value => :expression
    :text(folded) => :text(folded)
    :number(key) => :reads_as(key)
    :reads_as(key) => :number(key)
  }
}

fn clues(value: Value) -> List<Clue> {
  var found: List<Clue> = [:any_value]
  if is_expression(value) { found.push(:expression) }
  if value is :text(text) { found.push(:text(without_case(text))) }
  if number_key(value) is some(key) {
    found.push(:reads_as(key))
    if value is not :text(_) { found.push(:number(key)) }
  }

  found
}

// A float can't be a key, and its bits would tell 0 from -0.
fn number_key(value: Value) -> u64? {
  number = try as_number(value)
  if number == 0.0 { 0 } else { number.bits() }
}
