// Lists the few jobs that keep a setting from being written once for many others.
//
// An addition goes into every combination that agrees with it. So if one windows job has no shell,
// each of the others needs an addition of its own, until that job stops being a combination.

import ./catalog { Catalog, Entry, JobId, NameId, SettingId, TextSize }
import ./draft { Draft }
import ./layout

// Listing a job takes a line, and so does the broader addition. They have to replace more than two.
const least_replaced = 3

// Each setting costs a pass over the jobs, and each round lays out the whole matrix again.
const settings_per_round = 16
const max_rounds = 4

// An addition that would give a setting to more combinations than should have it.
data Broader { setting: SettingId, condition: Entry }

// The additions that it could replace.
data Replaced { count: F64 = 0.0, size: TextSize = 0.0 }

// Returns the draft, or a shorter one that lists some of its combinations. It has to have been laid
// out on these axes.
pub fn shorten(catalog: Catalog, take draft: Draft, axes: [NameId]) -> Draft {
  proved require draft.is_in(catalog), catalog.all_have(draft.combined, axes)
  claim result.is_in(catalog), catalog.all_have(result.combined, axes)

  for _ in 0..max_rounds {
    odd = find(catalog, draft, axes)
    if odd.is_empty() { break }

    regular = draft.combined.filter(job => not odd.has(job))
    if not draft.improve(catalog, layout.lay_out(catalog, draft.jobs(), axes, regular)) { break }
  }

  draft
}

// For each of the costliest settings, returns the jobs that are in the way of its best addition.
fn find(catalog: Catalog, draft: Draft, axes: [NameId]) -> Set<JobId> {
  proved require draft.is_in(catalog)

  var promising = broader_additions(catalog, draft, axes).into_list()
  promising.retain(((_, replaced)) => replaced.count >= F64(least_replaced))
  var odd = Set<JobId>(), tried = Set<SettingId>()
  for (broader, replaced) in promising.sorted_by(((_, each)) => -each.size) {
    if tried.size == settings_per_round { break }
    if tried.add(broader.setting) {
      odd.extend(in_the_way(catalog, draft.combined, broader, replaced.size))
    }
  }

  odd
}

// Leaves one axis out of the condition of each of the draft's additions. Dropping a short axis
// would replace too few.
fn broader_additions(catalog: Catalog, draft: Draft, axes: [NameId]) -> Map<Broader, Replaced> {
  proved require draft.is_in(catalog)
  claim every broader, _ in result { catalog.has_setting(broader.setting) }

  on_long_axes = Set.of(draft.axes.filter(values => values.size >= least_replaced).flatten())
  var found = Map<Broader, Replaced>()
  for extra in draft.extras {
    invariant every broader, _ in found { catalog.has_setting(broader.setting) }

    for broader in broadened(catalog, extra, axes, on_long_axes) {
      edit replaced = found.get_or_insert(broader, Replaced {})
      replaced.count += 1.0
      replaced.size += catalog.entry_size(extra)
    }
  }

  found
}

// Returns an addition for each of the entry's settings, without each droppable part of its
// condition.
fn broadened(
  catalog: Catalog,
  entry: Entry,
  axes: [NameId],
  droppable: Set<SettingId>,
) -> List<Broader> {
  proved require catalog.has_settings(entry)
  claim every broader in result { catalog.has_setting(broader.setting) }

  condition = entry.filter(id => axes.has(catalog.name_of(id)))
  conditions =
    condition.filter(id => droppable.has(id)).map(dropped => condition.filter(id => id != dropped))
  var found = List<Broader>()
  for setting in entry {
    if not condition.has(setting) {
      found.append(conditions.map(each => Broader { setting, condition: each }))
    }
  }

  found
}

// Returns the jobs that the addition would spoil, if listing them costs less than it saves. Failing
// that, it tries just those without the setting's name, since the others can override a default.
fn in_the_way(catalog: Catalog, jobs: [JobId], broader: Broader, saving: TextSize) -> List<JobId> {
  proved require catalog.has_jobs(jobs), catalog.has_setting(broader.setting)

  spoiled = jobs.filter(job => {
    catalog.matches(job, broader.condition) and not catalog.matches(job, [broader.setting])
  })

  if listed_size(catalog, spoiled) < saving { return spoiled }

  lacking = spoiled.filter(job => catalog.lookup(job, catalog.name_of(broader.setting)) is none)
  if listed_size(catalog, lacking) < saving { lacking } else { [] }
}

fn listed_size(catalog: Catalog, jobs: [JobId]) -> TextSize {
  proved require catalog.has_jobs(jobs)

  jobs.sum(job => catalog.entry_size(catalog.jobs[job]))
}
