// Tells the settings that vary on their own from those that other settings determine.

import ./catalog { Catalog, JobId, NameId }
import ./lookalikes

// Jobs in numbered groups, where those in a group agree on some settings.
data Grouping { group_of: List<Int>, count: Int }

// Returns the likeliest axes, or those that the caller named.
pub fn guess(catalog: Catalog, jobs: [JobId]) -> List<NameId> {
  proved require catalog.has_jobs(jobs)

  if catalog.has_named_axes() { return catalog.named_ids }
  independent(catalog, jobs, candidates(catalog, jobs))
}

// Returns the names that it takes to tell the jobs apart, beyond those that the caller named.
pub fn unnamed(catalog: Catalog, jobs: [JobId]) -> List<NameId> {
  proved require catalog.has_jobs(jobs)

  named = catalog.named_ids
  others = candidates(catalog, jobs).filter(name => not named.has(name))
  independent(catalog, jobs, others, beside: named).filter(name => not named.has(name))
}

// Returns the axes to sort jobs by. The named ones come last, so that neighbors seldom agree on
// those.
pub fn for_sorting(catalog: Catalog, jobs: [JobId]) -> List<NameId> {
  proved require catalog.has_jobs(jobs)

  named = candidates(catalog, jobs).filter(name => catalog.named_ids.has(name))
  unnamed(catalog, jobs) + named
}

// A job that lacks some axes would go into each combination that agrees with it on the rest. So if
// there's one, this adds the names that every job has, which may keep it apart.
pub fn widened(catalog: Catalog, jobs: [JobId], names: [NameId]) -> List<NameId> {
  proved require catalog.has_jobs(jobs)

  barred = catalog.barred_names(jobs)
  common =
    catalog.columns(jobs).filter(column => column.job_count == jobs.size).map(column => column.name)
  if names.all(name => common.has(name)) { return names }
  names + common.filter(name => not (names.has(name) or barred.has(name)))
}

// Returns the names that could be axes for most of the jobs, with the least promising first. Those
// are the ones with lookalikes, which entries may not name, then those that some jobs lack, then
// those with the most values, and then the longest.
pub fn candidates(catalog: Catalog, jobs: [JobId]) -> List<NameId> {
  proved require catalog.has_jobs(jobs)

  barred = catalog.barred_names(jobs)
  var columns = catalog.columns(jobs)
  columns.retain(column => not barred.has(column.name) and 2 * column.job_count > jobs.size)
  ranks = columns.map(
    column => (
      not lookalikes.exist_in(catalog, column),
      column.job_count,
      -column.values.size,
      -catalog.axis_size(column.values),
      column.name,
    )
  )
  ranks.sorted_by(rank => rank).map(((_, _, _, _, name)) => name)
}

// Goes through the given names in order, and drops each one that those still left determine. The
// names in `beside` come after them, and are always kept.
pub fn independent(
  catalog: Catalog,
  jobs: [JobId],
  given: [NameId],
  beside: [NameId] = [],
) -> List<NameId> {
  proved require catalog.has_jobs(jobs)

  names = given + beside
  together = Grouping { group_of: List.filled(jobs.size, 0), count: 1 }
  columns = names.map(name => Grouping.by(jobs.map(job => catalog.lookup(job, name))))

  // Item n groups the jobs by the last n names.
  var by_last: List<Grouping> = [together]
  for column in reverse columns {
    invariant every each in by_last { each.group_of.size == jobs.size }

    by_last.push(by_last[by_last.size - 1].split_by(column))
  }

  var kept = List<NameId>(), by_kept = together
  for i, name in names {
    invariant by_kept.group_of.size == jobs.size

    by_others = by_kept.split_by(by_last[names.size - 1 - i])
    if i >= given.size or by_others.count < by_last[names.size].count {
      kept.push(name)
      by_kept = by_kept.split_by(columns[i])
    }
  }

  kept
}

fn Grouping.by<K: Key + Plain>(keys: [K]) -> Grouping {
  claim result.group_of.size == keys.size

  var seen = Map<K, ()>()
  group_of = keys.map(key => seen.position_or_insert(key, ()))
  Grouping { group_of, count: seen.size }
}

fn Grouping.split_by(self, other: Grouping) -> Grouping {
  proved require other.group_of.size == @group_of.size
  claim result.group_of.size == @group_of.size

  Grouping.by(List.filled_by(@group_of.size, i => (@group_of[i], other.group_of[i])))
}
