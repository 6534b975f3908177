// Fits jobs into one short matrix.

import ./axes
import ./catalog { Catalog, JobId, NameId, SettingId }
import ./draft { Draft, are_in }
import ./layout
import ./lookalikes
import ./odd_jobs
import ./restoring

// A matrix may have this many combinations for each one that's wanted. That bounds the work, both
// here and for the service, and jobs any sparser are nearly always shorter when split or listed.
const max_combinations_per_job = 32.0

// Each trial fits all of the jobs again, so jobs with very many settings don't get one for each.
const max_axis_trials = 24

// Dropping one rare value may make just one more rare, all along a chain of thousands. So after
// this many rounds, each round takes a wider view of what's rare.
const careful_rounds = 32

// Makes one attempt, on the likeliest axes.
pub fn quickly(catalog: Catalog, jobs: [JobId]) -> Draft {
  proved require catalog.has_jobs(jobs)
  claim result.is_in(catalog)

  on_axes(catalog, jobs, axes.guess(catalog, jobs))
}

// Starts from these axes, and keeps making changes while they shorten the matrix.
pub fn thoroughly(
  catalog: Catalog,
  jobs: [JobId],
  first_axes: [NameId],
  lists_lookalikes: Bool = false,
) -> Draft {
  proved require catalog.has_jobs(jobs)
  claim result.is_in(catalog)

  names = better_axes(catalog, jobs, first_axes, lists_lookalikes)
  var best = restoring.shorten(
    catalog,
    on_axes(catalog, jobs, names, lists_lookalikes: lists_lookalikes),
    names,
  )
  with_rare = on_axes(catalog, jobs, names, keeps_rare: true, lists_lookalikes: lists_lookalikes)
  best.improve(catalog, restoring.shorten(catalog, with_rare, names))
  best
}

// Fits jobs that have to share a matrix. It also tries the axes that some of them had before, both
// with just the combinations that those had, and with any that fit.
pub fn again(catalog: Catalog, jobs: [JobId], earlier: [Draft]) -> Draft {
  proved require catalog.has_jobs(jobs), are_in(earlier, catalog)
  claim result.is_in(catalog)

  var best = Draft { listed: jobs }, trials = likely_axes(catalog, jobs)
  for draft in earlier {
    if draft.axes.is_empty() { continue }

    names = draft.axis_names(catalog)
    was_combined = Set.of(draft.combined)
    combined = layout.combinable(catalog, jobs, names).filter(job => was_combined.has(job))
    best.improve(catalog, layout.lay_out(catalog, jobs, names, combined))
    trials.put(names)
  }

  for names in trials {
    best.improve(catalog, on_axes(catalog, jobs, names, lists_lookalikes: true))
  }

  best
}

// Returns the guess, and variations that may get around lookalikes and odd jobs. Each is sorted.
fn likely_axes(catalog: Catalog, jobs: [JobId]) -> Set<List<NameId>> {
  proved require catalog.has_jobs(jobs)

  guess = axes.guess(catalog, jobs).sorted()
  if catalog.has_named_axes() { return Set.of([guess]) }

  with_lookalikes = lookalikes.names_with_any(catalog, jobs)
  clear = guess.filter(name => not with_lookalikes.has(name))
  Set.of([guess, clear, axes.widened(catalog, jobs, guess).sorted()])
}

// Returns the draft, or a shorter one for the same jobs.
pub fn polish(catalog: Catalog, take draft: Draft) -> Draft {
  proved require draft.is_in(catalog)
  claim result.is_in(catalog)

  jobs = draft.jobs()
  names = if draft.axes.is_empty() { axes.guess(catalog, jobs) } else { draft.axis_names(catalog) }
  draft.improve(catalog, thoroughly(catalog, jobs, names, lists_lookalikes: true))
  draft
}

// Returns a matrix with these axes, or else a plain list if that's as short. Lookalikes that an
// entry would name are usually best split up. Where that may not be done, `lists_lookalikes` also
// tries taking them off the axes. That's always tried if the caller named the axes.
pub fn on_axes(
  catalog: Catalog,
  jobs: [JobId],
  names: [NameId],
  keeps_rare: Bool = false,
  lists_lookalikes: Bool = false,
) -> Draft {
  proved require catalog.has_jobs(jobs)
  claim result.is_in(catalog), catalog.all_have(result.combined, names)

  var best = Draft { listed: jobs }, combinable = layout.combinable(catalog, jobs, names)
  if lists_lookalikes or catalog.has_named_axes() {
    clear = lookalikes.jobs_without_any(catalog, jobs, names, combinable)
    if clear.size < combinable.size {
      combined = without_rare(catalog, clear, names, keeps_rare)
      best.improve(catalog, odd_jobs.lay_out(catalog, jobs, names, combined))
    }
  }

  combined = without_rare(catalog, combinable, names, keeps_rare)
  best.improve(catalog, odd_jobs.lay_out(catalog, jobs, names, combined))
  best
}

// Drops the jobs that had better be listed.
fn without_rare(
  catalog: Catalog,
  take combined: List<JobId>,
  names: [NameId],
  keeps_rare: Bool,
) -> List<JobId> {
  proved require catalog.all_have(combined, names)
  claim catalog.all_have(result, names)

  var rounds = 0
  while values_to_drop(catalog, combined, names, keeps_rare, rounds) is some(dropped) {
    invariant catalog.all_have(combined, names)
    invariant 0 <= rounds <= Size.max_items() - combined.size
    decreases combined.size

    size_before = combined.size
    combined.retain(job => not catalog.jobs[job].any(id => dropped.has(id)))

    // This shows that the loop ends even to a check that proves no claims, as `stet add` is.
    if combined.size == size_before { never }
    rounds += 1
  }

  combined
}

// Tries adding or removing one axis at a time. Other names may then gain or lose their places.
fn better_axes(
  catalog: Catalog,
  jobs: [JobId],
  first_axes: [NameId],
  lists_lookalikes: Bool,
) -> List<NameId> {
  proved require catalog.has_jobs(jobs)

  if catalog.has_named_axes() { return first_axes }

  var names = copy first_axes
  var best = on_axes(catalog, jobs, names, lists_lookalikes: lists_lookalikes)
  var allowed = axes.candidates(catalog, jobs)
  for name in allowed.first_items(max_axis_trials).list() {
    others = allowed.filter(other => other != name)
    is_axis = names.has(name)
    trial = if is_axis {
      axes.independent(catalog, jobs, others)
    } else {
      axes.independent(catalog, jobs, names, beside: [name])
    }

    if best.improve(catalog, on_axes(catalog, jobs, trial, lists_lookalikes: lists_lookalikes)) {
      names = trial
      if is_axis { allowed = others }
    }
  }

  names
}

// Returns values that use the smallest share of their combinations, or nearly so after many rounds,
// if their jobs had better be listed. With `keeps_rare`, that's only if there are too many
// combinations in all. Each job has to have every axis.
fn values_to_drop(
  catalog: Catalog,
  jobs: [JobId],
  names: [NameId],
  keeps_rare: Bool,
  rounds_done: Size,
) -> Set<SettingId>? {
  proved require catalog.all_have(jobs, names)

  // Some job always has one of the values, so dropping them makes progress.
  claim if result is some(dropped) {
    any job in jobs {
      any id in catalog.jobs[job] { dropped.has(id) }
    }
  }

  tallies = names.map(name => tally(catalog, jobs, name))

  // This is a float because the product may be far too large for an Int.
  var combinations = 1.0
  for counts in tallies { combinations *= F64(counts.size) }

  varied = tallies.filter(counts => counts.size > 1)
  counts = try varied.min_by(each => i128(lowest(each)) * each.size)
  uses = lowest(counts)

  // A rule of thumb: a value that many jobs share tends to need only a few broad exclusions, so it
  // can afford to leave more of its combinations unused.
  is_worth_it = keeps_rare or 2.0 * F64(uses) * F64(uses) >= combinations / F64(counts.size)
  if is_worth_it and combinations <= max_combinations_per_job * F64(jobs.size) { return none }

  // With hundreds of flags that are each set in one job, a round for each axis would be too slow.
  tied = varied.filter(other => other.size == counts.size and lowest(other) == uses)
  prove tied.size > 0 and tallies.has(tied[0]) and lowest(tied[0]) == uses
  most_uses = i128(uses) + max(rounds_done - careful_rounds, 0)
  var rarest = Set<SettingId>()
  for done, other in tied.first_items(max(tied.size / 2, 1)) {
    invariant if done > 0 {
      any id, _ in tied[0] { rarest.has(id) }
    }

    rarest.extend(used_at_most(other, most_uses))
  }

  prove every id, _ in tied[0] {
    any job in jobs { catalog.jobs[job].has(id) }
  }

  rarest
}

fn used_at_most(counts: Map<SettingId, Int>, most: i128) -> List<SettingId> {
  claim every id, count in counts {
    if count <= most { result.has(id) }
  }

  counts.filter((_, count) => count <= most).keys()
}

// Counts the jobs that have each of the name's values.
fn tally(catalog: Catalog, jobs: [JobId], name: NameId) -> Map<SettingId, Int> {
  proved require catalog.all_have(jobs, [name])
  claim every id, _ in result {
    any job in jobs { catalog.jobs[job].has(id) }
  }

  var counts = Map<SettingId, Int>()
  for job in jobs { counts.increment(catalog.lookup(job, name) else never) }
  counts
}

fn lowest(counts: Map<SettingId, Int>) -> Int {
  proved require counts.size > 0
  claim any _, count in counts { count == result }

  counts.values().min() else never
}
