// Fits jobs into one short matrix.

import ./axes
import ./catalog { Catalog, JobId, NameId, SettingId }
import ./draft { Draft }
import ./layout
import ./restoring

// A matrix may have this many combinations for each one that's wanted. That bounds the work, both
// here and for the service, and jobs any sparser are nearly always shorter when split or listed.
const max_combinations_per_job = 32.0

// Each trial fits all of the jobs again, so jobs with very many settings don't get one for each.
const max_axis_trials = 24

// Makes one attempt, on the likeliest axes.
pub fn quickly(catalog: Catalog, jobs: [JobId]) -> Draft {
  on_axes(catalog, jobs, axes.guess(catalog, jobs))
}

// Starts from these axes, and keeps making changes while they shorten the matrix.
pub fn thoroughly(catalog: Catalog, jobs: [JobId], first_axes: [NameId]) -> Draft {
  names = better_axes(catalog, jobs, first_axes)
  var best = restoring.shorten(catalog, on_axes(catalog, jobs, names))
  best.improve(catalog, restoring.shorten(catalog, on_axes(catalog, jobs, names, keeps_rare: true)))
  best
}

// Returns a matrix with these axes, or else a plain list if that's as short.
pub fn on_axes(
  catalog: Catalog,
  jobs: [JobId],
  names: [NameId],
  keeps_rare: Bool = false,
) -> Draft {
  var combined = layout.combinable(catalog, jobs, names)
  while values_to_drop(catalog, combined, names, keeps_rare) is some(dropped) {
    combined.retain(job => not catalog.jobs[job].any(id => dropped.has(id)))
  }

  var best = Draft { listed: jobs }
  best.improve(catalog, layout.lay_out(catalog, jobs, names, combined))
  best
}

// Tries adding or removing one axis at a time. Other names may then gain or lose their places.
fn better_axes(catalog: Catalog, jobs: [JobId], first_axes: [NameId]) -> List<NameId> {
  var names = copy first_axes, best = on_axes(catalog, jobs, names)
  var allowed = axes.candidates(catalog, jobs)
  for name in allowed.first_items(max_axis_trials).list() {
    others = allowed.filter(other => other != name)
    is_axis = names.has(name)
    trial = if is_axis {
      axes.independent(catalog, jobs, others)
    } else {
      axes.independent(catalog, jobs, names, beside: [name])
    }

    if best.improve(catalog, on_axes(catalog, jobs, trial)) {
      names = trial
      if is_axis { allowed = others }
    }
  }

  names
}

// Returns values that use the smallest share of their combinations, if their jobs had better be
// listed. With `keeps_rare`, that's only if there are too many combinations in all. Each job has to
// have every axis.
fn values_to_drop(
  catalog: Catalog,
  jobs: [JobId],
  names: [NameId],
  keeps_rare: Bool,
) -> Set<SettingId>? {
  tallies = names.map(name => {
    var counts = Map<SettingId, Int>()
    for job in jobs {
      counts.increment(catalog.lookup(job, name) else panic("a job lacks an axis"))
    }

    counts
  })

  // This is a float because the product may be far too large for an Int.
  var combinations = 1.0
  for counts in tallies { combinations *= F64(counts.size) }

  varied = tallies.filter(counts => counts.size > 1)
  counts = try varied.min_by(each => lowest(each) * each.size)
  uses = lowest(counts)

  // A rule of thumb: a value that many jobs share tends to need only a few broad exclusions, so it
  // can afford to leave more of its combinations unused.
  is_worth_it = keeps_rare or 2.0 * F64(uses) * F64(uses) >= combinations / F64(counts.size)
  if is_worth_it and combinations <= max_combinations_per_job * F64(jobs.size) { return none }

  // With hundreds of flags that are each set in one job, a round for each axis would be too slow.
  tied = varied.filter(other => other.size == counts.size and lowest(other) == uses)
  Set.of(tied.first_items(max(tied.size / 2, 1)).flat_map(other => {
    other.filter_map((id, count) => if count == uses { id } else { none })
  }))
}

fn lowest(counts: Map<SettingId, Int>) -> Int {
  counts.values().min() else panic("an axis has a value")
}
