// Fits jobs into one short matrix.

import ./axes
import ./catalog { Catalog, JobId, NameId, SettingId }
import ./draft { Draft }
import ./layout

// A matrix may have this many combinations for each one that's wanted. That bounds the work, both
// here and for the service, and jobs any sparser are nearly always shorter when split or listed.
const max_combinations_per_job = 32.0

// Makes one attempt, on the likeliest axes.
pub fn quickly(catalog: Catalog, jobs: [JobId]) -> Draft {
  on_axes(catalog, jobs, axes.guess(catalog, jobs))
}

// Returns a matrix with these axes, or else a plain list if that's as short.
pub fn on_axes(catalog: Catalog, jobs: [JobId], names: [NameId]) -> Draft {
  combined = without_rare_values(catalog, layout.combinable(catalog, jobs, names), names)
  fitted = layout.lay_out(catalog, jobs, names, combined)
  plain = Draft { listed: jobs }
  if fitted.size(catalog) < plain.size(catalog) { fitted } else { plain }
}

// Leaves out the jobs whose values would add many more combinations to the axes than they use.
fn without_rare_values(catalog: Catalog, take jobs: List<JobId>, names: [NameId]) -> List<JobId> {
  loop {
    rare = rarest_values(catalog, jobs, names) else return jobs
    jobs.retain(job => not catalog.jobs[job].any(id => rare.has(id)))
  }
}

// Returns the values of one axis that use the smallest share of their combinations, unless they're
// worth keeping. Each job has to have every axis.
fn rarest_values(catalog: Catalog, jobs: [JobId], names: [NameId]) -> Set<SettingId>? {
  tallies = names.map(name => {
    var counts = Map<SettingId, Int>()
    for job in jobs {
      counts.increment(catalog.lookup(job, name) else panic("a job lacks an axis"))
    }

    counts
  })

  // This is a float because the product may be far too large for an Int.
  var combinations = 1.0
  for counts in tallies { combinations *= F64(counts.size) }

  varied = tallies.filter(counts => counts.size > 1)
  counts = try varied.min_by(each => lowest(each) * each.size)
  uses = lowest(counts)

  // A rule of thumb: a value that many jobs share tends to need only a few broad exclusions, so it
  // can afford to leave more of its combinations unused.
  is_worth_it = 2.0 * F64(uses) * F64(uses) >= combinations / F64(counts.size)
  if is_worth_it and combinations <= max_combinations_per_job * F64(jobs.size) { return none }
  Set.of(counts.filter_map((id, count) => if count == uses { id } else { none }))
}

fn lowest(counts: Map<SettingId, Int>) -> Int {
  counts.values().min() else panic("an axis has a value")
}
