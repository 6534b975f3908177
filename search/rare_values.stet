// Takes values off their axes if few jobs have them. Such a value adds many combinations that have
// to be excluded, so its jobs are usually shorter when they're listed.

import ./catalog { Catalog, JobId, NameId, SettingId }

// A matrix may have this many combinations for each one that's wanted. That bounds the work, both
// here and for the service, and jobs any sparser are nearly always shorter when split or listed.
const max_combinations_per_job = 32.0

// Dropping one rare value may make just one more rare, all along a chain of thousands. So after
// this many rounds, each round takes a wider view of what's rare.
const careful_rounds = 32

pub type Policy =
  // A rare value is dropped if its jobs look cheaper to list than its exclusions.
  | drop_if_costly
  // It's only dropped if the matrix would otherwise have too many combinations.
  | keep

// Returns the `combined` jobs without those that had better be listed.
pub fn drop(
  catalog: Catalog,
  take combined: List<JobId>,
  names: [NameId],
  policy: Policy,
) -> List<JobId> {
  proved require catalog.all_have(combined, names)
  claim catalog.all_have(result, names)

  var rounds = 0
  while values_to_drop(catalog, combined, names, policy, rounds) is some(dropped) {
    invariant catalog.all_have(combined, names)
    invariant 0 <= rounds <= Size.max_items() - combined.size
    decreases combined.size

    size_before = combined.size
    combined.retain(job => not catalog.jobs[job].any(id => dropped.has(id)))

    // This shows that the loop ends even to a check that proves no claims, as `stet add` is.
    if combined.size == size_before { never }
    rounds += 1
  }

  combined
}

// Returns values that use the smallest share of their combinations, or nearly so after many rounds,
// if their jobs had better be listed. Each job has to have every axis.
fn values_to_drop(
  catalog: Catalog,
  jobs: [JobId],
  names: [NameId],
  policy: Policy,
  rounds_done: Size,
) -> Set<SettingId>? {
  proved require catalog.all_have(jobs, names)

  // Some job always has one of the values, so dropping them makes progress.
  claim if result is some(dropped) {
    any job in jobs {
      any id in catalog.jobs[job] { dropped.has(id) }
    }
  }

  tallies = names.map(name => tally(catalog, jobs, name))

  // This is a float because the product may be far too large for an Int.
  var combinations = 1.0
  for counts in tallies { combinations *= F64(counts.size) }

  varied = tallies.filter(counts => counts.size > 1)
  counts = try varied.min_by(each => i128(lowest(each)) * each.size)
  uses = lowest(counts)

  // A rule of thumb: a value that many jobs share tends to need only a few broad exclusions, so it
  // can afford to leave more of its combinations unused.
  is_worth_it = policy == :keep or 2.0 * F64(uses) * F64(uses) >= combinations / F64(counts.size)
  if is_worth_it and combinations <= max_combinations_per_job * F64(jobs.size) { return none }

  // With hundreds of flags that are each set in one job, a round for each axis would be too slow.
  tied = varied.filter(other => other.size == counts.size and lowest(other) == uses)
  prove tied.size > 0 and tallies.has(tied[0]) and lowest(tied[0]) == uses
  most_uses = i128(uses) + max(rounds_done - careful_rounds, 0)
  var rarest = Set<SettingId>()
  for done, other in tied.first_items(max(tied.size / 2, 1)) {
    invariant if done > 0 {
      any id, _ in tied[0] { rarest.has(id) }
    }

    rarest.extend(used_at_most(other, most_uses))
  }

  prove every id, _ in tied[0] {
    any job in jobs { catalog.jobs[job].has(id) }
  }

  rarest
}

fn used_at_most(counts: Map<SettingId, Int>, most: i128) -> List<SettingId> {
  claim every id, count in counts {
    if count <= most { result.has(id) }
  }

  counts.filter((_, count) => count <= most).keys()
}

// Counts the jobs that have each of the name's values.
fn tally(catalog: Catalog, jobs: [JobId], name: NameId) -> Map<SettingId, Int> {
  proved require catalog.all_have(jobs, [name])
  claim every id, _ in result {
    any job in jobs { catalog.jobs[job].has(id) }
  }

  var counts = Map<SettingId, Int>()
  for job in jobs { counts.increment(catalog.lookup(job, name) else never) }
  counts
}

fn lowest(counts: Map<SettingId, Int>) -> Int {
  proved require counts.size > 0
  claim any _, count in counts { count == result }

  counts.values().min() else never
}
