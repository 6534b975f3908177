// Cuts the jobs into matrices afresh, and fills each to the limit. That leaves less to be spread
// over the others, which matters where a listed job would cost a matrix its axes.

import ./axes
import ./catalog { Catalog, Entry, JobId, NameId }
import ./draft { Draft, are_in }
import ./joining
import ./lookalikes
import ./partitions { Partition }

// Takes drafts for all of the catalog's jobs, and returns others for the same jobs.
pub fn recut(catalog: Catalog, drafts: [Draft], job_limit: Int) -> List<Draft> {
  proved require are_in(drafts, catalog), job_limit >= 1
  claim are_in(result, catalog)

  families(catalog, drafts).flat_map(family => cut(catalog, family, job_limit))
}

// Cuts a family wherever the limit falls.
pub fn cut(catalog: Catalog, family: [JobId], job_limit: Int) -> List<Draft> {
  proved require catalog.has_jobs(family), job_limit >= 1
  claim are_in(result, catalog)

  parts = partitions.cut_up(along(catalog, family, axis_order(catalog, family)), job_limit)
  parts.map(part => joining.forced(catalog, [], part))
}

// Returns the axes to sort jobs by. The named ones come last, so that neighbors seldom agree on
// those.
pub fn axis_order(catalog: Catalog, jobs: [JobId]) -> List<NameId> {
  proved require catalog.has_jobs(jobs)

  named = axes.candidates(catalog, jobs).filter(name => catalog.named_ids.has(name))
  axes.unnamed(catalog, jobs) + named
}

// Sorts jobs by their values for these names.
pub fn along(catalog: Catalog, jobs: [JobId], names: [NameId]) -> List<JobId> {
  proved require catalog.has_jobs(jobs)
  claim catalog.has_jobs(result)

  var keyed = List<(Entry, JobId)>()
  for job in jobs { keyed.push((catalog.select(job, names), job)) }
  keyed.sorted().map(((_, job)) => job)
}

// Groups the jobs that can easily share a matrix. Of the names that the drafts have as axes, those
// in a group have the same ones, and the same lookalikes for them.
fn families(catalog: Catalog, drafts: [Draft]) -> Partition {
  proved require are_in(drafts, catalog)
  claim partitions.is_in(result, catalog)

  jobs = catalog.all_jobs()
  is_axis = Set.of(drafts.flat_map(draft => draft.axis_names(catalog)))
  set_aside = lookalikes.to_set_aside(catalog, jobs)
  keys = jobs.map(job => {
    on_axes = catalog.jobs[job].filter(id => is_axis.has(catalog.name_of(id)))
    (on_axes.map(id => catalog.name_of(id)), on_axes.filter(id => set_aside.has(id)))
  })

  partitions.grouped(jobs, keys)
}
