// Packs jobs into matrices that are filled to the limit. That leaves less to be poured into the
// others, which matters where a listed job would cost a matrix its axes.

import ../axes
import ../catalog { Catalog, JobId }
import ../draft { Draft, are_in }
import ../joining
import ../lookalikes
import ../partitions { Partition }

// Sorts the jobs along their axes, and starts a new matrix wherever the limit falls.
pub fn pack(catalog: Catalog, jobs: [JobId], job_limit: Int) -> List<Draft> {
  proved require catalog.has_jobs(jobs), job_limit >= 1
  claim are_in(result, catalog)

  sorted = catalog.sorted_along(jobs, axes.for_sorting(catalog, jobs))
  partitions.in_chunks(sorted, job_limit).map(part => joining.forced(catalog, [], part))
}

// Takes drafts for all of the catalog's jobs, and packs each family of those jobs by itself.
pub fn by_family(catalog: Catalog, drafts: [Draft], job_limit: Int) -> List<Draft> {
  proved require are_in(drafts, catalog), job_limit >= 1
  claim are_in(result, catalog)

  families(catalog, drafts).flat_map(family => pack(catalog, family, job_limit))
}

// Groups the jobs that can easily share a matrix. Of the names that the drafts have as axes, those
// in a group have the same ones, and the same lookalikes for them.
fn families(catalog: Catalog, drafts: [Draft]) -> Partition {
  proved require are_in(drafts, catalog)
  claim partitions.is_in(result, catalog)

  jobs = catalog.all_jobs()
  is_axis = Set.of(drafts.flat_map(draft => draft.axis_names(catalog)))
  set_aside = lookalikes.to_set_aside(catalog, jobs)
  keys = jobs.map(job => {
    on_axes = catalog.jobs[job].filter(id => is_axis.has(catalog.name_of(id)))
    (on_axes.map(id => catalog.name_of(id)), on_axes.filter(id => set_aside.has(id)))
  })

  partitions.grouped(jobs, keys)
}
