// Cuts the jobs into matrices afresh, and fills each to the limit. That leaves less to be spread
// over the others, which matters where a listed job would cost a matrix its axes.

import ./axes
import ./catalog { Catalog, JobId, SettingId }
import ./draft { Draft, are_in }
import ./fit
import ./partitions { Partition }

// Takes drafts for all of the catalog's jobs, and returns others for the same jobs.
pub fn recut(catalog: Catalog, drafts: [Draft], job_limit: Int) -> List<Draft> {
  proved require are_in(drafts, catalog), job_limit >= 1
  claim are_in(result, catalog)

  families(catalog, drafts).flat_map(family => cut(catalog, family, job_limit))
}

// Sorts a family along its axes, and cuts it wherever the limit falls.
fn cut(catalog: Catalog, family: [JobId], job_limit: Int) -> List<Draft> {
  proved require catalog.has_jobs(family), job_limit >= 1
  claim are_in(result, catalog)

  named = axes.candidates(catalog, family).filter(name => catalog.named_ids.has(name))
  names = axes.unnamed(catalog, family) + named
  in_order = family.sorted_by(job => catalog.select(job, names))
  partitions.cut_up(in_order, job_limit).map(part => fit.again(catalog, part.sorted(), []))
}

// Groups the jobs that can easily share a matrix. Of the names that the drafts have as axes, those
// in a group have the same ones, and the same lookalikes for them.
fn families(catalog: Catalog, drafts: [Draft]) -> Partition {
  proved require are_in(drafts, catalog)
  claim partitions.is_in(result, catalog)

  jobs = catalog.all_jobs()
  is_axis = Set.of(drafts.flat_map(draft => draft.axis_names(catalog)))
  awkward = awkward_settings(catalog, jobs)
  keys = jobs.map(job => {
    on_axes = catalog.jobs[job].filter(id => is_axis.has(catalog.name_of(id)))
    (on_axes.map(id => catalog.name_of(id)), on_axes.filter(id => awkward.has(id)))
  })

  partitions.grouped(jobs, keys)
}

// Returns the expressions, and the settings that would still have lookalikes without those.
fn awkward_settings(catalog: Catalog, jobs: [JobId]) -> Set<SettingId> {
  proved require catalog.has_jobs(jobs)

  var found = Set<SettingId>()
  for column in catalog.columns(jobs) {
    found.extend(column.values.filter(id => catalog.is_expression(id)))
    found.extend(catalog.lookalikes_among(column.values.filter(id => not found.has(id))))
  }

  found
}
