// Makes a last try to give a plain list the axes that the caller named. Those name its jobs, so
// they're worth having even where they save next to nothing.

import ./catalog { Catalog, JobId, NameId }
import ./draft { Draft }
import ./fit { Batch }
import ./layout
import ./lookalikes
import ./partitions
import ./refining

// Returns the draft, or one for the same jobs that has the named axes and is no longer.
pub fn with_named_axes(catalog: Catalog, take draft: Draft) -> Draft {
  proved require draft.is_in(catalog)
  claim result.is_in(catalog)

  jobs = draft.jobs()
  names = catalog.named_ids
  draft.improve(catalog, refining.refine(catalog, Batch(jobs), names))

  // However sparse the jobs are, one of them or a row of them needs no exclusions.
  clear = lookalikes.jobs_without_any(catalog, jobs, names, layout.combinable(catalog, jobs, names))
  barest_first = clear.map(job => (catalog.jobs[job].size, job)).sorted().map(((_, job)) => job)
  draft.improve(catalog, layout.lay_out(catalog, jobs, names, barest_first.first_items(1)))
  draft.improve(
    catalog,
    layout.lay_out(catalog, jobs, names, longest_row(catalog, barest_first, names)),
  )
  draft
}

// Returns as many of the jobs as differ on only one of these axes.
fn longest_row(catalog: Catalog, jobs: [JobId], names: [NameId]) -> List<JobId> {
  proved require catalog.has_jobs(jobs)
  claim every job in result { jobs.has(job) }

  var longest = List<JobId>()
  for name in names {
    others = names.filter(other => other != name)
    rows = partitions.grouped(jobs, jobs.map(job => catalog.select(job, others)))
    if rows.max_by(row => row.size) is some(row) and row.size > longest.size { longest = row }
  }

  longest
}
