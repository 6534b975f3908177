// Makes one attempt to fit jobs into one matrix, by choosing which of them are combinations of the
// axes. refining.stet compares many such attempts.

import ./axes
import ./catalog { Catalog, JobId, NameId }
import ./draft { Draft }
import ./layout
import ./lookalikes
import ./odd_jobs
import ./rare_values

// Jobs that are to be fitted into one matrix.
pub type Batch { pub readonly jobs: [JobId], can_be_split: Bool }

// The search may yet split these jobs, which is usually the best way to part their lookalikes.
pub fn Batch.new(jobs: [JobId]) -> Batch { Batch { jobs, can_be_split: true } }

// These jobs have to share a matrix, so it's also worth trying to list those that have lookalikes.
pub fn Batch.inseparable(jobs: [JobId]) -> Batch { Batch { jobs, can_be_split: false } }

// Uses the likeliest axes.
pub fn quickly(catalog: Catalog, jobs: [JobId]) -> Draft {
  proved require catalog.has_jobs(jobs)
  claim result.is_in(catalog)

  on_axes(catalog, Batch(jobs), axes.guess(catalog, jobs))
}

// Returns a matrix with these axes, or else a plain list if that's as short.
pub fn on_axes(
  catalog: Catalog,
  batch: Batch,
  names: [NameId],
  rare: rare_values.Policy = :drop_if_costly,
) -> Draft {
  proved require catalog.has_jobs(batch.jobs)
  claim result.is_in(catalog), catalog.all_have(result.combined, names)

  jobs = batch.jobs
  var best = Draft { listed: jobs }, combinable = layout.combinable(catalog, jobs, names)

  // Named axes can't be swapped for others without lookalikes, so listing is always tried then.
  if not batch.can_be_split or catalog.has_named_axes() {
    clear = lookalikes.jobs_without_any(catalog, jobs, names, combinable)
    if clear.size < combinable.size {
      best.improve(catalog, combining(catalog, jobs, names, clear, rare))
    }
  }

  best.improve(catalog, combining(catalog, jobs, names, combinable, rare))
  best
}

// Makes combinations of the candidates, apart from those that are rare or odd, and lists the rest.
fn combining(
  catalog: Catalog,
  jobs: [JobId],
  names: [NameId],
  take candidates: List<JobId>,
  rare: rare_values.Policy,
) -> Draft {
  proved require catalog.has_jobs(jobs), catalog.all_have(candidates, names)
  claim result.is_in(catalog), catalog.all_have(result.combined, names)

  combined = rare_values.drop(catalog, candidates, names, rare)
  odd_jobs.shorten(catalog, layout.lay_out(catalog, jobs, names, combined), names)
}
