// Puts the jobs of several drafts into one matrix. There are two ways, for two kinds of caller.
//
// The search tries many joins at every level, and keeps only those that shorten the text. So a
// voluntary join has to be quick, and loses nothing by a poor answer, since the drafts then stay
// apart. To make do with fewer matrices, some join has to be kept however long it is. So a forced
// join tries more axes, and lists the jobs of lookalikes if that lets the others keep theirs.

import ./axes
import ./catalog { Catalog, JobId, NameId }
import ./draft { Draft, are_in }
import ./fit { Batch }
import ./layout
import ./lookalikes

// Tries the likeliest axes, and those of each draft.
pub fn voluntary(catalog: Catalog, first: Draft, second: Draft) -> Draft {
  proved require first.is_in(catalog), second.is_in(catalog)
  claim result.is_in(catalog)

  jobs = (first.jobs() + second.jobs()).sorted()
  var best = fit.quickly(catalog, jobs)
  best.improve(catalog, fit.on_axes(catalog, Batch(jobs), first.axis_names(catalog)))
  best.improve(catalog, fit.on_axes(catalog, Batch(jobs), second.axis_names(catalog)))
  best
}

// Joins the drafts and any loose jobs. Besides the likely axes, it tries those of each draft, both
// with just the combinations that the draft had, and with any that fit.
pub fn forced(catalog: Catalog, drafts: [Draft], loose_jobs: [JobId] = []) -> Draft {
  proved require are_in(drafts, catalog), catalog.has_jobs(loose_jobs)
  claim result.is_in(catalog)

  jobs = (drafts.flat_map(draft => draft.jobs()) + loose_jobs).sorted()
  var best = Draft { listed: jobs }, trials = likely_axes(catalog, jobs)
  for draft in drafts {
    if draft.axes.is_empty() { continue }

    names = draft.axis_names(catalog)
    was_combined = Set.of(draft.combined)
    combined = layout.combinable(catalog, jobs, names).filter(job => was_combined.has(job))
    best.improve(catalog, layout.lay_out(catalog, jobs, names, combined))
    trials.put(names)
  }

  for names in trials {
    best.improve(catalog, fit.on_axes(catalog, Batch.inseparable(jobs), names))
  }

  best
}

// Returns the guess, and variations that may get around lookalikes and odd jobs. Each is sorted.
fn likely_axes(catalog: Catalog, jobs: [JobId]) -> Set<List<NameId>> {
  proved require catalog.has_jobs(jobs)

  guess = axes.guess(catalog, jobs).sorted()
  if catalog.has_named_axes() { return Set.of([guess]) }

  with_lookalikes = lookalikes.names_with_any(catalog, jobs)
  clear = guess.filter(name => not with_lookalikes.has(name))
  Set.of([guess, clear, axes.widened(catalog, jobs, guess).sorted()])
}
