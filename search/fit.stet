// Fits jobs into one short matrix.

import ./axes
import ./catalog { Catalog, JobId, NameId }
import ./draft { Draft }
import ./layout
import ./lookalikes
import ./odd_jobs
import ./rare_values
import ./restoring

// Each trial fits all of the jobs again, so jobs with very many settings don't get one for each.
const max_axis_trials = 24

// Makes one attempt, on the likeliest axes.
pub fn quickly(catalog: Catalog, jobs: [JobId]) -> Draft {
  proved require catalog.has_jobs(jobs)
  claim result.is_in(catalog)

  on_axes(catalog, jobs, axes.guess(catalog, jobs))
}

// Starts from these axes, and keeps making changes while they shorten the matrix.
pub fn thoroughly(
  catalog: Catalog,
  jobs: [JobId],
  first_axes: [NameId],
  lists_lookalikes: Bool = false,
) -> Draft {
  proved require catalog.has_jobs(jobs)
  claim result.is_in(catalog)

  names = better_axes(catalog, jobs, first_axes, lists_lookalikes)
  var best = restoring.shorten(
    catalog,
    on_axes(catalog, jobs, names, lists_lookalikes: lists_lookalikes),
    names,
  )
  with_rare = on_axes(catalog, jobs, names, rare: :keep, lists_lookalikes: lists_lookalikes)
  best.improve(catalog, restoring.shorten(catalog, with_rare, names))
  best
}

// Returns the draft, or a shorter one for the same jobs.
pub fn polish(catalog: Catalog, take draft: Draft) -> Draft {
  proved require draft.is_in(catalog)
  claim result.is_in(catalog)

  jobs = draft.jobs()
  names = if draft.axes.is_empty() { axes.guess(catalog, jobs) } else { draft.axis_names(catalog) }
  draft.improve(catalog, thoroughly(catalog, jobs, names, lists_lookalikes: true))
  draft
}

// Returns a matrix with these axes, or else a plain list if that's as short. Lookalikes that an
// entry would name are usually best split up. Where that may not be done, `lists_lookalikes` also
// tries taking them off the axes. That's always tried if the caller named the axes.
pub fn on_axes(
  catalog: Catalog,
  jobs: [JobId],
  names: [NameId],
  rare: rare_values.Policy = :drop_if_costly,
  lists_lookalikes: Bool = false,
) -> Draft {
  proved require catalog.has_jobs(jobs)
  claim result.is_in(catalog), catalog.all_have(result.combined, names)

  var best = Draft { listed: jobs }, combinable = layout.combinable(catalog, jobs, names)
  if lists_lookalikes or catalog.has_named_axes() {
    clear = lookalikes.jobs_without_any(catalog, jobs, names, combinable)
    if clear.size < combinable.size {
      best.improve(catalog, combining(catalog, jobs, names, clear, rare))
    }
  }

  best.improve(catalog, combining(catalog, jobs, names, combinable, rare))
  best
}

// Makes combinations of the candidates, apart from those that are rare or odd, and lists the rest.
fn combining(
  catalog: Catalog,
  jobs: [JobId],
  names: [NameId],
  take candidates: List<JobId>,
  rare: rare_values.Policy,
) -> Draft {
  proved require catalog.has_jobs(jobs), catalog.all_have(candidates, names)
  claim result.is_in(catalog), catalog.all_have(result.combined, names)

  combined = rare_values.drop(catalog, candidates, names, rare)
  odd_jobs.shorten(catalog, layout.lay_out(catalog, jobs, names, combined), names)
}

// Tries adding or removing one axis at a time. Other names may then gain or lose their places.
fn better_axes(
  catalog: Catalog,
  jobs: [JobId],
  first_axes: [NameId],
  lists_lookalikes: Bool,
) -> List<NameId> {
  proved require catalog.has_jobs(jobs)

  if catalog.has_named_axes() { return first_axes }

  var names = copy first_axes
  var best = on_axes(catalog, jobs, names, lists_lookalikes: lists_lookalikes)
  var allowed = axes.candidates(catalog, jobs)
  for name in allowed.first_items(max_axis_trials).list() {
    others = allowed.filter(other => other != name)
    is_axis = names.has(name)
    trial = if is_axis {
      axes.independent(catalog, jobs, others)
    } else {
      axes.independent(catalog, jobs, names, beside: [name])
    }

    if best.improve(catalog, on_axes(catalog, jobs, trial, lists_lookalikes: lists_lookalikes)) {
      names = trial
      if is_axis { allowed = others }
    }
  }

  names
}
