// Looks for the shortest single matrix for some jobs. That takes many times as long as one fit, so
// it's kept for the jobs that are likely to end up as one matrix.

import ./axes
import ./catalog { Catalog, NameId }
import ./draft { Draft }
import ./fit { Batch }
import ./restoring

// Each trial fits all of the jobs again, so jobs with very many settings don't get one for each.
const max_axis_trials = 24

// Starts from these axes, and keeps making changes while they shorten the matrix.
pub fn refine(catalog: Catalog, batch: Batch, first_axes: [NameId]) -> Draft {
  proved require catalog.has_jobs(batch.jobs)
  claim result.is_in(catalog)

  names = better_axes(catalog, batch, first_axes)
  var best = restoring.shorten(catalog, fit.on_axes(catalog, batch, names), names)
  with_rare = fit.on_axes(catalog, batch, names, rare: :keep)
  best.improve(catalog, restoring.shorten(catalog, with_rare, names))
  best
}

// Tries adding or removing one axis at a time. Other names may then gain or lose their places.
fn better_axes(catalog: Catalog, batch: Batch, first_axes: [NameId]) -> List<NameId> {
  proved require catalog.has_jobs(batch.jobs)

  if catalog.has_named_axes() { return first_axes }

  var names = copy first_axes
  var best = fit.on_axes(catalog, batch, names)
  var allowed = axes.candidates(catalog, batch.jobs)
  for name in allowed.first_items(max_axis_trials).list() {
    others = allowed.filter(other => other != name)
    is_axis = names.has(name)
    trial = if is_axis {
      axes.independent(catalog, batch.jobs, others)
    } else {
      axes.independent(catalog, batch.jobs, names, beside: [name])
    }

    if best.improve(catalog, fit.on_axes(catalog, batch, trial)) {
      names = trial
      if is_axis { allowed = others }
    }
  }

  names
}
