// Joins matrices that splitting left apart, such as the odd jobs of several families.

import ./catalog { Catalog }
import ./draft { Draft }
import ./fit

// A matrix is tried with only this many others, so that the work doesn't grow with their square.
const max_partners = 8

// Returns drafts for the same jobs, with pairs joined wherever that's shorter and within the limit.
pub fn merge(catalog: Catalog, take drafts: List<Draft>, job_limit: Int) -> List<Draft> {
  drafts.sort_by(draft => -draft.job_count())
  var merged = List<Draft>()
  for draft in take drafts {
    var best: (Int, Draft)? = none, best_saving = 0.0, tried = 0
    for i, partner in reverse merged {
      if tried == max_partners { break }
      if partner.job_count() + draft.job_count() > job_limit { continue }

      tried += 1
      joined = join(catalog, partner, draft)
      saving = partner.size(catalog) + draft.size(catalog) - joined.size(catalog)
      if saving > best_saving {
        best = (i, joined)
        best_saving = saving
      }
    }

    if best is some((i, joined)) { merged[i] = joined } else { merged.push(draft) }
  }

  merged
}

fn join(catalog: Catalog, first: Draft, second: Draft) -> Draft {
  jobs = (first.jobs() + second.jobs()).sorted()
  var best = fit.quickly(catalog, jobs)
  best.improve(catalog, fit.on_axes(catalog, jobs, first.axis_names(catalog)))
  best.improve(catalog, fit.on_axes(catalog, jobs, second.axis_names(catalog)))
  best
}
