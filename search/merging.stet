// Joins matrices that splitting left apart, such as the odd jobs of several families.

import ./catalog { Catalog }
import ./draft { Draft, are_in }
import ./joining

// A matrix is tried with only this many others, so that the work doesn't grow with their square.
const max_partners = 8

// Returns drafts for the same jobs, with pairs joined wherever that's shorter and within the limit.
pub fn merge(catalog: Catalog, take drafts: List<Draft>, job_limit: Int) -> List<Draft> {
  proved require are_in(drafts, catalog)
  claim are_in(result, catalog)

  drafts.sort_by(draft => -draft.job_count())
  var merged = List<Draft>()
  for draft in take drafts {
    invariant are_in(merged, catalog)

    var best: (Int, Draft)? = none, best_saving = 0.0, tried = 0
    for i, partner in reverse merged {
      invariant if best is some((at, found)) { 0 <= at < merged.size and found.is_in(catalog) }

      if tried == max_partners { break }
      if partner.job_count() + draft.job_count() > job_limit { continue }

      tried += 1
      joined = joining.voluntary(catalog, partner, draft)
      saving = partner.size(catalog) + draft.size(catalog) - joined.size(catalog)
      if saving > best_saving {
        best = (i, joined)
        best_saving = saving
      }
    }

    if best is some((i, joined)) { merged[i] = joined } else { merged.push(draft) }
  }

  merged
}
