// Looks for the shortest way to make do with fewer matrices than the search would like.

import ./catalog { Catalog }
import ./draft { Draft, are_in, shorter }
import ./fit
import ./pairing
import ./pouring

// A thorough fit takes many times as long as a quick one, so only the longest matrices get one.
const max_polished = 16

// Returns at most `most` drafts, which have the same jobs if that many can hold them.
pub fn reduce(catalog: Catalog, drafts: [Draft], job_limit: Int, most: Size) -> List<Draft> {
  proved require are_in(drafts, catalog), job_limit >= 1
  claim are_in(result, catalog)

  paired = pairing.join(catalog, drafts, job_limit, most)
  polished(
    catalog,
    shorter(
      catalog,
      pouring.pour(catalog, paired, job_limit, most),
      pouring.pour(catalog, drafts, job_limit, most),
    ),
  )
}

fn polished(catalog: Catalog, take drafts: List<Draft>) -> List<Draft> {
  proved require are_in(drafts, catalog)
  claim are_in(result, catalog)

  drafts.sort_by(draft => -draft.size(catalog))
  for i in 0..min(drafts.size, max_polished) {
    invariant are_in(drafts, catalog) and drafts.size == (old drafts).size

    drafts[i] = fit.polish(catalog, drafts[i])
  }

  drafts
}
