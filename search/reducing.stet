// Looks for the shortest way to make do with fewer matrices than the search would like.

import ./axes
import ./blocks
import ./catalog { Catalog }
import ./draft { Draft, are_in, shorter }
import ./fit { Batch }
import ./packing
import ./pairing
import ./pouring
import ./refining
import ./rows

// Refining is slow, so it's only done for this many of the longest matrices.
const max_refined = 16

// Returns at most `most` drafts, which have the same jobs if that many can hold them.
pub fn reduce(catalog: Catalog, drafts: [Draft], job_limit: Int, most: Size) -> List<Draft> {
  proved require are_in(drafts, catalog), job_limit >= 1
  claim are_in(result, catalog)

  as_found = squeezed(catalog, drafts, job_limit, most)
  afresh = squeezed(catalog, packing.by_family(catalog, drafts, job_limit), job_limit, most)
  var best = shorter(catalog, as_found, afresh)
  if blocks.for_all_jobs(catalog, job_limit, most) is some(cut) {
    best = shorter(catalog, best, squeezed(catalog, cut, job_limit, most))
  }

  if rows.for_all_jobs(catalog, job_limit, most) is some(cut) {
    best = shorter(catalog, best, squeezed(catalog, cut, job_limit, most))
  }

  with_longest_refined(catalog, best)
}

// Joining whole matrices is usually cheaper than spreading them, but may use up the best room.
fn squeezed(catalog: Catalog, drafts: [Draft], job_limit: Int, most: Size) -> List<Draft> {
  proved require are_in(drafts, catalog), job_limit >= 1
  claim are_in(result, catalog)

  poured = pouring.pour(catalog, drafts, job_limit, most)
  paired = pairing.pair_up(catalog, drafts, job_limit, most)
  if paired.size == drafts.size { return poured }
  shorter(catalog, poured, pouring.pour(catalog, paired, job_limit, most))
}

fn with_longest_refined(catalog: Catalog, drafts: [Draft]) -> List<Draft> {
  proved require are_in(drafts, catalog)
  claim are_in(result, catalog)

  by_size = drafts.map(draft => (draft.size(catalog), draft)).sorted_by(((size, _)) => -size)
  var found = List<Draft>()
  for i, (_, draft) in by_size {
    found.push(if i < max_refined { refined(catalog, draft) } else { draft })
  }

  found
}

// Returns the draft, or a shorter one for the same jobs.
fn refined(catalog: Catalog, take draft: Draft) -> Draft {
  proved require draft.is_in(catalog)
  claim result.is_in(catalog)

  jobs = draft.jobs()
  names = if draft.axes.is_empty() { axes.guess(catalog, jobs) } else { draft.axis_names(catalog) }
  draft.improve(catalog, refining.refine(catalog, Batch.inseparable(jobs), names))
  draft
}
