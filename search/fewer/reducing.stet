// Looks for the shortest way to make do with fewer matrices than the search would like. It goes in
// three stages:
//
// 1. Start. The search's own drafts are one start, and each `FreshStart` that suits the jobs is
//    another. Any of them may have too many matrices.
// 2. Squeeze. Each start is brought down to the number allowed, by pairing matrices up and by
//    pouring the jobs of some into the others. The shortest result goes on.
// 3. Refine. Its longest matrices are shortened one by one.
//
// The stages are greedy, so they sometimes do better with less room. If more than the fewest
// matrices are allowed, they're also run for the fewest.

import ../axes
import ../blocks
import ../catalog { Catalog }
import ../draft { Draft, are_in, shorter }
import ../fit { Batch }
import ../refining
import ./packing
import ./pairing
import ./pouring
import ./rows

// Refining is slow, so it's only done for this many of the longest matrices.
const max_refined = 16

// Takes the search's drafts for all of the catalog's jobs. Returns at most `most` drafts, which
// have the same jobs if that many can hold them.
pub fn reduce(catalog: Catalog, found: [Draft], job_limit: Int, most: Size) -> List<Draft> {
  proved require are_in(found, catalog), job_limit >= 1
  claim are_in(result, catalog)

  best = run_stages(catalog, found, job_limit, most)
  fewest = catalog.jobs.size.ceil_div(job_limit)
  if most <= fewest { return best }
  shorter(catalog, best, run_stages(catalog, found, job_limit, fewest))
}

fn run_stages(catalog: Catalog, found: [Draft], job_limit: Int, most: Size) -> List<Draft> {
  proved require are_in(found, catalog), job_limit >= 1
  claim are_in(result, catalog)

  var best = squeezed(catalog, found, job_limit, most)
  for method in FreshStart.all {
    start = method.drafts(catalog, found, job_limit, most) else continue
    best = shorter(catalog, best, squeezed(catalog, start, job_limit, most))
  }

  with_longest_refined(catalog, best)
}

// ## Stage 1: Start

// The ways to divide the jobs afresh. In a tie, the search's own drafts win, and then the earliest
// of these.
type FreshStart =
  // For any list: full matrices of jobs that are alike.
  | families
  // For a list that's mostly a grid: its axes cut into even pieces, if that gives few enough
  // blocks.
  | blocks
  // For a grid with lookalikes on an axis: matrices in which no entry has to name that axis.
  | rows

// Returns none if this way doesn't suit the jobs.
fn FreshStart.drafts(
  self,
  catalog: Catalog,
  found: [Draft],
  job_limit: Int,
  most: Size,
) -> List<Draft>? {
  proved require are_in(found, catalog), job_limit >= 1
  claim if result is some(drafts) { are_in(drafts, catalog) }

  match self {
    :families => packing.by_family(catalog, found, job_limit)
    :blocks => blocks.for_all_jobs(catalog, job_limit, most)
    :rows => rows.for_all_jobs(catalog, job_limit, most)
  }
}

// ## Stage 2: Squeeze

// Joining whole matrices is usually cheaper than pouring them, but may use up the best room.
fn squeezed(catalog: Catalog, drafts: [Draft], job_limit: Int, most: Size) -> List<Draft> {
  proved require are_in(drafts, catalog), job_limit >= 1
  claim are_in(result, catalog)

  poured = pouring.pour(catalog, drafts, job_limit, most)
  paired = pairing.pair_up(catalog, drafts, job_limit, most)
  if paired.size == drafts.size { return poured }
  shorter(catalog, poured, pouring.pour(catalog, paired, job_limit, most))
}

// ## Stage 3: Refine

fn with_longest_refined(catalog: Catalog, drafts: [Draft]) -> List<Draft> {
  proved require are_in(drafts, catalog)
  claim are_in(result, catalog)

  by_size = drafts.map(draft => (draft.size(catalog), draft)).sorted_by(((size, _)) => -size)
  var found = List<Draft>()
  for i, (_, draft) in by_size {
    found.push(if i < max_refined { refined(catalog, draft) } else { draft })
  }

  found
}

// Returns the draft, or a shorter one for the same jobs.
fn refined(catalog: Catalog, take draft: Draft) -> Draft {
  proved require draft.is_in(catalog)
  claim result.is_in(catalog)

  jobs = draft.jobs()
  names = if draft.axes.is_empty() { axes.guess(catalog, jobs) } else { draft.axis_names(catalog) }
  draft.improve(catalog, refining.refine(catalog, Batch.inseparable(jobs), names))
  draft
}
