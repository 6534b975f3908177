// Joins matrices in pairs although that lengthens the text, starting with those that add the least.

import ../catalog { Catalog, JobId, TextSize }
import ../draft { Draft, are_in }
import ../joining

// Each matrix is tried with only a few of those after it, so that the work doesn't grow with their
// square. It gets more partners while there are fewer pairs than this in all.
const least_partners = 2
const few_pairs = 64

// It looks no further than this for partners that are within the limit.
const max_distance = 64

// Each round joins this share of the pairs that are still needed. So a few are chosen one by one,
// and thousands still take few rounds.
const share_per_round = 4

// The positions of two drafts, and the bytes that joining them would add.
data Pair { first: Int, second: Int, cost: TextSize }

// Drafts only grow, so their first job and their number of jobs tell them apart across rounds.
type DraftKey = (JobId?, Int)

// Returns drafts for the same jobs. There are more than `most` only if it finds no more pairs that
// are within the limit.
pub fn pair_up(
  catalog: Catalog,
  take drafts: List<Draft>,
  job_limit: Int,
  most: Size,
) -> List<Draft> {
  proved require are_in(drafts, catalog)
  claim are_in(result, catalog)

  var costs = Map<(DraftKey, DraftKey), TextSize>()
  while drafts.size > most {
    decreases drafts.size

    sorted = by_likeness(catalog, drafts)
    pairs = cheapest_first(catalog, sorted, job_limit, edit costs)
    fewer = join_first(catalog, sorted, pairs, (drafts.size - most).ceil_div(share_per_round))
    if fewer.size >= drafts.size { break }
    drafts = fewer
  }

  drafts
}

// Sorts the drafts so that those which are likely to be cheap to join are neighbors.
fn by_likeness(catalog: Catalog, drafts: [Draft]) -> List<Draft> {
  proved require are_in(drafts, catalog)
  claim are_in(result, catalog)

  keyed = drafts.map(draft => ((draft.axis_names(catalog), draft.jobs()), draft))
  keyed.sorted_by(((key, _)) => key).map(((_, draft)) => draft)
}

// Returns pairs of neighbors that are within the limit.
fn cheapest_first(
  catalog: Catalog,
  drafts: [Draft],
  job_limit: Int,
  edit costs: Map<(DraftKey, DraftKey), TextSize>,
) -> List<Pair> {
  proved require are_in(drafts, catalog)
  claim are_within(result, drafts.size)

  keys = drafts.map(draft => (draft.jobs().min(), draft.job_count()))
  var pairs = List<Pair>()
  for first, draft in drafts {
    invariant are_within(pairs, drafts.size)

    var tried = 0
    for second in first + 1..min(first + 1 + max_distance, drafts.size) {
      if tried >= max(few_pairs / drafts.size, least_partners) { break }

      partner = drafts[second]
      if draft.job_count() + partner.job_count() > job_limit { continue }

      tried += 1
      cost = costs.get_or_insert_by((keys[first], keys[second]), () => {
        joined = joining.forced(catalog, [copy draft, copy partner])
        joined.size(catalog) - draft.size(catalog) - partner.size(catalog)
      })

      pairs.push(Pair { first, second, cost })
    }
  }

  pairs.sorted_by(pair => pair.cost)
}

// Joins up to `count` of the pairs, in order, and skips any that shares a draft with an earlier
// one.
fn join_first(catalog: Catalog, drafts: [Draft], pairs: [Pair], count: Int) -> List<Draft> {
  proved require are_in(drafts, catalog), are_within(pairs, drafts.size)
  claim are_in(result, catalog)

  var found = List<Draft>(), used = Set<Int>()
  for pair in pairs {
    invariant are_in(found, catalog)

    if found.size == count { break }
    if used.has(pair.first) or used.has(pair.second) { continue }

    used.extend([pair.first, pair.second])
    found.push(joining.forced(catalog, [drafts[pair.first], drafts[pair.second]]))
  }

  for i, draft in drafts {
    invariant are_in(found, catalog)

    if not used.has(i) { found.push(draft) }
  }

  found
}

spec fn are_within(pairs: [Pair], draft_count: Int) -> Bool {
  every pair in pairs {
    0 <= pair.first < draft_count and 0 <= pair.second < draft_count
  }
}
