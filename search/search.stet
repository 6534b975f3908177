// Looks for short matrices that give the wanted jobs, by splitting them for as long as that helps
// or the job limit requires it.
//
// partitions.stet and blocks.stet suggest the splits, and fit.stet weighs each part as one matrix.
// A part that's split no further gets its matrix from refining.stet, and merging.stet then joins
// any that are shorter together. If the caller allows fewer matrices, fewer/reducing.stet goes on
// from there.

import ../model/canonical { Job }
import ../model/matrix { Matrix }
import ./axes
import ./blocks
import ./catalog { Catalog, JobId, TextSize }
import ./draft { Draft, are_in, shorter }
import ./fit { Batch }
import ./last_try
import ./merging
import ./partitions
import ./fewer/reducing
import ./refining

// Splitting off a few jobs at a time could take as many levels as there are jobs. Below this
// level, jobs are only divided into chunks that fit the limit.
const max_levels = 16

type Levels = Int where 0 <= it <= max_levels

// What the search found, with as many matrices as it liked.
pub type Proposal { catalog: Catalog, drafts: List<Draft>, job_limit: Int } where job_limit >= 1
  claim are_in(@drafts, @catalog)

pub fn propose(wanted: [Job], job_limit: Int, named_axes: [Text] = []) -> Proposal {
  require job_limit >= 1

  catalog = Catalog(wanted, named_axes)
  if wanted.is_empty() { return Proposal { catalog, drafts: [], job_limit } }

  var drafts = arrange(catalog, catalog.all_jobs(), job_limit, max_levels)

  // The search goes by guesses, and a full grid must never be longer than its blocks.
  if blocks.for_all_jobs(catalog, job_limit) is some(in_blocks) {
    drafts = shorter(catalog, drafts, in_blocks)
  }

  Proposal { catalog, drafts, job_limit }
}

pub fn Proposal.matrices(self) -> List<Matrix> { to_matrices(@catalog, @drafts) }

// Searches on for a way to give the same jobs with no more than this many matrices.
pub fn Proposal.reduced_to(self, most: Size) -> List<Matrix> {
  to_matrices(@catalog, reducing.reduce(@catalog, @drafts, @job_limit, most))
}

fn to_matrices(catalog: Catalog, drafts: [Draft]) -> List<Matrix> {
  proved require are_in(drafts, catalog)

  drafts.sorted_by(draft => draft.jobs()).map(draft => {
    if catalog.has_named_axes() and draft.axes.is_empty() {
      last_try.with_named_axes(catalog, draft).to_matrix(catalog)
    } else {
      draft.to_matrix(catalog)
    }
  })
}

fn arrange(catalog: Catalog, jobs: [JobId], job_limit: Int, levels: Levels) -> List<Draft> {
  proved require catalog.has_jobs(jobs), job_limit >= 1
  decreases levels
  claim are_in(result, catalog)

  if levels == 0 {
    return partitions.in_chunks(jobs, job_limit).map(part => fit.quickly(catalog, part))
  }

  names = axes.guess(catalog, jobs)
  whole = fit.on_axes(catalog, Batch(jobs), names)
  is_within_limit = jobs.size <= job_limit
  if is_within_limit and whole.is_only_axes() { return [whole] }

  var suggestions = partitions.suggest(catalog, jobs, whole, names, job_limit)
  if not is_within_limit and blocks.divide(catalog, whole, job_limit) is some(parts) {
    // They win a tie, since they leave the least to search.
    suggestions.insert(0, parts)
  }

  sizes = suggestions.map(parts => parts.sum(part => estimate(catalog, part, job_limit)))
  if is_within_limit and sizes.all(size => size >= whole.size(catalog)) {
    return [refining.refine(catalog, Batch(jobs), names)]
  }

  best = sizes.find_min_by(size => size) else never

  // allow(deep-input): it goes at most max_levels deep.
  pieces = suggestions[best].flat_map(part => arrange(catalog, part, job_limit, levels - 1))
  split = merging.merge(catalog, pieces, job_limit)
  if is_within_limit {
    shorter(catalog, [refining.refine(catalog, Batch(jobs), names)], split)
  } else {
    split
  }
}

// Guesses the size of the jobs' text. If they need several matrices, each repeats the axes, or
// just pieces of them if the jobs can be cut into blocks.
fn estimate(catalog: Catalog, jobs: [JobId], job_limit: Int) -> TextSize {
  proved require catalog.has_jobs(jobs), job_limit >= 1

  draft = fit.quickly(catalog, jobs)
  more_matrices = (jobs.size - 1) / job_limit
  if more_matrices == 0 { return draft.size(catalog) }

  repeated = F64(more_matrices) * Draft { axes: draft.axes }.size(catalog)
  draft.size(catalog) + min(repeated, blocks.added_size(catalog, draft, job_limit) else repeated)
}
