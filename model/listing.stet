// The plain way to write jobs, with no axes. It's proved right, so it can stand in for an answer of
// the search that's wrong or longer.

import ./choices
import ./lookalikes
import ./matrix { Matrix, Settings, combinations, expand_all, has_no_repeats }
import ./verify
import ./yaml

// Returns the proposed matrices if they pass the check, are as the caller chose, and are no longer
// than a plain list of the jobs. Otherwise it returns that list.
pub fn choose(
  take proposed: List<Matrix>,
  wanted: [Settings],
  job_limit: Int,
  most: Int = Int.max_value(),
  axes: [Text] = [],
) -> List<Matrix> {
  require job_limit >= 1, most >= wanted.size.ceil_div(job_limit)
  proved require has_no_repeats(wanted), every job in wanted { not job.is_empty() }
  proved require axes.is_empty() or every job in wanted { choices.is_in_order(job, axes) }

  claim result.size <= most, every matrix in result { choices.follows(matrix, axes) }
  claim every matrix in result {
    if matrix.expand() returns found { 1 <= found.size <= job_limit }
  }

  claim every matrix in result {
    if matrix.expand() returns found and combinations(matrix.axes) returns all {
      all.size <= 32 * found.size
    }
  }

  claim every matrix in result {
    yaml.is_writable(matrix) and lookalikes.is_unmistakable(matrix)
  }

  claim if expand_all(result) returns found { verify.is_each_once(found, wanted) }
  claim yaml.documents(result).size <= yaml.documents(plain_list(wanted, job_limit)).size

  is_right = proposed.size <= most
    and proposed.all(matrix => choices.is_followed(matrix, axes))
    and verify.is_exact(proposed, wanted, job_limit)
  plain = plain_list(wanted, job_limit)
  if is_right and yaml.documents(proposed).size <= yaml.documents(plain).size { return proposed }
  plain
}

// Lists the jobs in order as additions, in as few matrices as the limit allows.
pub fn plain_list(jobs: [Settings], job_limit: Int) -> List<Matrix> {
  require job_limit >= 1

  claim identical(result.flat_map(matrix => matrix.include), jobs)
  claim every matrix in result {
    matrix.axes.is_empty() and matrix.exclude.is_empty() and 1 <= matrix.include.size <= job_limit
  }

  claim every matrix in result {
    every job in matrix.include { jobs.has(job) }
  }

  claim result.size == jobs.size.ceil_div(job_limit)
  claim every i in 0..result.size - 1 { result[i].include.size == job_limit }

  var matrices = List<Matrix>(), done = 0
  while done < jobs.size {
    invariant (matrices.size - 1) * job_limit < done
      and done == min(matrices.size * job_limit, jobs.size)
    invariant every i, matrix in matrices {
      matrix.include.size == job_limit or (i == matrices.size - 1 and done == jobs.size)
    }

    part = jobs[done..].first_items(job_limit)
    matrices.push(Matrix { include: part })
    done += part.size
  }

  matrices
}
