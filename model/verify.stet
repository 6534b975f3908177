// The check that every plan has to pass before a caller gets it.

import ./canonical { Job, sorted_job }
import ./matrix { Matrix }

// Whether the matrices give each wanted job once and no others, and each keeps to the limit.
// `wanted` has to be sorted, with no repeats.
pub fn is_exact(matrices: [Matrix], wanted: [Job], job_limit: Int) -> Bool {
  var found = List<Job>()
  for matrix in matrices {
    jobs = matrix.expand()
    if jobs.size > job_limit { return false }
    found.append(jobs.map(job => sorted_job(job)))
  }

  found.sort()
  found == wanted
}
