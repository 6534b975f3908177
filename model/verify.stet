// The check that the search's answer has to pass before a caller gets it.

import ./canonical { Job, describes, describes_all }
import ./lookalikes
import ./matrix { Matrix, Settings, combinations, expand_all, has_no_repeats }
import ./yaml

// Whether the matrices give each wanted job once and no others, and each of them is allowed.
pub fn is_exact(matrices: [Matrix], wanted: [Settings], job_limit: Int) -> Bool {
  claim if result {
    every matrix in matrices { 1 <= matrix.expand().size <= job_limit }
  }

  claim if result {
    every matrix in matrices { combinations(matrix.axes).size <= 32 * matrix.expand().size }
  }

  claim if result {
    every matrix in matrices {
      yaml.is_writable(matrix) and lookalikes.is_unmistakable(matrix)
    }
  }

  claim if result { is_each_once(expand_all(matrices), wanted) }

  var found = List<Settings>()
  for done, matrix in matrices {
    invariant identical(found, matrices[..done].flat_map(each => each.expand()))

    given = matrix.expand()
    if not is_allowed(matrix, given.size, job_limit) { return false }
    found.append(given)
  }

  has_each_once(found, wanted)
}

// Whether a matrix can be written as text, can't be misread, gives from 1 to `job_limit` jobs, and
// isn't too sparse.
fn is_allowed(matrix: Matrix, job_count: Size, job_limit: Int) -> Bool {
  yaml.why_unwritable(matrix) is none
    and not lookalikes.could_be_misread(matrix)
    and 1 <= job_count <= job_limit
    and combinations(matrix.axes).size <= 32 * job_count
}

pub spec fn is_each_once(found: [Settings], wanted: [Settings]) -> Bool {
  has_no_repeats(found)
    and (every job in wanted { found.has(job) })
    and every job in found { wanted.has(job) }
}

fn has_each_once(found: [Settings], wanted: [Settings]) -> Bool {
  claim if result { is_each_once(found, wanted) }

  found_forms = canonical.sorted_jobs(found)
  wanted_forms = canonical.distinct_jobs(wanted)
  spec unsorted = found_forms
  if found_forms.sorted() != wanted_forms { return false }

  proof same_forms_mean_same_jobs(unsorted, found, wanted_forms, wanted)
  true
}

proof fn same_forms_mean_same_jobs(
  found_forms: [Job],
  found: [Settings],
  wanted_forms: [Job],
  wanted: [Settings],
) {
  require found_forms.size == found.size, every i, job in found { describes(found_forms[i], job) }
  require describes_all(wanted_forms, wanted), is_permutation(wanted_forms, found_forms)
  claim is_each_once(found, wanted)

  prove every j in 0..found.size {
    every i in 0..j { found_forms[i] != found_forms[j] }
  }
}

proof fn counted_once(jobs: [Settings], job: Settings) {
  require has_no_repeats(jobs)
  claim jobs.count(other => other == job) == Int(jobs.has(job))

  if jobs.size > 0 { counted_once(jobs[..jobs.size - 1], job) }
}

// Gives what `is_each_once` means for any list of the same jobs.
pub proof fn counts_agree(found: [Settings], wanted: [Settings], jobs: [Settings]) {
  require is_each_once(found, wanted)
  require (every job in jobs { wanted.has(job) }), every job in wanted { jobs.has(job) }
  claim every job in found { jobs.has(job) }
  claim every job in jobs { found.count(other => other == job) == 1 } by {
    counted_once(found, job)
  }
}
