// The check that every plan has to pass before a caller gets it.

import ./canonical { Job, describes, describes_all }
import ./matrix { Matrix, Settings, expand_all }
import ./yaml

// Whether the matrices give each wanted job once and no others, and each keeps to the limit and can
// be written as text.
pub fn is_exact(matrices: [Matrix], wanted: [Settings], job_limit: Int) -> Bool {
  claim if result {
    every matrix in matrices { matrix.expand().size <= job_limit }
  }

  claim if result { is_each_once(expand_all(matrices), wanted) }
  claim if result {
    every matrix in matrices { yaml.is_writable(matrix) }
  }

  matrices.all(matrix => can_be_written(matrix) and matrix.expand().size <= job_limit)
    and has_each_once(expand_all(matrices), wanted)
}

fn can_be_written(matrix: Matrix) -> Bool {
  claim result == yaml.is_writable(matrix)

  matrix != Matrix {}
    and matrix.axes.all(
      (name, values) => name != "exclude" and name != "include" and values.size > 0
    )
    and matrix.exclude.all(entry => not entry.is_empty())
    and matrix.include.all(entry => not entry.is_empty())
}

pub spec fn is_each_once(found: [Settings], wanted: [Settings]) -> Bool {
  (every job in wanted { found.count(other => other == job) == 1 })
    and every job in found { wanted.has(job) }
}

fn has_each_once(found: [Settings], wanted: [Settings]) -> Bool {
  claim if result { is_each_once(found, wanted) }

  found_forms = canonical.sorted_jobs(found)
  wanted_forms = canonical.distinct_jobs(wanted)
  spec unsorted = found_forms
  if found_forms.sorted() != wanted_forms { return false }

  proof same_forms_mean_same_jobs(unsorted, found, wanted_forms, wanted)
  true
}

proof fn same_forms_mean_same_jobs(
  found_forms: [Job],
  found: [Settings],
  wanted_forms: [Job],
  wanted: [Settings],
) {
  require found_forms.size == found.size, every i, job in found { describes(found_forms[i], job) }
  require describes_all(wanted_forms, wanted), is_permutation(wanted_forms, found_forms)
  claim is_each_once(found, wanted)

  prove every j in 0..found.size {
    every i in 0..j { found_forms[i] != found_forms[j] }
  }

  prove every job in wanted { found.count(other => other == job) == 1 } by {
    counted_once(found, job)
  }
}

proof fn counted_once(jobs: [Settings], job: Settings) {
  require every j in 0..jobs.size {
    every i in 0..j { jobs[i] != jobs[j] }
  }

  claim jobs.count(other => other == job) == Int(jobs.has(job))

  if jobs.size > 0 { counted_once(jobs[..jobs.size - 1], job) }
}
