// Rules that compare two calls. This file is only here for its proofs.

import ./jobmatrix { Settings, write }
import ./model/canonical
import ./model/faults

// The text depends only on which jobs are wanted. Two jobs are equal whatever the order of their
// settings, so this covers that order too.
pub proof fn order_and_repeats_are_ignored(a: [Settings], b: [Settings], job_limit: Int) {
  require every job in a { b.has(job) }
  require every job in b { a.has(job) }
  claim if write(a, job_limit) returns text_a and write(b, job_limit) returns text_b {
    text_a == text_b
  }

  // If one gets a text, so does the other, unless there's no memory to check or sort it.
  claim if write(a, job_limit) returns _
      and faults.first_problem(b, job_limit) returns _
      and canonical.distinct_jobs(b) returns _ {
    write(b, job_limit) returns _
  }

  if every job in a { not faults.is_faulty(job) } {
    prove every job in b { not faults.is_faulty(job) } by { faults.order_is_no_fault(job, a) }
  }

  if canonical.distinct_jobs(a) returns forms_a and canonical.distinct_jobs(b) returns forms_b {
    canonical.order_is_lost(forms_a, a, forms_b, b)
  }
}
