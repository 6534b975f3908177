// Rules that follow from the claims in jobmatrix.stet. This file is only here for its proofs.

import unicode
import ./jobmatrix { Matrix, MatrixCount, Settings, Value, plan, write }
import ./model/canonical
import ./model/faults
import ./model/lookalikes

// The text depends only on which jobs are wanted. Two jobs are equal whatever the order of their
// settings, so this covers that order too.
pub proof fn order_and_repeats_are_ignored(
  a: [Settings],
  b: [Settings],
  job_limit: Int,
  count: MatrixCount,
  axes: [Text],
) {
  require every job in a { b.has(job) }
  require every job in b { a.has(job) }
  claim if write(a, job_limit, count, axes) returns text_a
      and write(b, job_limit, count, axes) returns text_b {
    text_a == text_b
  }

  // If one gets a text, so does the other, unless there's no memory to check or sort it.
  claim if write(a, job_limit, count, axes) returns _
      and faults.first_problem(b, job_limit) returns _
      and faults.first_axis_problem(b, axes) returns _
      and canonical.distinct_jobs(b) returns _ {
    write(b, job_limit, count, axes) returns _
  }

  if every job in a { not faults.is_faulty(job) } {
    prove every job in b { not faults.is_faulty(job) } by { faults.order_is_no_fault(job, a) }
  }

  faults.order_spoils_no_axis(a, b, axes)
  if canonical.distinct_jobs(a) returns forms_a and canonical.distinct_jobs(b) returns forms_b {
    canonical.order_is_lost(forms_a, a, forms_b, b)
  }
}

// If the answer without a number of matrices has few enough, asking for that number changes
// nothing.
pub proof fn few_enough_stay_as_they_are(
  jobs: [Settings],
  job_limit: Int,
  most: Int,
  axes: [Text],
) {
  claim if plan(jobs, job_limit, :unlimited, axes) returns free
      and plan(jobs, job_limit, :at_most(most), axes) returns limited
      and free.size <= most {
    identical(limited, free)
  }

  claim if plan(jobs, job_limit, :unlimited, axes) returns free
      and plan(jobs, job_limit, :fewest, axes) returns fewest
      and free.size <= fewest.size {
    identical(fewest, free)
  }
}

// Take any matrices at all that give the jobs and keep to the limit. Their number is never refused,
// and `:fewest` never gives more. This is worded without the division that `plan` makes.
pub proof fn no_answer_has_fewer(
  jobs: [Settings],
  job_limit: Int,
  axes: [Text],
  given: [List<Settings>],
) {
  require job_limit >= 1
  require every part in given { part.size <= job_limit }
  require every job in jobs { given.flat_map(part => part).has(job) }
  claim if plan(jobs, job_limit, :at_most(given.size), axes) fails problem {
    problem is not :too_few_matrices(_)
  }

  claim if plan(jobs, job_limit, :fewest, axes) returns fewest { fewest.size <= given.size }

  if canonical.distinct_jobs(jobs) returns forms { enough_room(forms, jobs, job_limit, given) }
}

proof fn enough_room(
  forms: [canonical.Job],
  jobs: [Settings],
  job_limit: Int,
  given: [List<Settings>],
) {
  require job_limit >= 1, canonical.describes_all(forms, jobs)
  require every part in given { part.size <= job_limit }
  require every job in jobs { given.flat_map(part => part).has(job) }
  claim forms.size.ceil_div(job_limit) <= given.size

  holds_at_most(given, job_limit)
  canonical.no_more_forms_than_jobs(forms, jobs, given.flat_map(part => part))
}

proof fn holds_at_most(given: [List<Settings>], job_limit: Int) {
  require every part in given { part.size <= job_limit }
  claim given.flat_map(part => part).size <= given.size * job_limit

  if given.size > 0 { holds_at_most(given[..given.size - 1], job_limit) }
}

// Take a service that compares in upper case, and whose expressions may each turn out to be any one
// value. Whenever it finds an entry's setting on an axis, it has found that very name and value. So
// it excludes no other jobs, and adds settings to no others. This is worded without the rule in
// model/lookalikes.stet, so that it doesn't share a mistake there.
pub proof fn no_entry_hits_another_job(
  jobs: [Settings],
  job_limit: Int,
  count: MatrixCount,
  axes: [Text],
) {
  claim if plan(jobs, job_limit, count, axes) returns matrices {
    every one in matrices { matches_exactly(one) }
  }

  if plan(jobs, job_limit, count, axes) returns matrices {
    prove every one in matrices { matches_exactly(one) } by { the_rule_is_enough(one) }
  }
}

proof fn the_rule_is_enough(one: Matrix) {
  require lookalikes.is_unmistakable(one)
  claim matches_exactly(one)
}

spec fn matches_exactly(one: Matrix) -> Bool {
  (every entry in one.exclude { is_found_exactly(entry, one) })
    and every entry in one.include { is_found_exactly(entry, one) }
}

spec fn is_found_exactly(entry: Settings, one: Matrix) -> Bool {
  every name, value in entry {
    every axis, values in one.axes {
      if unicode.upper(name) == unicode.upper(axis) {
        name == axis and every other in values { value == other or are_told_apart(value, other) }
      }
    }
  }
}

spec fn are_told_apart(a: Value, b: Value) -> Bool {
  match (a, b) {
    (:text(x), :text(y)) =>
      unicode.upper(x) != unicode.upper(y) and not x.contains(`${{`) and not y.contains(`${{`)
    (:text(text), _) | (_, :text(text)) => not text.contains(`${{`)
    (:bool(flag), :int(number)) | (:int(number), :bool(flag)) => number != Int(flag)
    else => true
  }
}
