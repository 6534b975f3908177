// Why a call may be refused. A service would misread a faulty job however it was written.

import ./lookalikes
import ./matrix { Settings, Value }

// A float holds every whole number from minus this to this.
const max_exact_number = 1 << 53

pub type Problem =
  // The job at this index has no settings, and no matrix can stand for such a job.
  | empty_job(Int)
  // The job limit is less than 1.
  | limit_too_low(Int)
  // The job at this index has two names that differ only in case.
  | names_alike(Int)
  // One of the names of the job at this index contains "${{".
  | expression_in_name(Int)
  // The job at this index has a whole number above 2^53 or below -2^53.
  | number_too_large(Int)
  // The jobs don't fit in the matrices that were allowed. They need at least this many.
  | too_few_matrices(Int)
  // The axis at this index is "include" or "exclude", or repeats an earlier one, in any case.
  | bad_axis(Int)
  // There are jobs, and none has the name of the axis at this index, in exactly that spelling.
  | unknown_axis(Int)

pub Problem is Shown {
  fn text(self) -> Text {
    match self {
      :empty_job(index) => "the job at index {index} has no settings"
      :limit_too_low(limit) => "the job limit is {limit}, but has to be at least 1"
      :names_alike(index) => "the job at index {index} has two names that differ only in case"
      :expression_in_name(index) => "the job at index {index} has an expression in a name"
      :number_too_large(index) =>
        "the job at index {index} has a number above 2^53 or below -2^53, so give it as a text"
      :too_few_matrices(fewest) => "the number of matrices has to be at least {fewest}"
      :bad_axis(index) => "the axis at index {index} is include or exclude, or repeats another"
      :unknown_axis(index) => "no job has the name of the axis at index {index}"
    }
  }
}

pub fn first_problem(jobs: [Settings], job_limit: Int) -> Problem? {
  claim (result is not none) == has_problem(jobs, job_limit)
  claim if result is some(problem) { is_first_problem(problem, jobs, job_limit) }

  if job_limit < 1 { return :limit_too_low(job_limit) }

  // It's slow to compare the names of each job, and few lists have a name in two spellings at all.
  has_two_spellings = lookalikes.has_two_spellings(jobs)
  for index, job in jobs {
    invariant every i in 0..index { not is_faulty(jobs[i]) }

    if job.is_empty() { return :empty_job(index) }
    if has_two_spellings and lookalikes.has_two_spellings([job]) { return :names_alike(index) }
    if job.any((name, _) => lookalikes.has_expression(name)) { return :expression_in_name(index) }
    if job.any((_, value) => is_too_large(value)) { return :number_too_large(index) }
  }

  none
}

pub fn first_axis_problem(jobs: [Settings], axes: [Text]) -> Problem? {
  claim (result is not none) == has_axis_problem(jobs, axes)
  claim if result is some(problem) { is_first_axis_problem(problem, jobs, axes) }

  if axes.is_empty() { return none }

  var taken = Set.of([lookalikes.caseless("exclude"), lookalikes.caseless("include")])
  for index, name in axes {
    invariant every i in 0..index { not is_faulty_axis(jobs, axes, i) }
    invariant every key: Text {
      taken.has(key)
        == (key == lookalikes.caseless("exclude")
          or key == lookalikes.caseless("include")
          or any i in 0..index { key == lookalikes.caseless(axes[i]) })
    }

    prove taken.has(lookalikes.caseless(name)) == is_bad_axis(axes, index)
    if not taken.add(lookalikes.caseless(name)) { return :bad_axis(index) }
    if not jobs.is_empty() and not jobs.any(job => job.has(name)) { return :unknown_axis(index) }
  }

  none
}

fn is_too_large(value: Value) -> Bool {
  value is :int(number) and not (-max_exact_number <= number <= max_exact_number)
}

// ## The rules, for the claims

pub spec fn has_problem(jobs: [Settings], job_limit: Int) -> Bool {
  job_limit < 1 or any job in jobs { is_faulty(job) }
}

// The limit comes first, and then the first faulty job, with the first of its faults.
pub spec fn is_first_problem(problem: Problem, jobs: [Settings], job_limit: Int) -> Bool {
  if job_limit < 1 { return problem == :limit_too_low(job_limit) }

  match problem {
    :limit_too_low(_) | :too_few_matrices(_) | :bad_axis(_) | :unknown_axis(_) => false
    :empty_job(i) => is_first_faulty(jobs, i) and jobs[i].is_empty()
    :names_alike(i) => is_first_faulty(jobs, i) and has_names_alike(jobs[i])
    :expression_in_name(i) =>
      is_first_faulty(jobs, i) and has_expression_in_name(jobs[i]) and not has_names_alike(jobs[i])
    :number_too_large(i) => is_first_faulty(jobs, i)
      and has_large_number(jobs[i])
      and not (has_names_alike(jobs[i]) or has_expression_in_name(jobs[i]))
  }
}

pub spec fn is_faulty(job: Settings) -> Bool {
  job.is_empty() or has_names_alike(job) or has_expression_in_name(job) or has_large_number(job)
}

// A service that ignores case would keep only one of the two.
spec fn has_names_alike(job: Settings) -> Bool {
  any a, _ in job {
    any b, _ in job { lookalikes.differ_only_in_case(a, b) }
  }
}

// The name could turn into any other.
spec fn has_expression_in_name(job: Settings) -> Bool {
  any name, _ in job { name.contains(`${{`) }
}

// A service that reads numbers as floats could round it.
spec fn has_large_number(job: Settings) -> Bool {
  any _, value in job {
    value is :int(number) and (number > 1 << 53 or number < -(1 << 53))
  }
}

// Whether the job at this index is faulty, and none before it is.
spec fn is_first_faulty(jobs: [Settings], index: Int) -> Bool {
  0 <= index < jobs.size
    and is_faulty(jobs[index])
    and every i in 0..index { not is_faulty(jobs[i]) }
}

pub spec fn has_axis_problem(jobs: [Settings], axes: [Text]) -> Bool {
  any i in 0..axes.size { is_faulty_axis(jobs, axes, i) }
}

// It's about the first faulty axis, which only counts as unknown if it isn't bad.
pub spec fn is_first_axis_problem(problem: Problem, jobs: [Settings], axes: [Text]) -> Bool {
  (problem is :bad_axis(i) and is_first_faulty_axis(jobs, axes, i) and is_bad_axis(axes, i))
    or (problem is :unknown_axis(j)
      and is_first_faulty_axis(jobs, axes, j)
      and not is_bad_axis(axes, j))
}

spec fn is_first_faulty_axis(jobs: [Settings], axes: [Text], index: Int) -> Bool {
  is_faulty_axis(jobs, axes, index) and every i in 0..index { not is_faulty_axis(jobs, axes, i) }
}

spec fn is_faulty_axis(jobs: [Settings], axes: [Text], index: Int) -> Bool {
  0 <= index < axes.size
    and (is_bad_axis(axes, index)
      or (jobs.size > 0 and every job in jobs { not job.has(axes[index]) }))
}

spec fn is_bad_axis(axes: [Text], index: Int) -> Bool {
  0 <= index < axes.size
    and (is_in_any_case(axes[index], "exclude")
      or is_in_any_case(axes[index], "include")
      or any i in 0..index { is_in_any_case(axes[index], axes[i]) })
}

spec fn is_in_any_case(a: Str, b: Str) -> Bool { a == b or lookalikes.differ_only_in_case(a, b) }

// Reordering a job's settings can't make it faulty.
pub proof fn order_is_no_fault(reordered: Settings, jobs: [Settings]) {
  require jobs.has(reordered), every job in jobs { not is_faulty(job) }
  claim not is_faulty(reordered)

  if jobs.find(reordered) is some(i) { prove jobs[i] == reordered and not is_faulty(jobs[i]) }
}

// Two lists of the same jobs have the same names.
pub proof fn order_spoils_no_axis(a: [Settings], b: [Settings], axes: [Text]) {
  require (every job in a { b.has(job) }), every job in b { a.has(job) }
  claim has_axis_problem(a, axes) == has_axis_problem(b, axes)
}
