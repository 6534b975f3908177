// Writes a list of jobs as short matrices of axes, exclusions and additions that expand to exactly
// those jobs.

pub module

must not panic
must terminate

import ./model/canonical
import ./model/choices
import ./model/faults
import ./model/listing
import ./model/lookalikes
import ./model/matrix
import ./model/reading
import ./model/verify
import ./model/yaml
import ./search/search

pub type Value = matrix.Value
pub type Settings = matrix.Settings
pub type Matrix = matrix.Matrix
pub type MatrixCount = choices.MatrixCount
pub type Problem = faults.Problem
pub type Unwritable = yaml.Unwritable

// The most jobs that GitHub Actions runs from one matrix.
pub const default_job_limit = 256

// Returns the YAML for `plan(jobs, job_limit, matrices, axes)`, with one document for each matrix.
export fn write(
  jobs: [Settings],
  job_limit: Int = default_job_limit,
  matrices: MatrixCount = :unlimited,
  axes: [Text] = [],
) -> Text fails Problem {
  claim if faults.has_problem(jobs, job_limit) {
    fails problem and faults.is_first_problem(problem, jobs, job_limit)
  } else if faults.has_axis_problem(jobs, axes) {
    fails problem and faults.is_first_axis_problem(problem, jobs, axes)
  } else if matrices is :at_most(most) and most < fewest_matrices(jobs, job_limit) {
    fails problem and problem == :too_few_matrices(fewest_matrices(jobs, job_limit))
  } else {
    succeeds
  }

  // The text reads back as plan's matrices, so what's claimed of those is true of the text.
  claim if succeeds { reading.says(result, plan(jobs, job_limit, matrices, axes)) }
  claim if succeeds {
    result == yaml.documents(plan(jobs, job_limit, matrices, axes))
  }

  yaml.documents(plan(jobs, job_limit, matrices, axes))
}

// Returns matrices that together give each of the jobs once, and no others. None of them gives more
// than `job_limit` jobs, and there are no more of them than `matrices` allows. If `axes` has
// any names, each matrix has exactly those axes, in that order, or none.
export fn plan(
  jobs: [Settings],
  job_limit: Int = default_job_limit,
  matrices: MatrixCount = :unlimited,
  axes: [Text] = [],
) -> List<Matrix> fails Problem {
  claim if faults.has_problem(jobs, job_limit) {
    fails problem and faults.is_first_problem(problem, jobs, job_limit)
  } else if faults.has_axis_problem(jobs, axes) {
    fails problem and faults.is_first_axis_problem(problem, jobs, axes)
  } else if matrices is :at_most(most) and most < fewest_matrices(jobs, job_limit) {
    fails problem and problem == :too_few_matrices(fewest_matrices(jobs, job_limit))
  } else {
    succeeds
  }

  claim if succeeds and matrices is :at_most(most) { result.size <= most }
  claim if succeeds and matrices is :fewest { result.size <= fewest_matrices(jobs, job_limit) }
  claim if succeeds {
    every one in result { choices.follows(one, axes) }
  }

  claim if succeeds {
    every one in result {
      if one.expand() returns given { 1 <= given.size <= job_limit }
    }
  }

  claim if succeeds {
    every job in jobs { expand(result).count(other => other == job) == 1 }
  }

  claim if succeeds {
    every job in expand(result) { jobs.has(job) }
  }

  claim if succeeds {
    every one in result {
      if one.expand() returns given and matrix.combinations(one.axes) returns all {
        all.size <= 32 * given.size
      }
    }
  }

  claim if succeeds {
    every one in result { yaml.is_writable(one) }
  }

  // A service that compares loosely matches nothing that an exact one wouldn't.
  claim if succeeds {
    every one in result { lookalikes.is_unmistakable(one) }
  }

  // Their text is never longer than a plain list of the distinct jobs.
  claim if succeeds {
    yaml.documents(result).size
      <= yaml.documents(
        listing.plain_list(
          choices.in_order(canonical.to_jobs(canonical.distinct_jobs(jobs)), axes),
          job_limit,
        )
      ).size
  }

  if faults.first_problem(jobs, job_limit) is some(problem) { fail problem }
  if faults.first_axis_problem(jobs, axes) is some(problem) { fail problem }

  forms = canonical.distinct_jobs(jobs)
  fewest = forms.size.ceil_div(job_limit)
  most = matrices.most(fewest)
  if most < fewest { fail Problem.too_few_matrices(fewest) }

  wanted = choices.in_order(canonical.to_jobs(forms), axes)
  proof canonical.each_comes_back(forms, jobs, wanted)
  proposal = search.propose(forms, job_limit, axes)
  var chosen = listing.choose(proposal.matrices(), wanted, job_limit, axes: axes)
  if chosen.size > most {
    chosen = listing.choose(proposal.reduced_to(most), wanted, job_limit, most, axes)
  }

  proof if matrix.expand_all(chosen) returns found { verify.counts_agree(found, wanted, jobs) }
  chosen
}

// For the claims. proved.stet shows that no fewer matrices could give the jobs.
fn fewest_matrices(jobs: [Settings], job_limit: Int) -> Int {
  require job_limit >= 1

  canonical.distinct_jobs(jobs).size.ceil_div(job_limit)
}

// Returns one matrix as a YAML document, whose only key is "matrix". It never fails for a matrix
// that `plan` returned.
export fn to_yaml(one: Matrix) -> Text fails Unwritable {
  claim succeeds == yaml.is_writable(one)
  claim if succeeds { reading.says(result, [one]) }

  // It spells each name and value as `write` does, so it has quotes in the same places.
  claim if succeeds { result == yaml.documents([one]) }

  if yaml.why_unwritable(one) is some(reason) { fail reason }
  yaml.document(one)
}

// Returns the jobs that the matrices give between them.
export fn expand(matrices: [Matrix]) -> List<Settings> {
  claim identical(result, matrices.flat_map(one => one.expand()))

  matrix.expand_all(matrices)
}
