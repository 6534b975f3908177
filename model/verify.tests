import ./samples { axes, job, jobs }

fn accepts(matrices: [Matrix], job_limit: Int = 9) -> Bool {
  is_exact(matrices, jobs(["a=1", "a=2"]), job_limit)
}

test "the check accepts the wanted jobs, in any order and any number of matrices" {
  expect accepts([Matrix { axes: axes("a=2,1") }], job_limit: 2)
  expect accepts([Matrix { axes: axes("a=2") }, Matrix { include: [job("a=1")] }], job_limit: 1)
}

test "the check refuses a job that's lost, extra, repeated or changed" {
  expect not accepts([])
  expect not accepts([Matrix { axes: axes("a=1,2"), exclude: [job("a=2")] }])
  expect not accepts([Matrix { axes: axes("a=1,2,3") }])
  expect not accepts([Matrix { axes: axes("a=1,2") }, Matrix { axes: axes("a=2") }])
  expect not accepts([Matrix { axes: axes("a=1,2"), include: [job("a=2 b=1")] }])
  expect not accepts([Matrix { axes: axes("a=true,2") }])
}

test "the check refuses a matrix that's over the limit, counting its additions" {
  expect not accepts([Matrix { axes: axes("a=1"), include: [job("a=2")] }], job_limit: 1)
}

test "the check refuses a matrix that would mean something else as text" {
  section = each("exclude", "include")
  expect not is_exact([Matrix { axes: axes("{section}=1") }], [job("{section}=1")], 9)
  expect not accepts([Matrix { axes: axes("a=1,2") }, Matrix {}])
  expect not accepts([Matrix { axes: axes("a=1,2"), include: [job("")] }])
}

test "the check refuses a matrix that gives no jobs" {
  expect not accepts([
    Matrix { axes: axes("a=1,2") },
    Matrix { axes: axes("b=1"), exclude: [job("b=1")] },
  ])
}

test "the check allows 32 combinations for each job, and no more" (is_over: Bool) {
  values = List.filled_by(32 + Int(is_over), i => matrix.Value.int(i))
  sparse = Matrix {
    axes: Map.of_pairs([("a", values)]),
    exclude: List.filled_by(values.size - 1, i => job("a={i + 1}")),
  }

  expect is_exact([sparse], [job("a=0")], 9) != is_over
}

// In upper case, the exclusion removes the two jobs with ς and 1 as well.
test "the check refuses an exclusion that a service could match with another value" {
  misread = Matrix { axes: axes("a=σ,ς,x b=1,2,3 c=p,q"), exclude: [job("a=σ b=1")] }
  expect not is_exact([misread], misread.expand(), 256)
}
