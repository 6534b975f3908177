import ../model/canonical
import ../model/matrix { Matrix, Settings }
import ../model/samples { axes, job, jobs }

// The axes are the first names in alphabetical order.
fn laid_out(wanted: [Settings], axis_count: Int) -> Matrix {
  catalog = Catalog(canonical.distinct_jobs(wanted))
  all = catalog.all_jobs()
  names = List.filled_by(axis_count, name => name)
  lay_out(catalog, all, names, combinable(catalog, all, names)).to_matrix(catalog)
}

test "unwanted combinations are excluded broadly" {
  matrix = Matrix { axes: axes("a=1,2 b=1,2,3 c=1,2"), exclude: jobs(["a=1 b=3", "b=2 c=2"]) }
  expect laid_out(matrix.expand(), 3) == matrix
}

test "two jobs with the same combination are both listed, and it's excluded" {
  expect laid_out(jobs(["a=1 b=1", "a=1 b=2", "a=2 b=1", "a=2 b=2", "a=2 b=2 x=1"]), 2) == Matrix {
    axes: axes("a=1,2 b=1,2"),
    exclude: [job("a=2 b=2")],
    include: jobs(["a=2 b=2", "a=2 b=2 x=1"]),
  }
}

test "a job that lacks an axis isn't left to merge into a combination" {
  expect laid_out(jobs(["a=1 b=1", "a=1 b=2", "a=2 b=1", "a=2"]), 2)
    == Matrix { axes: axes("a=1 b=1,2"), include: jobs(["a=2", "a=2 b=1"]) }

  expect laid_out(jobs(["a=1", "a=2", "x=1"]), 1) == Matrix { include: jobs(["a=1", "a=2", "x=1"]) }
}

test "an extra setting is written once for the combinations that have it" {
  matrix = Matrix { axes: axes("a=1,2 b=1,2,3"), include: jobs(["a=2 x=1", "b=3 x=1"]) }
  expect laid_out(matrix.expand(), 2) == matrix
}

test "extra settings with the same condition share an addition" {
  matrix = Matrix { axes: axes("a=1,2 b=1,2"), include: [job("a=2 x=1 y=1")] }
  expect laid_out(matrix.expand(), 2) == matrix
}

test "the usual value of an extra setting becomes a default" {
  matrix = Matrix { axes: axes("a=1,2,3 b=1,2"), include: jobs(["x=2", "a=1 b=1 x=1"]) }
  expect laid_out(matrix.expand(), 2) == matrix
}

test "an extra setting's condition doesn't have to avoid excluded combinations" {
  matrix = Matrix {
    axes: axes("a=1,2 b=1,2,3"),
    exclude: [job("a=2 b=3")],
    include: [job("a=2 x=1")],
  }

  expect laid_out(matrix.expand(), 2) == matrix
}

test "a setting that every combination has is an axis, if its name allows" {
  expect laid_out(jobs(["a=1 include=1 x=1", "a=2 include=1 x=1"]), 1)
    == Matrix { axes: axes("a=1,2 x=1"), include: [job("include=1")] }
}

test "a default can apply to only some combinations" {
  matrix = Matrix {
    axes: axes("a=1,2 b=1,2,3 c=1,2"),
    include: jobs(["a=2 x=2", "a=2 b=1 c=1 x=1"]),
  }

  expect laid_out(matrix.expand(), 3) == matrix
}

// Returns numbered jobs, of which the first few each have a flag of their own.
fn with_own_flags(job_count: Int, flag_count: Int) -> List<Settings> {
  List.filled_by(job_count, i => job(if i < flag_count { "a={i} x{i}=true" } else { "a={i}" }))
}

test "jobs are listed only if there are many, and they have a great many names between them" {
  expect laid_out(with_own_flags(256, 256), 1).axes.size == 1
  expect laid_out(with_own_flags(1000, 20), 1).axes.size == 1
  expect laid_out(with_own_flags(257, 257), 1).axes.is_empty()
}

test "a shared setting is an addition if a listed job has a lookalike of it" {
  wanted = jobs(["a=1 x=on", "a=2 x=on", each("a=3 x=ON", "a=3 X=on")])
  catalog = Catalog(canonical.distinct_jobs(wanted))
  all = catalog.all_jobs()
  combined = all.filter(
    id => canonical.to_settings(catalog.jobs[id].map(each => catalog.setting(each))) != wanted[2]
  )
  a = catalog.columns(combined)[0].name
  expect lay_out(catalog, all, [a], combined).to_matrix(catalog)
    == Matrix { axes: axes("a=1,2"), include: [job("x=on"), wanted[2]] }
}

test "an entry may name a value whose axis has lookalikes, but not one of those" {
  matrix = Matrix { axes: axes("a=X,x,y b=1,2"), exclude: [job("a=y b=1")] }
  expect laid_out(matrix.expand(), 2) == matrix

  misread = each(
    Matrix { ..matrix, exclude: [job("a=x b=1")] },
    Matrix { ..matrix, include: [job("a=x c=1")] },
    Matrix { ..matrix, include: [job("a=Y b=1")] },
  )

  expect laid_out(misread.expand(), 2).axes.is_empty()
}
