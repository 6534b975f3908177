import ./model/samples { job, jobs }

test "no jobs need no matrix" {
  expect plan([]).is_empty()
  expect write([]) == ""
}

test "a job that's asked for twice runs once" {
  expect plan(jobs(["a=1 b=2", "b=2 a=1"])).flat_map(each => each.expand()) == [job("a=1 b=2")]
}

test "a job with no settings is refused" {
  expect write(jobs(["a=1", ""])) fails :empty_job(1)
  expect "{Problem.empty_job(1)}" == "the job at index 1 has no settings"
}

test "a limit that leaves no room for a job is refused" {
  expect write([job("a=1")], 0) fails :limit_too_low(0)
  expect "{Problem.limit_too_low(0)}" == "the job limit is 0, but has to be at least 1"
}

test "the limit can be as large as an Int" {
  expect plan(jobs(["a=1", "a=2"]), Int.max_value()).size == 1
}

test "by default, a matrix may have the 256 jobs that GitHub Actions allows, and no more" {
  numbered = List.filled_by(257, i => job("shard={i}"))
  expect plan(numbered[..256]).size == 1 and plan(numbered).size == 2
  expect write(numbered[..256]).count("matrix:") == 1 and write(numbered).count("matrix:") == 2
}

// The text would have the key "include" twice, and a reader that keeps the last loses the axis.
test "an axis isn't written under the name of a section" {
  matrix = Matrix { axes: samples.axes("a=1,2 include=1,2"), include: [job("x=1")] }
  expect to_yaml(matrix) fails :section_as_axis("include")
  expect "{Unwritable.section_as_axis("include")}" == "an axis can't be named include"
}

test "a matrix with an empty part isn't written" {
  expect to_yaml(Matrix {}) fails :empty_matrix
  expect to_yaml(Matrix { axes: Map.of_pairs([("a", List<Value>())]) }) fails :empty_axis("a")
  expect to_yaml(Matrix { axes: samples.axes("a=1"), exclude: [job("")] }) fails :empty_entry
  expect to_yaml(Matrix { include: [job("")] }) fails :empty_entry
}

test "a job that a service would misread is refused" {
  expect write([job(each("cc=gcc CC=gcc-14", `${{x}}=1`, "seed=9007199254740993"))]) fails _
}
