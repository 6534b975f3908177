import ./model/samples { job, jobs }

test "no jobs need no matrix" {
  expect plan([]).is_empty()
  expect write([]) == ""
}

test "a job that's asked for twice runs once" {
  expect plan(jobs(["a=1 b=2", "b=2 a=1"])).flat_map(each => each.expand()) == [job("a=1 b=2")]
}

test "a job with no settings is refused" {
  expect write(jobs(["a=1", ""])) fails :empty_job(1)
  expect "{Problem.empty_job(1)}" == "the job at index 1 has no settings"
}

test "a limit that leaves no room for a job is refused" {
  expect write([job("a=1")], 0) fails :limit_too_low(0)
  expect "{Problem.limit_too_low(0)}" == "the job limit is 0, but has to be at least 1"
}

test "the limit can be as large as an Int" {
  expect plan(jobs(["a=1", "a=2"]), Int.max_value()).size == 1
}

test "by default, a matrix may have the 256 jobs that GitHub Actions allows, and no more" {
  numbered = List.filled_by(257, i => job("shard={i}"))
  expect plan(numbered[..256]).size == 1 and plan(numbered).size == 2
  expect write(numbered[..256]).count("matrix:") == 1 and write(numbered).count("matrix:") == 2
}

// The text would have the key "include" twice, and a reader that keeps the last loses the axis.
test "an axis isn't written under the name of a section" {
  matrix = Matrix { axes: samples.axes("a=1,2 include=1,2"), include: [job("x=1")] }
  expect to_yaml(matrix) fails :section_as_axis("include")
  expect "{Unwritable.section_as_axis("include")}" == "an axis can't be named include"
}

test "a matrix with an empty part isn't written" {
  expect to_yaml(Matrix {}) fails :empty_matrix
  expect to_yaml(Matrix { axes: Map.of_pairs([("a", List<Value>())]) }) fails :empty_axis("a")
  expect to_yaml(Matrix { axes: samples.axes("a=1"), exclude: [job("")] }) fails :empty_entry
  expect to_yaml(Matrix { include: [job("")] }) fails :empty_entry
}

test "a refusal says which part of the matrix is empty, and an axis comes before an entry" {
  (matrix, message) = each(
    (Matrix {}, "the matrix has nothing in it"),
    (
      Matrix { axes: samples.axes("os=linux"), include: [job("")] },
      "an exclusion or an addition has no settings",
    ),
    (
      Matrix { axes: Map.of_pairs([("os", List<Value>())]), include: [job("")] },
      "the axis os has no values",
    ),
  )

  expect to_yaml(matrix) fails reason and "{reason}" == message
}

test "an exclusion that names no axis is written, and removes no job" {
  matrix = Matrix { axes: samples.axes("os=linux,macos"), exclude: [job("node=20")] }
  expect expand([matrix]) == jobs(["os=linux", "os=macos"])
  expect to_yaml(matrix) == "matrix:\n  os: [linux, macos]\n  exclude:\n    - \{node: 20}\n"
}

test "a matrix that the caller built isn't checked for lookalikes or large numbers" {
  matrix = Matrix {
    axes: samples.axes("mode=debug,Debug seed={1 << 60}"),
    exclude: [job("mode=debug")],
  }

  expect expand([matrix]) == [job("mode=Debug seed=1152921504606846976")]
  expect to_yaml(matrix)
    == "matrix:\n  mode: [debug, Debug]\n  seed: [1152921504606846976]\n"
      + "  exclude:\n    - \{mode: debug}\n"
}

test "a job with two names that differ only in case is refused" {
  wanted = jobs(["os=linux", each("cc=gcc CC=gcc-14", "σ=1 x=1 ς=1", "ß=1 ẞ=1"), ""])
  expect write(wanted) fails :names_alike(1)
  expect write(wanted, 0) fails :limit_too_low(0)
  expect "{Problem.names_alike(1)}" == "the job at index 1 has two names that differ only in case"
}

test "two spellings of a name are accepted in different jobs" {
  wanted = jobs(["OS=mac", "os=linux"])
  expect expand(plan(wanted)) == wanted
}

test "a job with an expression in a name is refused" {
  name = each(`${{ x }}`, `a${{`)
  expect write([Map.of_pairs([("{name}", Value.int(9007199254740993))])]) fails :expression_in_name(
    0
  )
  expect write([job(`${x}={{ {{=1`)]) succeeds
  expect "{Problem.expression_in_name(0)}" == "the job at index 0 has an expression in a name"
}

test "a number beyond 2^53 is refused, unless it's given as a text" {
  largest = jobs(["seed=9007199254740992", "seed=-9007199254740992"])
  expect write(largest) == "matrix:\n  seed: [-9007199254740992, 9007199254740992]\n"

  seed = each(9007199254740993, -9007199254740993, Int.min_value(), Int.max_value())
  expect write(largest + [job("seed={seed}")]) fails :number_too_large(2)
  expect write(largest + [Map.of_pairs([("seed", Value.text("{seed}"))])]) succeeds
  expect "{Problem.number_too_large(2)}"
    == "the job at index 2 has a number above 2^53 or below -2^53, so give it as a text"
}

test "the first faulty job is reported, whatever the order of its settings" {
  expect plan(jobs(["a=9007199254740993", "", "a=1 A=1"])) fails :number_too_large(0)
  expect plan(jobs(["a=1", "", "a=1 A=1"])) fails :empty_job(1)

  line = each(`a=9007199254740993 ${{b}}=1 c=1 C=1`, `C=1 c=1 ${{b}}=1 a=9007199254740993`)
  expect plan([job(line)]) fails :names_alike(0)
}
