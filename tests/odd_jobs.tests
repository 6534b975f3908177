// A few odd jobs should cost about their own lines. Each list is expanded from a matrix that a
// person might write, and its text should be no longer than that.
import jobmatrix { Matrix, MatrixCount, Settings }
import random
import ./answers { checked_text }
import ../model/samples { axes, job, jobs, numbers }

fn by_shard(systems: Str, shard_count: Int, additions: [Str]) -> Matrix {
  Matrix {
    axes: axes("os={systems} {numbers("shard", shard_count, from: 1)}"),
    include: jobs(additions),
  }
}

fn named_or_not() -> List<Text> { each(List<Text>(), ["os", "shard"]) }

test "a lint job on each system doesn't get half of a grid listed" {
  additions = ["os=windows shell=pwsh", "os=linux shard=lint", "os=windows shard=lint"]
  wanted = by_shard("linux,windows", 100, additions).expand()
  expect checked_text(wanted, each(:at_most(1), :fewest), named_or_not()).size <= 541
}

test "a docs job on each system doesn't get a setting repeated for each shard" {
  var matrix = by_shard("linux,macos,windows", 40, ["os=windows shell=pwsh"])
  for os in ["linux", "macos", "windows"] { matrix.include.push(job("os={os} shard=docs")) }
  expect checked_text(matrix.expand(), :fewest, named_or_not()).size <= 338
}

test "one odd job doesn't get the other system's jobs listed" {
  var matrix = by_shard("linux,windows", 10, [
    "os=linux shell=bash",
    "os=windows shell=pwsh",
    "os=windows shard=docs experimental=true",
  ])

  matrix.exclude.push(job("os=linux shard=3"))
  expect checked_text(matrix.expand(), :fewest, named_or_not()).size <= 239
}
