// Tries the choice of how many matrices there may be.
import jobmatrix { Problem, Settings }
import ./answers { checked_text, plain_count }
import ../model/samples { grids, job, jobs, large_grid, numbers, wheels }

fn nine_jobs() -> List<Settings> {
  grids(["os=ubuntu-latest node=16,18,20,22,24", "os=macos-latest,windows-latest node=22,24"])
}

fn shards(count: Int) -> List<Settings> { List.filled_by(count, i => job("shard={i + 1}")) }

test "an answer that has few enough matrices stays as it is" {
  expect jobmatrix.write(nine_jobs(), matrices: :at_most(each(2, 3, Int.max_value())))
    == jobmatrix.write(nine_jobs())
  expect jobmatrix.write(nine_jobs()).size == 125
}

test "the fewest matrices depend on the limit" {
  expect jobmatrix.plan(nine_jobs(), matrices: :fewest).size == 1
  expect jobmatrix.plan(nine_jobs(), Int.max_value(), :fewest).size == 1
  expect jobmatrix.plan(nine_jobs(), 4, :fewest).size == 3
  expect jobmatrix.write(
    nine_jobs(),
    4,
    :at_most(each(2, 0, Int.min_value())),
  ) fails :too_few_matrices(3)
  expect "{Problem.too_few_matrices(3)}" == "the number of matrices has to be at least 3"
}

test "a job that's given twice takes one place" {
  twice = shards(512) + shards(512)
  expect jobmatrix.plan(twice, matrices: :fewest).map(one => one.expand().size) == [256, 256]
  expect jobmatrix.write(twice, matrices: :at_most(1)) fails :too_few_matrices(2)
  expect jobmatrix.write(twice + [job("shard=513")], matrices: :at_most(2)) fails :too_few_matrices(
    3
  )
}

test "an empty list needs no matrices" {
  expect jobmatrix.write([], matrices: each(:fewest, :at_most(0))) == ""
  expect jobmatrix.write([], matrices: :at_most(-1)) fails :too_few_matrices(0)
}

test "the limit and the jobs are judged before the number of matrices" {
  expect jobmatrix.write(nine_jobs(), 0, :at_most(0)) fails :limit_too_low(0)
  expect jobmatrix.write(jobs(["a=1", ""]), matrices: :at_most(0)) fails :empty_job(1)
}

test "nine jobs keep their axes in one matrix" {
  text = checked_text(nine_jobs(), each(:at_most(1), :fewest))
  expect text.count("matrix:") == 1 and text.size <= 196
}

test "the jobs of one matrix are spread over the room in the others" {
  set_time_limit(120s)

  wanted = grids(["{numbers("a", 20)} {numbers("b", 20)} {numbers("c", 10)} {numbers("d", 5)}"])
  expect jobmatrix.plan(wanted).size == 80

  text = checked_text(wanted, :fewest)
  expect text.count("matrix:") == 79 and text.size <= 17_000
}

test "an odd job costs a grid only the jobs that it could be confused with" {
  grid = grids(["db=my,pg node=18,20,22,24 os=linux,mac,windows task=test"])
  (odd, listed) = each(
    ("task=lint", 1),
    ("db=pg node=20 os=linux task=test lint=true", 2),
    ("db=pg node=20 os=linux task=Test", 2),
    ("os=linux lint=true", 9),
    ("db=pg node=20 os=Linux task=test", 9),
  )

  [matrix] = jobmatrix.plan(grid + [job(odd)], matrices: :fewest) else panic("they fit in one")
  expect matrix.include.count(entry => entry.size > 1 or entry == job(odd)) == listed
}

test "a setting that the axes determine becomes one, if that keeps an odd job apart" {
  rest = "db=my,pg node=18,20,22,24"
  grid = grids(["{rest} os=linux,mac shell=bash", "{rest} os=windows shell=pwsh"])
  odd = job("lint=true shell=zsh")
  expect jobmatrix.plan(grid + [odd], matrices: :fewest).map(one => one.include) == [[odd]]
}

test "the matrices that are joined are those that it costs the least to join" {
  lint = job("lint=true")
  matrices = jobmatrix.plan(wheels() + [lint], matrices: :at_most(3))
  expect matrices.has(jobmatrix.plan([lint])[0])
  expect checked_text(wheels() + [lint], :at_most(3)).size <= 360
}

// Their matrix also has to list 184 jobs of the grid. A plain list has 79,255 bytes.
test "odd jobs that can't stand beside a large grid are kept together" {
  odd = List.filled_by(20, i => job("check{i}=true")) + jobs(["A=1 b=1 c=1", "a=true b=1 c=1"])
  expect plain_count(large_grid() + odd, :fewest) == 1
  expect checked_text(large_grid() + odd, :fewest).size <= 12_000
}

test "allowing one more matrix than the fewest doesn't lengthen the text" {
  wanted = grids(["db=lite,my,pg node=18,20,22,24 os=linux,mac,win"])
  expect jobmatrix.write(wanted, 5, :at_most(9)).size <= jobmatrix.write(wanted, 5, :fewest).size
}
