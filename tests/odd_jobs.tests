// A few odd jobs should cost about their own lines. Each list is expanded from a matrix that a
// person might write, and its text should be no longer than that.
import jobmatrix { Matrix, MatrixCount, Settings }
import random
import ./answers { checked_text }
import ../model/samples { axes, job, jobs, numbers }

fn by_shard(systems: Str, shard_count: Int, additions: [Str]) -> Matrix {
  Matrix {
    axes: axes("os={systems} {numbers("shard", shard_count, from: 1)}"),
    include: jobs(additions),
  }
}

fn named_or_not() -> List<Text> { each(List<Text>(), ["os", "shard"]) }

test "a lint job on each system doesn't get half of a grid listed" {
  additions = ["os=windows shell=pwsh", "os=linux shard=lint", "os=windows shard=lint"]
  wanted = by_shard("linux,windows", 100, additions).expand()
  expect checked_text(wanted, each(:at_most(1), :fewest), named_or_not()).size <= 541
}

test "a docs job on each system doesn't get a setting repeated for each shard" {
  var matrix = by_shard("linux,macos,windows", 40, ["os=windows shell=pwsh"])
  for os in ["linux", "macos", "windows"] { matrix.include.push(job("os={os} shard=docs")) }
  expect checked_text(matrix.expand(), :fewest, named_or_not()).size <= 338
}

test "one odd job doesn't get the other system's jobs listed" {
  var matrix = by_shard("linux,windows", 10, [
    "os=linux shell=bash",
    "os=windows shell=pwsh",
    "os=windows shard=docs experimental=true",
  ])

  matrix.exclude.push(job("os=linux shard=3"))
  expect checked_text(matrix.expand(), :fewest, named_or_not()).size <= 239
}

// Ways for the axes to determine other settings.
const determined: List<Text> = [
  "os=windows shell=pwsh",
  "shell=bash;os=windows shell=pwsh",
  "os=linux shell=bash image=ubuntu;os=windows shell=pwsh image=server",
  "timeout=10;db=pg port=5432",
]

// Adds jobs with a new shard or a new system, or takes one out of the grid and adds it back. None
// of them gets the settings that the axes determine.
fn add_odd_jobs(edit matrix: Matrix, word: Str, edit rng: random.Rng) {
  place =
    Map.of(matrix.axes.entry_list(), axis => (axis.key, axis.value[rng.below(axis.value.size)]))
  own = job(["", "", "experimental=true", "shell=zsh"][rng.below(4)])
  match rng.below(4) {
    0 => matrix.include.push(with_all(place, [job("shard={word}"), own]))
    1 => matrix.include.push(with_all(place, [job("os={word}"), own]))
    2 => {
      matrix.exclude.push(place)
      matrix.include.push(with_all(place, [own]))
    }
    else => {
      for os in copy matrix.axes["os"] {
        on_system: Settings = Map.of_pairs([("os", os)])
        matrix.include.push(with_all(place, [on_system, job("shard={word}"), own]))
      }
    }
  }
}

fn with_all(take settings: Settings, changes: [Settings]) -> Settings {
  for change in changes {
    for name, value in change { settings[name] = value }
  }

  settings
}

// The search is a heuristic, so the lists are drawn from one seed.
test "odd jobs beside a drawn grid cost no more than their own lines" {
  set_time_limit(120s)

  var rng = random.new(1)
  for _ in 0..100 {
    systems = ["linux,windows", "linux,macos,windows"][rng.below(2)]
    additions = determined[rng.below(determined.size)]
    var matrix = by_shard(systems, 4 + rng.below(25), additions.split(';').list())
    if additions.contains("db=") or rng.below(4) == 0 {
      matrix.axes["db"] = [:text("my"), :text("pg")]
    }

    for word in ["lint", "docs"].first_items(1 + rng.below(2)) {
      add_odd_jobs(edit matrix, word, edit rng)
    }

    count = [MatrixCount.fewest, MatrixCount.unlimited][rng.below(2)]
    names = if rng.below(2) == 0 { matrix.axes.keys() } else { [] }
    expect checked_text(matrix.expand(), count, names).size <= jobmatrix.to_yaml(matrix).size
  }
}
