// Lookalikes should lengthen the text only where an entry would have to name one.
import jobmatrix { Matrix, Settings, Value }
import random
import ./answers { as_run, expect_runs, in_upper_case }
import ../model/samples { axes, job, jobs, wheels }

const big_runner = `${{ vars.BIG_RUNNER }}`

const runners_text = """
  matrix:
    db: [pg, sqlite]
    node: [20, 22, 24]
    os: ["$\{\{ vars.BIG_RUNNER }}", macos-14, windows-2022]

  """

fn runners_without(exclusions: [Str]) -> List<Settings> {
  var matrix = Matrix {
    axes: axes("db=pg,sqlite node=20,22,24 os=macos-14,windows-2022"),
    exclude: jobs(exclusions),
  }

  matrix.axes["os"].push(:text(big_runner))
  matrix.expand()
}

test "an expression doesn't split a full grid" {
  expect jobmatrix.write(runners_without([])) == runners_text
}

test "an expression stays on an axis that no exclusion names" {
  text = jobmatrix.write(runners_without(["db=pg node=20"]))
  expect text == runners_text + "  exclude:\n    - \{db: pg, node: 20}\n"
  expect text.size == 141
}

test "an expression leaves an axis that an entry names" {
  matrices = jobmatrix.plan(runners_without(["node=20 os=macos-14"]))
  for matrix in matrices {
    has_expression = matrix.axes.get("os") is some(values) and values.has(:text(big_runner))
    expect not (has_expression and (matrix.exclude + matrix.include).any(entry => entry.has("os")))
  }

  run = as_run(matrices, value => if value == :text(big_runner) {
    :text("macos-14")
  } else {
    copy value
  })

  expect run.size == 16
  expect run.count(each => each["os"] == :text("macos-14") and each["node"] == :int(20)) == 2
}

test "arm64 and ARM64 cost no more than a matrix for each system" {
  expect wheels().size == 45 and jobmatrix.write(wheels()).size <= 303
  expect_runs(jobmatrix.plan(wheels()), wheels(), value => in_upper_case(value))
}

test "a stray job with a lookalike doesn't split a grid" {
  grid = Matrix { axes: axes("cc=clang,gcc mode=debug,release os=linux,macos") }
  wanted = grid.expand() + [job("cc=msvc mode=Debug os=windows")]
  expect jobmatrix.plan(wanted).any(matrix => matrix.axes.get("mode") == grid.axes.get("mode"))
  expect jobmatrix.write(wanted).size <= 130
}

const choices: List<Value> = [
  :text("debug"),
  :text("Debug"),
  :text("DEBUG"),
  :text("release"),
  :text("1"),
  :text(""),
  :int(1),
  :int(0),
  :int(2),
  :bool(true),
  :bool(false),
  :text(`${{ a }}`),
  :text(`${{ b }}`),
]

fn small_grid_of_lookalikes(edit rng: random.Rng) -> Matrix {
  var grid = Matrix {}
  for name in ["a", "b", "c", "d"].first_items(1 + rng.below(4)) {
    var values = copy choices
    rng.shuffle(edit values)
    grid.axes[name] = values.first_items(1 + rng.below(4))
  }

  grid
}

test "a full grid within the limit is one matrix of axes, whatever its values" (seed: u64) {
  var rng = random.new(seed)
  grid = small_grid_of_lookalikes(edit rng)
  wanted = grid.expand()
  expect jobmatrix.plan(wanted, each(wanted.size, 256)).size == 1
  expect jobmatrix.write(wanted).size == jobmatrix.to_yaml(grid).size
}

test "entries that name only other axes don't split a grid either" (seed: u64) {
  var rng = random.new(seed), grid = small_grid_of_lookalikes(edit rng)
  grid.axes["x"] = [:int(1), :int(2), :int(3)]
  grid.axes["y"] = [:int(1), :int(2)]
  grid.exclude = [job("x=1 y=1")]
  grid.include = [job("x=2 z=1")]
  expect jobmatrix.write(grid.expand(), 2000).size <= jobmatrix.to_yaml(grid).size
}

test "a stray job costs no more than a matrix of its own, whatever it looks like" (seed: u64) {
  var rng = random.new(seed), stray = Matrix {}
  grid = small_grid_of_lookalikes(edit rng)
  for name, _ in grid.axes {
    spelling = if rng.below(4) == 0 { name.upper_ascii() } else { copy name }
    stray.axes[spelling] = [choices[rng.below(choices.size)]]
  }

  apart = "{jobmatrix.to_yaml(grid)}---\n{jobmatrix.to_yaml(stray)}"
  expect jobmatrix.write(grid.expand() + stray.expand()).size <= apart.size
}
