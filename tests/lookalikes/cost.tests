// Lookalikes should lengthen the text only where an entry would have to name one.
import jobmatrix { Matrix, MatrixCount, Settings, Value }
import random
import ../answers {
  as_run, checked_text, combination_count, expect_runs, in_upper_case, plain_count,
}
import ../../model/samples { axes, grids, job, jobs, large_grid, numbers, wheels }

// ## Lists that are within the limit

const big_runner = `${{ vars.BIG_RUNNER }}`

const runners_text = """
  matrix:
    db: [pg, sqlite]
    node: [20, 22, 24]
    os: ["$\{\{ vars.BIG_RUNNER }}", macos-14, windows-2022]

  """

fn runners_without(exclusions: [Str]) -> List<Settings> {
  var matrix = Matrix {
    axes: axes("db=pg,sqlite node=20,22,24 os=macos-14,windows-2022"),
    exclude: jobs(exclusions),
  }

  matrix.axes["os"].push(:text(big_runner))
  matrix.expand()
}

test "an expression doesn't split a full grid" {
  expect jobmatrix.write(runners_without([])) == runners_text
}

test "an expression stays on an axis that no exclusion names" {
  text = jobmatrix.write(runners_without(["db=pg node=20"]))
  expect text == runners_text + "  exclude:\n    - \{db: pg, node: 20}\n"
  expect text.size == 141
}

test "an expression leaves an axis that an entry names" {
  matrices = jobmatrix.plan(runners_without(["node=20 os=macos-14"]))
  for matrix in matrices {
    has_expression = matrix.axes.get("os") is some(values) and values.has(:text(big_runner))
    expect not (has_expression and (matrix.exclude + matrix.include).any(entry => entry.has("os")))
  }

  run = as_run(matrices, value => if value == :text(big_runner) {
    :text("macos-14")
  } else {
    copy value
  })

  expect run.size == 16
  expect run.count(each => each["os"] == :text("macos-14") and each["node"] == :int(20)) == 2
}

test "arm64 and ARM64 cost no more than a matrix for each system" {
  expect wheels().size == 45 and jobmatrix.write(wheels()).size <= 303
  expect_runs(jobmatrix.plan(wheels()), wheels(), value => in_upper_case(value))
}

test "a stray job with a lookalike doesn't split a grid" {
  grid = Matrix { axes: axes("cc=clang,gcc mode=debug,release os=linux,macos") }
  wanted = grid.expand() + [job("cc=msvc mode=Debug os=windows")]
  expect jobmatrix.plan(wanted).any(matrix => matrix.axes.get("mode") == grid.axes.get("mode"))
  expect jobmatrix.write(wanted).size <= 130
}

const choices: List<Value> = [
  :text("debug"),
  :text("Debug"),
  :text("DEBUG"),
  :text("release"),
  :text("1"),
  :text(""),
  :int(1),
  :int(0),
  :int(2),
  :bool(true),
  :bool(false),
  :text(`${{ a }}`),
  :text(`${{ b }}`),
]

fn small_grid_of_lookalikes(edit rng: random.Rng) -> Matrix {
  var grid = Matrix {}
  for name in ["a", "b", "c", "d"].first_items(1 + rng.below(4)) {
    var values = copy choices
    rng.shuffle(edit values)
    grid.axes[name] = values.first_items(1 + rng.below(4))
  }

  grid
}

test "a full grid within the limit is one matrix of axes, whatever its values" (seed: u64) {
  var rng = random.new(seed)
  grid = small_grid_of_lookalikes(edit rng)
  wanted = grid.expand()
  expect jobmatrix.plan(wanted, each(wanted.size, 256)).size == 1
  expect jobmatrix.write(wanted).size == jobmatrix.to_yaml(grid).size
}

test "lookalikes don't split a grid whose entries name only other axes" (seed: u64) {
  var rng = random.new(seed), grid = small_grid_of_lookalikes(edit rng)
  grid.axes["x"] = [:int(1), :int(2), :int(3)]
  grid.axes["y"] = [:int(1), :int(2)]
  grid.exclude = [job("x=1 y=1")]
  grid.include = [job("x=2 z=1")]
  expect jobmatrix.write(grid.expand(), 2000).size <= jobmatrix.to_yaml(grid).size
}

test "a stray job costs no more than a matrix of its own, whatever it looks like" (seed: u64) {
  var rng = random.new(seed), stray = Matrix {}
  grid = small_grid_of_lookalikes(edit rng)
  for name, _ in grid.axes {
    spelling = if rng.below(4) == 0 { name.upper_ascii() } else { copy name }
    stray.axes[spelling] = [choices[rng.below(choices.size)]]
  }

  apart = "{jobmatrix.to_yaml(grid)}---\n{jobmatrix.to_yaml(stray)}"
  expect jobmatrix.write(grid.expand() + stray.expand()).size <= apart.size
}

// ## Grids that an even cut fits into the fewest matrices

// Returns a matrix with these axes, and one more value on `node`.
fn with_node(line: Str, shard_count: Int, node: Str) -> Matrix {
  var matrix = Matrix { axes: axes("{line} {numbers("shard", shard_count, from: 1)}") }
  matrix.axes["node"].push(:text(node))
  matrix
}

const expression = `${{ vars.NODE }}`

test "an expression doesn't get a full grid's jobs listed" {
  wanted = with_node("node=18,20,22,24 os=linux,windows", 51, expression).expand()
  names = each(List<Text>(), ["os", "node", "shard"])
  text = checked_text(wanted, each(:fewest, :at_most(2)), names)
  expect text.count("matrix:") == 2 and text.size <= 550
}

test "two lookalikes don't get a full grid's jobs listed" {
  wanted = with_node("db=mysql,pg,sqlite node=18,20,22,lts os=linux,macos", 25, "20").expand()
  text = checked_text(wanted, :fewest)
  expect text.count("matrix:") == 3 and text.size <= 534
}

test "lookalikes on two axes don't get a full grid's jobs listed" {
  line = "db=mysql,pg,MYSQL node=18,20,22,24 os=linux,macos,windows"
  wanted = with_node(line, 11, expression).expand()
  expect wanted.size == 495

  text = checked_text(wanted, :fewest)
  expect text.count("matrix:") == 2 and not text.contains("include:") and text.size <= 386
}

// ## Grids that no even cut fits into the fewest matrices

test "an expression doesn't get jobs listed beside settings that the axes determine" {
  var matrix =
    with_node("db=mysql,pg,sqlite node=18,20,22,24 os=linux,macos,windows", 22, expression)
  matrix.include = jobs(["os=windows shell=pwsh", "db=pg port=5432"])
  text = checked_text(matrix.expand(), :fewest, each(List<Text>(), ["os", "node", "db", "shard"]))
  expect text.count("matrix:") == 4 and text.size <= 4_000
}

// Each grid nearly fills its matrices, but has room to keep all values of `node` together. The
// search is a heuristic, so the grids are drawn from one seed.
test "a lookalike doesn't make a drawn grid half as long again as a plain value does" {
  set_time_limit(120s)

  limit = 64
  var rng = random.new(1)
  for _ in 0..40 {
    line = ["os=linux,windows", "db=my,pg os=linux,macos,windows"][rng.below(2)]
    nodes = numbers("node", 2 + rng.below(5), from: 20)
    row_count = (2 + rng.below(4)) * (limit / (axes(nodes)["node"].size + 1))
    shard_count = row_count / combination_count(Matrix { axes: axes(line) })
    additions = jobs(["os=windows shell=pwsh", "timeout=10"].first_items(rng.below(3)))
    is_named = rng.below(2) == 0
    sizes = ["latest", [expression, "20"][rng.below(2)]].map(node => {
      matrix = Matrix { ..with_node("{line} {nodes}", shard_count, node), include: additions }
      names = if is_named { matrix.axes.keys() } else { [] }
      jobmatrix.write(matrix.expand(), limit, :fewest, names).size
    })

    expect 2 * sizes[1] <= 3 * sizes[0]
  }
}

// Matrices with all values of `node` would leave too much room unused, or none for the lint job.
test "an expression shares its matrices with only some values, if that's the way to fit" {
  (line, shard_count, odd) = each(
    ("node=18,20 os=linux,windows", 213, List<Settings>()),
    (
      "db=my,pg node=18,20,22,24 os=linux,macos,windows",
      23,
      jobs(["db=pg node=18 os=linux shard=lint"]),
    ),
  )

  matrix = with_node(line, shard_count, expression)
  expect checked_text(matrix.expand() + odd, :fewest, matrix.axes.keys()).size <= 3_000
}

test "an expression in a large grid costs no more than one matrix its axes" {
  var wanted = large_grid() + grids(["a=20 {numbers("b", 12)} {numbers("c", 5)}"])
  for edit each in wanted {
    if each["c"] == :int(0) { each["c"] = :text(`${{ vars.c }}`) }
  }

  expect jobmatrix.plan(wanted).size > 12
  expect plain_count(wanted, :fewest) <= 1
  expect checked_text(wanted, :fewest).size <= 12_000
}

// ## Choices that get jobs listed

test "arm64 and ARM64 are listed if they have to share a matrix" {
  (most, size) = each((2, 400), (1, 1_000))
  text = checked_text(wheels(), :at_most(most))
  expect text.count("matrix:") == most and text.size <= size

  matrices = jobmatrix.plan(wheels(), matrices: :at_most(most))
  expect_runs(matrices, wheels(), value => in_upper_case(value))
}

test "an expression on an axis that entries would name leaves a plain list" {
  var wanted = grids(["db=pg,sqlite node=20,22,24 os=big,macos-14,windows-2022"])
  wanted.retain(each => each["os"] != :text("macos-14") or each["node"] != :int(20))
  for edit each in wanted {
    if each["os"] == :text("big") { each["os"] = :text(`${{ vars.BIG_RUNNER }}`) }
  }

  text = checked_text(wanted, :at_most(1), ["os", "node", "db"])
  expect text.size == 795 and text.starts_with("matrix:\n  include:\n")
  expect text.contains(`{os: macos-14, node: 22, db: pg}`)
}

// README.md gives this as a list that's many times longer with the fewest matrices.
test "a setting that depends on an axis with an expression is short only with a matrix to spare" {
  var matrix = Matrix {
    axes: axes(
      "db=mysql,pg,sqlite node=18,20,22 os=linux,macos,windows {numbers("shard", 12, from: 1)}"
    ),
    include: [job("os=linux shell=bash")],
  }

  matrix.axes["os"].push(:text(`${{ vars.RUNNER }}`))
  expect matrix.expand().size == 432

  (count, matrix_count, size) =
    each((MatrixCount.unlimited, 3, 401), (:at_most(3), 3, 401), (:fewest, 2, 9_347))
  text = checked_text(matrix.expand(), count)
  expect text.count("matrix:") == matrix_count and text.size <= size
}
