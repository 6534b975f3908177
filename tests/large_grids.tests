// Tries grids that are over the limit, and so have to be cut.
import jobmatrix { Matrix, MatrixCount, Settings, Value }
import random
import ./answers { checked_text, combination_count, text_of }
import ../model/samples { axes, grids, job, numbers }

fn square(side: Int) -> List<Settings> {
  grids(["{numbers("a", side, from: 1)} {numbers("b", side, from: 1)}"])
}

test "a grid with two long axes has both of them cut" {
  set_time_limit(120s)

  expect checked_text(square(100), :unlimited).size <= 6_100
}

test "a grid with two long axes has both of them cut for the fewest matrices" {
  set_time_limit(120s)

  text = checked_text(square(100), :fewest)
  expect text.count("matrix:") == 40 and text.size <= 6_444
}

// Blocks of 5 by 5 by 10 would take 3,228 bytes.
test "a grid with three long axes has all of them cut" {
  set_time_limit(120s)

  cube = grids([["a", "b", "c"].map(name => numbers(name, 20, from: 1)).join(" ")])
  text = checked_text(cube, each(:unlimited, :fewest))
  expect text.count("matrix:") == 32 and text.size <= 3_174
}

// ## Any full grid

const odd_values: List<Value> = [
  :text(`${{ a }}`),
  :text("1"),
  :bool(true),
  :text("a-value-that-is-long-enough-to-change-which-axis-is-best-cut"),
]

fn grid_with_long_axes(edit rng: random.Rng) -> Matrix {
  var grid = Matrix {}
  axis_count = 1 + rng.below(3)
  for name in ["a", "longer_name", "c"].first_items(axis_count) {
    var values = List.filled_by(1 + rng.below([40, 12, 5][axis_count - 1]), i => Value.int(i))
    if rng.below(2) == 0 { values.push(odd_values[rng.below(odd_values.size)]) }
    grid.axes[name] = values
  }

  grid
}

// Cuts an axis of each matrix into pieces whose sizes differ by at most one.
fn cut(matrices: [Matrix], axis: Str, piece_count: Int) -> List<Matrix> {
  matrices.flat_map(matrix => List.filled_by(piece_count, i => {
    values = matrix.axes[axis]
    var piece = copy matrix
    piece.axes[axis] =
      values[i * values.size / piece_count..(i + 1) * values.size / piece_count].list()
    piece
  }))
}

// Returns each way to cut one or two axes that keeps the limit, unless it has pieces to spare.
fn even_cuts(grid: Matrix, limit: Int) -> List<List<Matrix>> {
  var found = List<List<Matrix>>()
  for first, first_values in grid.axes {
    for second, second_values in grid.axes {
      for count in 1..=(if first == second { 1 } else { first_values.size }) {
        strips = cut([grid], first, count)
        for other_count in 1..=second_values.size {
          blocks = cut(strips, second, other_count)
          if blocks.all(block => combination_count(block) <= limit) {
            found.push(blocks)
            break
          }
        }
      }
    }
  }

  found
}

type Limit = Int where 1 <= it <= 40

test "a full grid is never longer than an even cut of one or two axes" (limit: Limit, seed: u64) {
  var rng = random.new(seed)
  grid = grid_with_long_axes(edit rng)
  cuts = even_cuts(grid, limit)
  most = combination_count(grid).ceil_div(limit) + [0, 0, 1, 3, 1000][rng.below(5)]
  names = if rng.below(2) == 0 { grid.axes.keys() } else { [] }
  text = jobmatrix.write(
    grid.expand(),
    limit,
    if most > 1000 { :unlimited } else { :at_most(most) },
    names,
  )
  for blocks in cuts {
    if blocks.size <= most { expect text.size <= text_of(blocks).size }
  }
}

// Such an axis has to be cut into single values, which are then additions.
test "a full grid with an unnamed axis, or one named include, is never longer than an even cut" (
  limit: Limit,
  seed: u64,
) {
  var rng = random.new(seed)
  grid = grid_with_long_axes(edit rng)
  (name, names) = [("db", grid.axes.keys()), ("include", List<Text>())][rng.below(2)]
  subgrids = ["my", "pg"].map(value => Matrix { ..grid, include: [job("{name}={value}")] })
  wanted = jobmatrix.expand(subgrids)
  for axis, values in grid.axes {
    for count in 1..=values.size {
      blocks = cut(subgrids, axis, count)
      if blocks.any(block => combination_count(block) > limit) { continue }

      choice = [MatrixCount.unlimited, :at_most(blocks.size)][rng.below(2)]
      expect jobmatrix.write(wanted, limit, choice, names).size <= text_of(blocks).size
      break
    }
  }
}

test "two long axes are cut even if the list has other jobs, or lacks one" {
  grid = Matrix { axes: axes("{numbers("a", 25)} {numbers("b", 25)}") }
  other = Matrix { axes: axes("{numbers("c", 25)} {numbers("d", 25)}") }
  var blocks = cut(cut([grid], "a", 5), "b", 5)
  match each(0..3) {
    0 => blocks.push(Matrix { include: [job("lint=true")] })
    1 => blocks[0].exclude.push(job("a=1 b=1"))
    else => blocks.append(cut(cut([other], "c", 5), "d", 5))
  }

  expect jobmatrix.write(jobmatrix.expand(blocks), 25).size <= text_of(blocks).size
}
