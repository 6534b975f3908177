// Tries grids that are over the limit, and so have to be cut.
import jobmatrix { Matrix, MatrixCount, Settings, Value }
import random
import ./answers { checked_text, text_of }
import ../model/samples { axes, grids, job, jobs, numbers }

// Returns a matrix with these axes, and one more value on `node`.
fn with_node(line: Str, shard_count: Int, node: Str) -> Matrix {
  var matrix = Matrix { axes: axes("{line} {numbers("shard", shard_count, from: 1)}") }
  matrix.axes["node"].push(:text(node))
  matrix
}

const expression = `${{ vars.NODE }}`

test "an expression doesn't get a full grid's jobs listed" {
  wanted = with_node("node=18,20,22,24 os=linux,windows", 51, expression).expand()
  names = each(List<Text>(), ["os", "node", "shard"])
  text = checked_text(wanted, each(:fewest, :at_most(2)), names)
  expect text.count("matrix:") == 2 and text.size <= 550
}

test "two lookalikes don't get a full grid's jobs listed" {
  wanted = with_node("db=mysql,pg,sqlite node=18,20,22,lts os=linux,macos", 25, "20").expand()
  text = checked_text(wanted, :fewest)
  expect text.count("matrix:") == 3 and text.size <= 534
}

fn square(side: Int) -> List<Settings> {
  grids(["{numbers("a", side, from: 1)} {numbers("b", side, from: 1)}"])
}

test "a grid with two long axes has both of them cut" {
  set_time_limit(120s)

  expect checked_text(square(100), :unlimited).size <= 6_100
}

test "a grid with two long axes has both of them cut for the fewest matrices" {
  set_time_limit(120s)

  text = checked_text(square(100), :fewest)
  expect text.count("matrix:") == 40 and text.size <= 6_444
}
