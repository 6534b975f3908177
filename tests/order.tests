// Tries the order of the matrices, of their axes and of the values on each.
import jobmatrix { Matrix, Value }
import ../model/samples { jobs }

test "axes are in order of their bytes, and values go from Bools to numbers to texts" {
  values: List<Value> = [
    :text("b"),
    :int(10),
    :text("B2"),
    :bool(true),
    :int(-5),
    :bool(false),
    :int(9),
  ]
  matrix = Matrix { axes: Map.of_pairs([("a", values), ("Z", [Value.int(2), :int(1)].list())]) }
  expect jobmatrix.write(matrix.expand())
    == "matrix:\n  Z: [1, 2]\n  a: [false, true, -5, 9, 10, B2, b]\n"
}

test "numbers come before texts, even those that begin with a digit" {
  expect jobmatrix.write(jobs(["node=20", "node=18.x", "node=lts/iron", "node=8"]))
    == "matrix:\n  node: [8, 20, 18.x, lts/iron]\n"
}

test "with a limit of one job, each matrix has the named axes, and the matrices are sorted" {
  expect jobmatrix.write(jobs(["os=linux node=22", "os=linux node=20"]), 1, axes: ["os", "node"])
    == "matrix:\n  os: [linux]\n  node: [20]\n---\nmatrix:\n  os: [linux]\n  node: [22]\n"
}
