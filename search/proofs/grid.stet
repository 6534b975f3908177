// Why no cell's number is ever outside its grid.

part of grid

// An axis's stride. The one after the last axis is the size of the grid.
spec fn stride_at(axes: [Axis], size: Int, i: Int) -> Int {
  if 0 <= i < axes.size { axes[i].stride } else { size }
}

// How far a cell's number can fall, by moving along these axes.
spec fn room_before(places: [Place]) -> Int {
  claim result >= 0

  places.sum(place => place.before * place.stride)
}

// How far it can rise.
spec fn room_after(places: [Place]) -> Int {
  claim result >= 0

  places.sum(place => place.after * place.stride)
}

spec fn are_between(cells: [Cell], low: Int, high: Int) -> Bool {
  every cell in cells { low <= cell <= high }
}

proof fn room_is_split(first: [Place], second: [Place]) {
  claim room_before(first + second) == room_before(first) + room_before(second)
  claim room_after(first + second) == room_after(first) + room_after(second)
}

proof fn next_digit(cell: Int, stride: Int, count: Int) {
  require cell >= 0, stride >= 1, count >= 1
  claim cell % (stride * count) == cell % stride + cell / stride % count * stride
}
