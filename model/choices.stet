// What a caller may choose about the matrices.

import ./matrix { Matrix, Settings }

// How many matrices there may be.
pub type MatrixCount =
  // As many as make the text shortest.
  | unlimited
  // No more than this.
  | at_most(Int)
  // The number of distinct jobs divided by the job limit, rounded up.
  | fewest

// The most matrices that this allows, given the fewest that could hold the jobs.
pub fn MatrixCount.most(self, fewest: Int) -> Int {
  match self {
    :unlimited => Int.max_value()
    :at_most(most) => most
    :fewest => fewest
  }
}

// ## The rule on axes

// Whether a matrix is as a caller who names these axes wants it. Naming none leaves it open.
pub spec fn follows(matrix: Matrix, axes: [Text]) -> Bool {
  axes.size == 0
    or ((matrix.axes.is_empty() or matrix.axes.keys() == axes)
      and (every entry in matrix.exclude { is_in_order(entry, axes) })
      and every entry in matrix.include { is_in_order(entry, axes) })
}

pub spec fn is_in_order(entry: Settings, axes: [Text]) -> Bool {
  every i in 1..entry.size { comes_before(entry.keys()[i - 1], entry.keys()[i], axes) }
}

// The caller's names come first, in the caller's order, and the others follow by their bytes.
spec fn comes_before(a: Text, b: Text, axes: [Text]) -> Bool {
  match (axes.find(a), axes.find(b)) {
    (some(i), some(j)) => i < j
    (some(_), none) => true
    (none, some(_)) => false
    (none, none) => a < b
  }
}

// ## Checking it and meeting it

pub fn is_followed(matrix: Matrix, axes: [Text]) -> Bool {
  claim result == follows(matrix, axes)

  axes.is_empty()
    or ((matrix.axes.is_empty() or matrix.axes.keys() == axes)
      and matrix.exclude.all(entry => has_order(entry, axes))
      and matrix.include.all(entry => has_order(entry, axes)))
}

fn has_order(entry: Settings, axes: [Text]) -> Bool {
  claim result == is_in_order(entry, axes)

  names = entry.keys()
  for i in 1..names.size {
    if rank(names[i - 1], axes) >= rank(names[i], axes) { return false }
  }

  true
}

// Returns the same entries, with the settings of each in the order that these axes ask for.
pub fn in_order(take entries: List<Settings>, axes: [Text]) -> List<Settings> {
  claim result.size == (old entries).size and every i, entry in old entries { result[i] == entry }
  claim if axes.is_empty() {
    identical(result, old entries)
  } else {
    every entry in result { is_in_order(entry, axes) }
  }

  if axes.is_empty() { return entries }
  entries.map(entry => reordered(entry, axes))
}

fn reordered(entry: Settings, axes: [Text]) -> Settings {
  claim result == entry and is_in_order(result, axes)

  names = entry.keys().sorted_by(name => rank(name, axes))
  Map.of(names, name => (name, entry[name]))
}

fn rank(name: Text, axes: [Text]) -> (Int, Text) { (axes.find(name) else axes.size, name) }
