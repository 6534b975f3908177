// The combinations of some axes, and a search for a few broad patterns that cover chosen ones.
// Exclusions and extra settings are both found this way.

part proofs/grid

import ./catalog { Catalog, Entry, SettingId }

// The number of a combination. Its digits are the positions of its values on the axes.
pub type Cell = Int

pub type Grid { axes: List<Axis>, pub readonly size: Int }
  claim 1 <= @size <= Size.max_items()
  claim every axis in @axes { axis.values.size >= 1 and 1 <= axis.stride <= @size }
  claim stride_at(@axes, @size, 0) == 1
  claim every i, axis in @axes {
    stride_at(@axes, @size, i + 1) == axis.stride * axis.values.size
  }

data Axis { values: List<SettingId>, stride: Int }

// Where a cell is on an axis: its value, and how many others come before and after that one.
data Place { value: SettingId, stride: Size, before: Size, after: Size }

// What the patterns have to do with a cell.
pub type Mark =
  // Some pattern with this label has to match the cell, and none with another label may.
  | cover(Int)
  // No pattern may match it.
  | avoid
  // It doesn't matter.
  | free

pub data Pattern { label: Int, settings: Entry }

// A pattern, with the cells that it matches and that have its label.
data Block { pattern: Pattern, covered: List<Cell> }

// Each axis has to have its values in order. Returns none if no list could hold all the cells.
pub fn Grid.new(axes: [List<SettingId>]) -> Grid? {
  proved require every values in axes { values.size >= 1 }
  claim if result is some(grid) { grid.axis_count() == axes.size }
  claim if result is some(grid) {
    every id: Int {
      if grid.has_value(id) {
        any values in axes { values.has(id) }
      }
    }
  }

  var found = List<Axis>(), size = 1
  for values in axes {
    found.push(Axis { values, stride: size })
    size = try size.checked_mul(values.size)
    if size > Size.max_items() { return none }
  }

  Grid { axes: found, size }
}

pub fn Grid.axis_count(self) -> Int { @axes.size }

pub spec fn Grid.has_value(self, id: SettingId) -> Bool {
  any axis in @axes { axis.values.has(id) }
}

pub spec fn Grid.is_in(self, catalog: Catalog) -> Bool {
  every id: Int {
    if @has_value(id) { catalog.has_setting(id) }
  }
}

// Takes one value for each axis.
pub fn Grid.cell(self, values: [SettingId]) -> Cell {
  require values.size == @axis_count()
  claim 0 <= result < @size

  var cell = 0
  for i, axis in @axes {
    invariant 0 <= cell < stride_at(@axes, @size, i)

    // A value's position is the number of values after the first that it has reached.
    position = axis.values[1..].partition_point(id => id <= values[i])
    cell += position * axis.stride
  }

  cell
}

// Returns patterns that do as the marks ask, and none that the others make unnecessary. It prefers
// those that cover many cells for their size.
pub fn Grid.cover(self, catalog: Catalog, marks: [Mark]) -> List<Pattern> {
  require marks.size == @size
  proved require @is_in(catalog)
  claim every pattern in result { @can_give(pattern, marks) }

  // The counts are wide so that it's simple to prove that they can't overflow.
  var blocks = List<Block>(), times_covered = List.filled(@size, i128(0))
  for seed, mark in marks {
    // Each seed adds at most one list of cells to the counts.
    invariant every times in times_covered { 0 <= times <= seed * Size.max_items() }
    invariant every block in blocks {
      @can_give(block.pattern, marks) and are_between(block.covered, 0, @size - 1)
    }

    :cover(label) = mark else continue
    if times_covered[seed] > 0 { continue }

    block = @best_block(catalog, marks, seed, label, times_covered)
    for i, cell in block.covered {
      invariant every times in times_covered { 0 <= times <= seed * Size.max_items() + i }

      times_covered[cell] += 1
    }

    blocks.push(block)
  }

  needed_patterns(blocks, times_covered)
}

// Widens the seed from each axis in turn, and keeps the block that newly covers the most per byte.
fn Grid.best_block(
  self,
  catalog: Catalog,
  marks: [Mark],
  seed: Cell,
  label: Int,
  times_covered: [i128],
) -> Block {
  proved require @is_in(catalog),
    0 <= seed < @size,
    marks.size == @size,
    times_covered.size == @size
  claim result.pattern.label == label and are_between(result.covered, 0, @size - 1)
  claim every id in result.pattern.settings { @has_value(id) }

  places = @places(seed)
  var best = widen(marks, seed, label, places, 0)
  var best_score = best.score(catalog, times_covered)
  for first in 1..places.size {
    block = widen(marks, seed, label, places, first)
    score = block.score(catalog, times_covered)
    if score > best_score { (best, best_score) = (block, score) }
  }

  best
}

fn Block.score(self, catalog: Catalog, times_covered: [i128]) -> F64 {
  proved require are_between(@covered, 0, times_covered.size - 1),
    catalog.has_settings(@pattern.settings)

  F64(@covered.count(cell => times_covered[cell] == 0)) / catalog.entry_size(@pattern.settings)
}

// Whether a pattern has one of the marks' labels, and only values from the axes.
pub spec fn Grid.can_give(self, pattern: Pattern, marks: [Mark]) -> Bool {
  marks.has(:cover(pattern.label)) and every id in pattern.settings { @has_value(id) }
}

// Later blocks may have covered all of an earlier one. The smallest are the first to go.
fn needed_patterns(take blocks: List<Block>, take times_covered: List<i128>) -> List<Pattern> {
  proved require every block in blocks { are_between(block.covered, 0, times_covered.size - 1) }
  proved require every times in times_covered { times >= 0 }
  claim every pattern in result {
    any block in blocks { block.pattern == pattern }
  }

  blocks.sort_by(block => block.covered.size)
  var patterns = List<Pattern>()
  for done, block in blocks {
    invariant times_covered.size == (old times_covered).size
    invariant every times in times_covered { times >= -done * Size.max_items() }

    if block.covered.any(cell => times_covered[cell] == 1) {
      patterns.push(block.pattern)
    } else {
      for i, cell in block.covered {
        invariant times_covered.size == (old times_covered).size
        invariant every times in times_covered { times >= -done * Size.max_items() - i }

        // `stet add` would report a plain `-= 1` as unproved, though this proof covers it.
        times_covered[cell] = times_covered[cell].checked_sub(1) else never
      }
    }
  }

  patterns.sorted_by(pattern => pattern.settings[..])
}

// Returns the cell's place on each axis.
fn Grid.places(self, cell: Cell) -> List<Place> {
  proved require 0 <= cell < @size
  claim room_before(result) == cell and room_after(result) == @size - 1 - cell
  claim every place in result { @has_value(place.value) }

  var places = List<Place>()
  for i, axis in @axes {
    spec stride = stride_at(@axes, @size, i)

    invariant room_before(places) == cell % stride
      and room_after(places) == stride - 1 - cell % stride

    before = cell / axis.stride % axis.values.size
    proof next_digit(cell, axis.stride, axis.values.size)
    places.push(Place {
      value: axis.values[before],
      stride: axis.stride,
      before,
      after: axis.values.size - 1 - before,
    })
  }

  places
}

// Starts with the pattern that matches only the seed, and leaves out each axis that the marks let
// it. An axis that goes early may force a later one to stay, so the caller says which is first.
fn widen(marks: [Mark], seed: Cell, label: Int, places: [Place], first: Size) -> Block {
  proved require first <= places.size
  proved require room_before(places) == seed and room_after(places) == marks.size - 1 - seed
  claim result.pattern.label == label and are_between(result.covered, 0, marks.size - 1)
  claim every id in result.pattern.settings {
    any place in places { place.value == id }
  }

  var cells: List<Cell> = [seed], settings = Entry()
  spec var left = places[first..] + places[..first]
  prove room_before(left) == room_before(places) and room_after(left) == room_after(places) by {
    room_is_split(places[..first], places[first..])
  }

  for turn in 0..places.size {
    // Every cell still has room to move along the axes that are left.
    invariant left == (places[first..] + places[..first])[turn..]
    invariant cells.size >= 1
      and are_between(cells, room_before(left), marks.size - 1 - room_after(left))

    place =
      places[if first + turn < places.size { first + turn } else { first + turn - places.size }]
    proof room_is_split([place], left[1..])
    spec left = left[1..]
    if not place.spread(edit cells, marks, label, proof_only(left)) { settings.push(place.value) }
  }

  settings.sort()
  cells.retain(cell => marks[cell] is :cover(_))
  Block { pattern: Pattern { label, settings }, covered: cells }
}

// Takes cells that are at this place on its axis, and adds their like at every other place. If the
// marks forbid one of those, it adds none and returns false. The axes in `later` are still to come.
fn Place.spread(
  self,
  edit cells: List<Cell>,
  marks: [Mark],
  label: Int,
  later: ProofOnly<List<Place>>,
) -> Bool {
  spec low = room_before(later)
  spec high = marks.size - 1 - room_after(later)
  proved require cells.size >= 1
  proved require are_between(cells, low + @before * @stride, high - @after * @stride)
  claim are_between(cells, low, high) and cells.size >= 1

  count = cells.size
  for step in -@before..@after + 1 {
    if step == 0 { continue }
    offset = step * @stride
    for i in 0..count {
      cell = cells[i] + offset
      if marks[cell] != :free and marks[cell] != :cover(label) {
        cells.truncate(count)
        return false
      }

      cells.push(cell)
    }
  }

  true
}
