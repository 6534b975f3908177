// The combinations of some axes, and a search for a few broad patterns that cover chosen ones.
// Exclusions and extra settings are both found this way.

import ./catalog { Entry, SettingId, TextSize }

// The number of a combination. Its digits are the positions of its values on the axes.
pub type Cell = Int

pub type Grid { axes: List<Axis>, pub readonly size: Int }

data Axis { values: List<SettingId>, stride: Int }

// What the patterns have to do with a cell.
pub type Mark =
  // Some pattern with this label has to match the cell, and none with another label may.
  | cover(Int)
  // No pattern may match it.
  | avoid
  // It doesn't matter.
  | free

pub data Pattern { label: Int, settings: Entry }

// A pattern, with the cells that it matches and that have its label.
data Block { pattern: Pattern, covered: List<Cell> }

// Each axis has to have its values in order.
pub fn Grid.new(axes: [List<SettingId>]) -> Grid {
  var grid = Grid { axes: [], size: 1 }
  for values in axes {
    grid.axes.push(Axis { values, stride: grid.size })
    grid.size *= values.size
  }

  grid
}

// Takes one value for each axis.
pub fn Grid.cell(self, values: [SettingId]) -> Cell {
  var cell = 0
  for i, axis in @axes {
    cell += axis.values.partition_point(id => id < values[i]) * axis.stride
  }

  cell
}

// Returns patterns that do as the marks ask, and none that the others make unnecessary. It prefers
// those that cover many cells for their size.
pub fn Grid.cover(self, marks: [Mark], size_of: fn([SettingId]) -> TextSize) -> List<Pattern> {
  require marks.size == @size

  var blocks = List<Block>(), times_covered = List.filled(@size, 0)
  for seed, mark in marks {
    :cover(label) = mark else continue
    if times_covered[seed] > 0 { continue }

    var choices = List.filled_by(max(@axes.size, 1), first => @widen(marks, seed, label, first))
    best = choices.find_max_by(block => {
      F64(block.covered.count(cell => times_covered[cell] == 0)) / size_of(block.pattern.settings)
    }) else panic("there's at least one choice")

    for cell in choices[best].covered { times_covered[cell] += 1 }
    blocks.push(choices.swap_remove(best))
  }

  // Later blocks may have covered all of an earlier one. The smallest are the first to go.
  blocks.sort_by(block => block.covered.size)
  var patterns = List<Pattern>()
  for block in blocks {
    if block.covered.any(cell => times_covered[cell] == 1) {
      patterns.push(block.pattern)
    } else {
      for cell in block.covered { times_covered[cell] -= 1 }
    }
  }

  patterns.sorted_by(pattern => pattern.settings[..])
}

// Starts with the pattern that matches only the seed, and leaves out each axis that the marks let
// it. An axis that goes early may force a later one to stay, so the caller says which is first.
fn Grid.widen(self, marks: [Mark], seed: Cell, label: Int, first: Int) -> Block {
  var cells: List<Cell> = [seed], settings = Entry()
  for turn in 0..@axes.size {
    axis = @axes[(first + turn) % @axes.size]
    position = seed / axis.stride % axis.values.size
    if not axis.spread(edit cells, position, marks, label) { settings.push(axis.values[position]) }
  }

  settings.sort()
  cells.retain(cell => marks[cell] is :cover(_))
  Block { pattern: Pattern { label, settings }, covered: cells }
}

// Takes cells that are at one position on this axis, and adds their like at every other position.
// If the marks forbid one of those, it adds none and returns false.
fn Axis.spread(self, edit cells: List<Cell>, from: Int, marks: [Mark], label: Int) -> Bool {
  count = cells.size
  for position in 0..@values.size {
    if position == from { continue }
    for i in 0..count {
      cell = cells[i] + (position - from) * @stride
      if marks[cell] != :free and marks[cell] != :cover(label) {
        cells.truncate(count)
        return false
      }

      cells.push(cell)
    }
  }

  true
}
