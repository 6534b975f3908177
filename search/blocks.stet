// Cuts a grid into blocks that fit the limit, by cutting its axes into even pieces.
//
// Each block repeats the values of its pieces, and which values share a piece makes no difference
// to the total. So every cut can be weighed without being made.

import ./axes
import ./catalog { Catalog, JobId, NameId, SettingId, TextSize }
import ./draft { Draft, are_in }
import ./fit { Batch }
import ./partitions { Partition }

// Blocks are sized as if they were full, so a grid is only cut if this share of its combinations
// are jobs. There are no more cuts than combinations, so this also bounds the work.
const least_fullness = 0.5

// How many values each piece of an axis has, though the last may have fewer.
type Width = Int where it >= 1

// A way to cut the first few axes of a grid.
data Cut {
  widths: List<Width> = [],
  // How many combinations of the other axes a block still has room for.
  room: Int,
  // These count all of the blocks, and the bytes that the values take on their axes.
  block_count: F64 = 1.0,
  values_size: TextSize = 0.0,
}

// Returns drafts for all of the catalog's jobs, if those are mostly a grid that `most` blocks can
// hold. Any odd jobs have further drafts.
pub fn for_all_jobs(catalog: Catalog, job_limit: Int, most: Int = Int.max_value()) -> List<Draft>? {
  proved require job_limit >= 1
  claim if result is some(drafts) { are_in(drafts, catalog) }

  jobs = catalog.all_jobs()
  names = axes.guess(catalog, jobs)
  whole = fit.on_axes(catalog, Batch(jobs), names)
  grids = if whole.axes.is_empty() { subgrids(catalog, jobs, names) } else { [whole] }
  var drafts = List<Draft>()
  for grid in grids {
    blocks = try divide(catalog, grid, job_limit, most / grids.size)
    drafts.append(blocks.map(block => fit.quickly(catalog, block)))
  }

  drafts
}

// A grid may have more axes than the caller named, or one with a section's name. Then each choice
// of their values needs its own matrices.
fn subgrids(catalog: Catalog, jobs: [JobId], names: [NameId]) -> List<Draft> {
  proved require catalog.has_jobs(jobs)
  claim are_in(result, catalog)

  off_axes = jobs.map(job => catalog.jobs[job].filter(id => not names.has(catalog.name_of(id))))
  partitions.grouped(jobs, off_axes).map(part => fit.on_axes(catalog, Batch(part), names))
}

// Divides the grid's combinations by the shortest cut into at most `most` blocks, if there's one.
// The jobs that it lists go in further groups.
pub fn divide(
  catalog: Catalog,
  grid: Draft,
  job_limit: Int,
  most: Int = Int.max_value(),
) -> Partition? {
  proved require grid.is_in(catalog), job_limit >= 1
  claim if result is some(groups) { partitions.is_in(groups, catalog) }

  cut = try shortest_cut(catalog, grid, job_limit, most)
  var piece_of = Map<SettingId, Int>()
  for axis, values in grid.axes {
    for position, id in values { piece_of[id] = position / cut.widths[axis] }
  }

  pieces = grid.combined.map(job => catalog.jobs[job].filter_map(id => copy piece_of.get(id)))
  partitions.grouped(grid.combined, pieces) + partitions.in_chunks(grid.listed, job_limit)
}

// Guesses how many more bytes the grid would take in blocks than it does whole.
pub fn added_size(catalog: Catalog, grid: Draft, job_limit: Int) -> TextSize? {
  proved require grid.is_in(catalog)

  cut = try shortest_cut(catalog, grid, job_limit, Int.max_value())
  cut.size(frame_size(catalog, grid)) - Draft { axes: grid.axes, extras: grid.extras }.size(catalog)
}

fn shortest_cut(catalog: Catalog, grid: Draft, job_limit: Int, most: Int) -> Cut? {
  proved require grid.is_in(catalog)
  claim if result is some(cut) { cut.widths.size == grid.axes.size }

  var combinations = 1.0
  for values in grid.axes { combinations *= F64(values.size) }
  if F64(grid.combined.size) < least_fullness * combinations { return none }

  var cuts: List<Cut> = [Cut { room: job_limit }]
  for done, values in grid.axes {
    invariant every cut in cuts { cut.widths.size == done }

    cuts = with_axis(cuts, values.size, catalog.values_size(values))
  }

  frame = frame_size(catalog, grid)
  cuts.filter(cut => cut.block_count <= F64(most)).min_by(cut => cut.size(frame))
}

// Returns each way to go on from one of the cuts, with an axis whose values take this many bytes.
fn with_axis(cuts: [Cut], value_count: Size, values_size: TextSize) -> List<Cut> {
  claim every longer in result {
    any cut in cuts { longer.widths.size == cut.widths.size + 1 }
  }

  var found = List<Cut>()
  for width in reverse 1..=value_count {
    // Narrower pieces leave more room, so only the narrowest for their number are tried.
    piece_count = value_count.ceil_div(width)
    if value_count.ceil_div(piece_count) < width { continue }

    for cut in cuts {
      if width > cut.room { continue }

      found.push(Cut {
        widths: cut.widths + [width],
        room: cut.room / width,
        block_count: cut.block_count * F64(piece_count),
        values_size: cut.values_size * F64(piece_count) + values_size * cut.block_count,
      })
    }
  }

  found
}

// The bytes that each block takes besides its values, if it needs all of the grid's extra settings.
fn frame_size(catalog: Catalog, grid: Draft) -> TextSize {
  proved require grid.is_in(catalog)

  Draft { axes: grid.axes, extras: grid.extras }.size(catalog)
    - grid.axes.sum(values => catalog.values_size(values))
}

fn Cut.size(self, frame: TextSize) -> TextSize { @block_count * frame + @values_size }
