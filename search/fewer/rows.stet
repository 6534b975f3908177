// Divides a grid with lookalikes on an axis so that no entry has to name that axis.
//
// A row is the jobs that differ only on the axes with lookalikes. A matrix that takes the same part
// of some rows can exclude whatever it lacks by the other axes. The lookalikes all go in such
// matrices, and whatever jobs those leave can be packed in any way.

import ../axes
import ../catalog { Catalog, JobId, NameId }
import ../draft { Draft, are_in }
import ../fit { Batch }
import ../lookalikes
import ../partitions { Partition }
import ./packing

// A matrix that takes the first `width` jobs from each of `height` rows.
data Shape { width: Size, height: Height }

type Height = Int where it >= 1

// Returns drafts for all of the catalog's jobs, if one of their axes has lookalikes. There are no
// more than `most` if the rows can be made to fit.
pub fn for_all_jobs(catalog: Catalog, job_limit: Int, most: Size) -> List<Draft>? {
  proved require job_limit >= 1
  claim if result is some(drafts) { are_in(drafts, catalog) }

  if not catalog.has_lookalikes { return none }

  jobs = catalog.all_jobs()
  names = axes.for_sorting(catalog, jobs)
  with_any = lookalikes.names_with_any(catalog, jobs)
  row_axes = names.filter(name => with_any.has(name))
  if row_axes.is_empty() { return none }

  set_aside = lookalikes.to_set_aside(catalog, jobs)
  with_lookalike =
    Set.of(jobs.filter(job => catalog.select(job, row_axes).any(id => set_aside.has(id))))
  rows = longest_rows(catalog, jobs, names, row_axes, with_lookalike)
  row = try rows.first()

  // Part of a row that spans several axes wouldn't be a grid.
  least_width = if row_axes.size > 1 { row.size } else { row.count(job => with_lookalike.has(job)) }
  spare_room = F64(most) * F64(job_limit) - F64(jobs.size)
  shapes = try widest_shapes(rows.size, max(least_width, 1), row.size, job_limit, spare_room)
  drafts = filled(catalog, rows, shapes)
  placed = Set.of(drafts.flat_map(draft => draft.jobs()))
  drafts + packing.pack(catalog, jobs.filter(job => not placed.has(job)), job_limit)
}

// Returns the rows in order, each with its lookalikes first. It leaves out any that are shorter
// than the rest, as an odd job's is.
fn longest_rows(
  catalog: Catalog,
  jobs: [JobId],
  names: [NameId],
  row_axes: [NameId],
  with_lookalike: Set<JobId>,
) -> Partition {
  proved require catalog.has_jobs(jobs)
  claim partitions.is_in(result, catalog)

  clear = names.filter(name => not row_axes.has(name))
  sorted = catalog.sorted_along(jobs, clear + row_axes)
  rows = partitions.grouped(sorted, sorted.map(job => catalog.select(job, clear)))
  longest = rows.map(row => row.size).max()
  var found = Partition()
  for row in rows {
    if row.size == longest {
      found.push(row.sorted_by(job => not with_lookalike.has(job)))
    }
  }

  found
}

// Deals the rows out to matrices of these shapes.
fn filled(catalog: Catalog, rows: Partition, shapes: [Shape]) -> List<Draft> {
  proved require partitions.is_in(rows, catalog)
  claim are_in(result, catalog)

  var drafts = List<Draft>(), done = 0
  for shape in shapes {
    taken = rows[done..].first_items(shape.height)
    drafts.push(fitted(catalog, taken, shape.width))
    done += taken.size
  }

  drafts
}

fn fitted(catalog: Catalog, rows: [List<JobId>], width: Size) -> Draft {
  proved require partitions.is_in(rows, catalog)
  claim result.is_in(catalog)

  var jobs = List<JobId>()
  for row in rows { jobs.extend(row.first_items(width)) }

  // A listed job would name every axis, so even rare values stay on theirs.
  jobs.sort()
  fit.on_axes(catalog, Batch(jobs), axes.guess(catalog, jobs), rare: :keep)
}

// Returns matrices that take part of each row, and are as wide as they can be without leaving more
// than the spare room unused. If that can't be done, they leave the least that they can.
fn widest_shapes(
  row_count: Size,
  least_width: Size,
  most_width: Size,
  job_limit: Int,
  spare_room: F64,
) -> List<Shape>? {
  proved require least_width >= 1, job_limit >= 1

  var full = List<Shape>()
  for width in reverse least_width..=min(most_width, job_limit) {
    full.push(Shape { width, height: job_limit / width })
  }

  // Item n is the least room that n rows can leave unused.
  var least_unused: List<F64> = [0.0]
  for left in 1..=row_count {
    least_unused.push(
      try full.map(shape => shape.unused_in_all(left, job_limit, least_unused)).min()
    )
  }

  var found = List<Shape>(), left = row_count, allowed = max(spare_room, least_unused[row_count])
  while left > 0 {
    decreases left

    shape =
      try full.first_where(each => each.unused_in_all(left, job_limit, least_unused) <= allowed)
    found.push(shape)
    allowed -= shape.unused(left, job_limit)
    left -= min(shape.height, left)
  }

  found
}

// The room that the matrix leaves unused, if there are only this many rows left for it.
fn Shape.unused(self, rows_left: Size, job_limit: Int) -> F64 {
  F64(job_limit) - F64(@width) * F64(min(@height, rows_left))
}

// The same, with the least that the matrices after it can leave.
fn Shape.unused_in_all(self, rows_left: Size, job_limit: Int, least_unused: [F64]) -> F64 {
  proved require 1 <= rows_left <= least_unused.size

  @unused(rows_left, job_limit) + least_unused[max(rows_left - @height, 0)]
}
