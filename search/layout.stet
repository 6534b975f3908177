// Writes jobs as one matrix, once its axes have been chosen.

import ./catalog { Catalog, Column, Entry, JobId, NameId }
import ./draft { Draft }
import ./extras
import ./grid { Cell, Grid, Mark }
import ./lookalikes

// Each name costs a pass over all the combinations, however few jobs have it. So jobs are listed if
// the average one has less than this share of the names, unless there are too few for it to matter.
const least_share_of_names = 1.0 / 32.0
const few_jobs = 256

// Returns the jobs that can be combinations of these axes, if all the others are to be listed.
//
// A listed job only becomes a job of its own if no combination agrees with it on the axes. So a job
// has to be listed too if another agrees with it on each axis that the other has.
pub fn combinable(catalog: Catalog, jobs: [JobId], axes: [NameId]) -> List<JobId> {
  proved require catalog.has_jobs(jobs)
  claim catalog.all_have(result, axes)

  var jobs_at = Map<Entry, Int>(), shapes = Set<List<NameId>>()
  for job in jobs {
    on_axes = catalog.select(job, axes)
    jobs_at.increment(on_axes)
    if on_axes.size < axes.size { shapes.put(on_axes.map(id => catalog.name_of(id))) }
  }

  jobs.filter(job => {
    on_axes = catalog.select(job, axes)
    on_axes.size == axes.size
      and jobs_at[on_axes] == 1
      and not shapes.any(shape => jobs_at.has(catalog.select(job, shape)))
  })
}

// Returns a matrix in which the `combined` jobs are combinations, and the other jobs are listed.
// They have to be some of those that `combinable` returns. A listed job's combination is excluded.
// If a service could misread that matrix, all of the jobs are listed.
pub fn lay_out(catalog: Catalog, jobs: [JobId], axes: [NameId], combined: [JobId]) -> Draft {
  proved require catalog.has_jobs(jobs), catalog.all_have(combined, axes)
  claim result.is_in(catalog), catalog.all_have(result.combined, axes)

  columns = catalog.columns(combined)
  if have_too_many_names(columns, combined.size) { return Draft { listed: jobs } }

  barred = catalog.barred_names(jobs)
  if axes.any(name => barred.has(name)) { return Draft { listed: jobs } }

  is_combined = Set.of(combined)
  listed = jobs.filter(job => not is_combined.has(job))
  in_listed = lookalikes.settings_to_check(catalog, listed, [])
  var on_axes = List<Column>(), determined = List<Column>()
  for column in columns {
    invariant every each in on_axes {
      catalog.has_column(each) and (each.values.size == 1 or axes.has(each.name))
    }

    // A setting that all of the combinations share reads best as an axis with one value, unless the
    // caller named the axes.
    is_shared = column.values.size == 1 and column.job_count == combined.size
    is_safe = not barred.has(column.name)
      and not lookalikes.could_confuse(catalog, in_listed, column.values)
    if axes.has(column.name) or (is_shared and is_safe and not catalog.has_named_axes()) {
      on_axes.push(column)
    } else {
      determined.push(column)
    }
  }

  if on_axes.is_empty() { return Draft { listed: jobs } }

  // No pattern needs an axis that has only one value.
  varied = on_axes.filter(column => column.values.size > 1)
  names = varied.map(column => column.name)
  grid = Grid(varied.map(column => column.values)) else return Draft { listed: jobs }
  cells = combined.map(job => grid.cell(catalog.select(job, names)))
  draft = Draft {
    axes: on_axes.map(column => column.values),
    exclusions: exclusions(catalog, grid, cells),
    extras: extras.additions(catalog, grid, combined, cells, determined),
    combined,
    listed,
  }

  if lookalikes.are_named_in(catalog, draft) { Draft { listed: jobs } } else { draft }
}

fn have_too_many_names(columns: [Column], job_count: Size) -> Bool {
  setting_count = columns.sum(column => F64(column.job_count))
  job_count > few_jobs and setting_count / F64(job_count) < least_share_of_names * F64(columns.size)
}

fn exclusions(catalog: Catalog, grid: Grid, wanted_cells: [Cell]) -> List<Entry> {
  proved require grid.is_in(catalog), every cell in wanted_cells { 0 <= cell < grid.size }
  claim catalog.has_entries(result)

  var marks = List.filled(grid.size, Mark.cover(0))
  for cell in wanted_cells { marks[cell] = :avoid }
  grid.cover(catalog, marks).map(pattern => pattern.settings)
}
