// Writes the settings that the axes determine, as additions that go into the combinations.

import ./catalog { Catalog, Column, Entry, JobId, SettingId }
import ./grid { Cell, Grid, Mark, Pattern }

// Returns additions that give each of the jobs its settings in these columns. Each job has to be at
// the cell with the same index, and all other cells have to be excluded.
pub fn additions(
  catalog: Catalog,
  grid: Grid,
  jobs: [JobId],
  cells: [Cell],
  columns: [Column],
) -> List<Entry> {
  // Settings with the same condition on the axes share an addition.
  var by_condition = Map<Entry, Entry>(), marks = List.filled(grid.size, Mark.free)
  for column in columns {
    for i, job in jobs {
      marks[cells[i]] = if catalog.lookup(job, column.name) is some(id) {
        :cover(id)
      } else {
        :avoid
      }
    }

    var patterns = grid.cover(marks, entry => catalog.entry_size(entry))

    // An addition can override a setting but can't remove it, so a default has to suit every job.
    if column.job_count == jobs.size and best_default(catalog, patterns, by_condition) is some(id) {
      patterns.retain(pattern => pattern.label != id)
      patterns.push(Pattern { label: id, settings: [] })
    }

    for pattern in patterns {
      by_condition.get_or_insert(pattern.settings, []).push(pattern.label)
    }
  }

  // The defaults have an empty condition, which sorts first, so the others override them.
  by_condition.keys().sorted().map(condition => condition + by_condition[condition])
}

// Returns the value that would save the most as the default, if any would save something.
fn best_default(
  catalog: Catalog,
  patterns: [Pattern],
  by_condition: Map<Entry, Entry>,
) -> SettingId? {
  var savings = Map<SettingId, Int>()
  for pattern in patterns {
    as_default = added_size(catalog, Pattern { label: pattern.label, settings: [] }, by_condition)
    savings.get_or_insert(pattern.label, -as_default) += added_size(catalog, pattern, by_condition)
  }

  (id, saving) = try savings.into_list().max_by(((_, each)) => each)
  if saving > 0 { id } else { none }
}

// The bytes that the pattern would add, which are few if an addition already has its condition.
fn added_size(catalog: Catalog, pattern: Pattern, by_condition: Map<Entry, Entry>) -> Int {
  condition_size = if by_condition.has(pattern.settings) {
    0
  } else {
    catalog.entry_size(pattern.settings)
  }

  condition_size + catalog.size_in_entry(pattern.label)
}
