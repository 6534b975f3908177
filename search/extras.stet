// Writes the settings that the axes determine, as additions that go into the combinations.
//
// A later addition overrides an earlier one. So one value of each setting may be written first, as
// a default with broad conditions, and the others after it with exact ones.

import ./catalog { Catalog, Column, Entry, JobId, SettingId, TextSize }
import ./grid { Cell, Grid, Mark, Pattern }

// Each trial covers the grid again, so only the values that take the most text get one.
const max_default_trials = 3

// Additions whose order doesn't matter. Settings with the same condition on the axes share one.
type AdditionSet { by_condition: Map<Entry, Entry> = Map() }

// Returns additions that give each of the jobs its settings in these columns. Each job has to be at
// the cell with the same index, and all other cells have to be excluded.
pub fn additions(
  catalog: Catalog,
  grid: Grid,
  jobs: [JobId],
  cells: [Cell],
  columns: [Column],
) -> List<Entry> {
  proved require catalog.has_jobs(jobs), grid.is_in(catalog)
  proved require cells.size == jobs.size, every cell in cells { 0 <= cell < grid.size }
  claim catalog.has_entries(result)

  var defaults = AdditionSet {}
  var overrides = AdditionSet {}
  var marks = List.filled(grid.size, Mark.free)
  for column in columns {
    invariant marks.size == grid.size and are_labeled_from(marks, catalog)
    invariant defaults.is_in(catalog) and overrides.is_in(catalog)

    for i, job in jobs {
      marks[cells[i]] = if catalog.lookup(job, column.name) is some(id) {
        :cover(id)
      } else {
        :avoid
      }
    }

    var exact = grid.cover(catalog, marks)
    var as_default = List<Pattern>(), best_saving = 0.0
    for (id, exact_size) in overrides.costliest_values(catalog, exact) {
      invariant are_in(as_default, catalog)

      broad = grid.cover(catalog, marks_for_default(marks, id))
      saving = exact_size - broad.sum(pattern => defaults.added_size(catalog, pattern))
      if saving > best_saving {
        as_default = broad
        best_saving = saving
      }
    }

    if as_default.first() is some(first) { exact.retain(pattern => pattern.label != first.label) }
    defaults.add(as_default)
    overrides.add(exact)
  }

  defaults.entries() + overrides.entries()
}

// A default may spread over the other values, which override it. It still has to avoid the jobs
// that lack the setting, since no addition can remove one.
fn marks_for_default(marks: [Mark], id: SettingId) -> List<Mark> {
  claim result.size == marks.size, every i, mark in result { mark == :free or mark == marks[i] }

  marks.map(mark => if mark is :cover(other) and other != id { Mark.free } else { mark })
}

// Returns the values that are worth trying as the default, with the bytes that their patterns add.
fn AdditionSet.costliest_values(
  self,
  catalog: Catalog,
  patterns: [Pattern],
) -> List<(SettingId, TextSize)> {
  proved require are_in(patterns, catalog)

  var sizes = Map<SettingId, TextSize>()
  for pattern in patterns {
    sizes.get_or_insert(pattern.label, 0.0) += @added_size(catalog, pattern)
  }

  // With only one value, there's nothing for a default to spread over.
  if sizes.size == 1 { return [] }
  sizes.into_list().sorted_by(((_, size)) => -size).first_items(max_default_trials).list()
}

fn AdditionSet.added_size(self, catalog: Catalog, pattern: Pattern) -> TextSize {
  proved require is_in(pattern, catalog)

  is_shared = @by_condition.has(pattern.settings)
  condition_size = if is_shared { 0.0 } else { catalog.entry_size(pattern.settings) }
  condition_size + catalog.size_in_entry(pattern.label)
}

fn AdditionSet.add(edit self, patterns: [Pattern]) {
  claim every catalog: Catalog {
    if (old self).is_in(catalog) and are_in(patterns, catalog) { @is_in(catalog) }
  }

  for pattern in patterns {
    @by_condition.get_or_insert(pattern.settings, []).push(pattern.label)
  }
}

fn AdditionSet.entries(self) -> List<Entry> {
  claim every catalog: Catalog {
    if @is_in(catalog) { catalog.has_entries(result) }
  }

  @by_condition.keys().sorted().map(condition => condition + @by_condition[condition])
}

spec fn AdditionSet.is_in(self, catalog: Catalog) -> Bool {
  every condition, settings in @by_condition {
    catalog.has_settings(condition) and catalog.has_settings(settings)
  }
}

spec fn is_in(pattern: Pattern, catalog: Catalog) -> Bool {
  catalog.has_setting(pattern.label) and catalog.has_settings(pattern.settings)
}

spec fn are_in(patterns: [Pattern], catalog: Catalog) -> Bool {
  every pattern in patterns { is_in(pattern, catalog) }
}

spec fn are_labeled_from(marks: [Mark], catalog: Catalog) -> Bool {
  every mark in marks {
    if mark is :cover(id) { catalog.has_setting(id) }
  }
}
