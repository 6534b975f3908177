// A matrix that the search is considering, in the catalog's numbers.

import ../model/canonical
import ../model/choices
import ../model/matrix { Matrix, Settings }
import ../model/yaml
import ./catalog { Catalog, Entry, JobId, NameId, SettingId, TextSize }

// A matrix that lacks the axes that the caller named counts this much more, so that it loses a tie.
const tie_breaker = 1.0 / 65_536.0

pub data Draft {
  // The values of each axis.
  axes: List<List<SettingId>> = [],
  exclusions: List<Entry> = [],
  // The additions that give more settings to combinations.
  extras: List<Entry> = [],
  // The jobs that are combinations of the axes.
  combined: List<JobId> = [],
  // The jobs that are additions of their own.
  listed: List<JobId> = [],
}

// Whether all of the draft's numbers are the catalog's, and each axis has a value.
pub spec fn Draft.is_in(self, catalog: Catalog) -> Bool {
  (every values in @axes { values.size > 0 })
    and catalog.has_entries(@axes)
    and catalog.has_entries(@exclusions)
    and catalog.has_entries(@extras)
    and catalog.has_jobs(@combined)
    and catalog.has_jobs(@listed)
}

pub spec fn are_in(drafts: [Draft], catalog: Catalog) -> Bool {
  every draft in drafts { draft.is_in(catalog) }
}

pub fn Draft.jobs(self) -> List<JobId> { (@combined + @listed).sorted() }

pub fn Draft.job_count(self) -> Int { @combined.size + @listed.size }

pub fn Draft.axis_names(self, catalog: Catalog) -> List<NameId> {
  proved require @is_in(catalog)

  @axes.map(values => catalog.name_of(values[0]))
}

pub fn Draft.is_only_axes(self) -> Bool {
  @exclusions.is_empty() and @extras.is_empty() and @listed.is_empty()
}

// Becomes the other draft if that's shorter, and returns whether it did.
pub fn Draft.improve(edit self, catalog: Catalog, take other: Draft) -> ignorable Bool {
  proved require @is_in(catalog), other.is_in(catalog)
  claim self == other or self == old self

  if other.size(catalog) >= @size(catalog) { return false }
  self = other
  true
}

// The bytes that the draft takes in the text, with the separator after it.
pub fn Draft.size(self, catalog: Catalog) -> TextSize {
  proved require @is_in(catalog)

  var size = F64(yaml.document_size) + @axes.sum(values => catalog.axis_size(values))
  if catalog.has_named_axes() and @axes.is_empty() { size += tie_breaker }
  if not @exclusions.is_empty() { size += F64(yaml.section_size) }
  if not (@extras.is_empty() and @listed.is_empty()) { size += F64(yaml.section_size) }

  size
    + @exclusions.sum(entry => catalog.entry_size(entry))
    + @extras.sum(entry => catalog.entry_size(entry))
    + @listed.sum(job => catalog.entry_size(catalog.jobs[job]))
}

// Returns the first, unless the second is shorter.
pub fn shorter(catalog: Catalog, take first: List<Draft>, take second: List<Draft>) -> List<Draft> {
  proved require are_in(first, catalog), are_in(second, catalog)
  claim are_in(result, catalog)

  if total_size(catalog, second) < total_size(catalog, first) { second } else { first }
}

fn total_size(catalog: Catalog, drafts: [Draft]) -> TextSize {
  proved require are_in(drafts, catalog)

  drafts.sum(draft => draft.size(catalog))
}

pub fn Draft.to_matrix(self, catalog: Catalog) -> Matrix {
  proved require @is_in(catalog)

  additions = @extras + @listed.map(job => catalog.jobs[job])
  named = catalog.named_axes
  var axes = Map.of(@axes, values => { (catalog.setting(values[0]).name, catalog.values(values)) })
  if catalog.has_named_axes() {
    axes = Map.of_pairs(axes.into_list().sorted_by(((name, _)) => named.find(name) else named.size))
  }

  Matrix {
    axes,
    exclude: choices.in_order(@exclusions.map(entry => to_settings(catalog, entry)), named),
    include: choices.in_order(additions.map(entry => to_settings(catalog, entry)), named),
  }
}

fn to_settings(catalog: Catalog, entry: [SettingId]) -> Settings {
  proved require catalog.has_settings(entry)

  canonical.to_settings(entry.map(id => catalog.setting(id)))
}
