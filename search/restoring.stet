// Shortens a matrix by excluding more than it has to, and listing the wanted jobs that it loses.

import ../model/yaml
import ./catalog { Catalog, Entry, NameId, SettingId, TextSize }
import ./draft { Draft }
import ./layout

// Each attempt lays out the whole matrix again, so only the most promising are made.
const attempts_per_round = 32
const max_rounds = 4

// The draft has to have been laid out on these axes.
pub fn shorten(catalog: Catalog, take draft: Draft, axes: [NameId]) -> Draft {
  proved require draft.is_in(catalog), catalog.all_have(draft.combined, axes)
  claim result.is_in(catalog)

  jobs = draft.jobs()
  for _ in 0..max_rounds {
    invariant draft.is_in(catalog) and catalog.all_have(draft.combined, axes)

    size_before = draft.size(catalog)
    for pattern in promising_patterns(catalog, draft).first_items(attempts_per_round) {
      combined = draft.combined.filter(job => not catalog.matches(job, pattern))
      draft.improve(catalog, layout.lay_out(catalog, jobs, axes, combined))
    }

    if draft.size(catalog) == size_before { break }
  }

  draft
}

// Returns patterns whose jobs look cheaper to list than the entries that they now need, best first.
fn promising_patterns(catalog: Catalog, draft: Draft) -> List<Entry> {
  proved require draft.is_in(catalog)

  var replaced_size = Map<Entry, TextSize>()
  for exclusion in draft.exclusions {
    invariant every each, _ in replaced_size { catalog.has_settings(each) }

    for pattern in broader_patterns(exclusion) {
      invariant every each, _ in replaced_size { catalog.has_settings(each) }

      replaced_size.get_or_insert(pattern, 0.0) += catalog.entry_size(exclusion)
    }
  }

  var gains = List<(TextSize, Entry)>()
  for pattern, size in replaced_size {
    // A single value needs no exclusion, since it can be taken off its axis. That may leave none.
    var gain = if pattern.size == 1 {
      size + catalog.values_size(pattern) + F64(yaml.section_size)
    } else {
      size - catalog.entry_size(pattern)
    }

    for job in draft.combined {
      if gain <= 0.0 { break }
      if catalog.matches(job, pattern) { gain -= catalog.entry_size(catalog.jobs[job]) }
    }

    if gain > 0.0 { gains.push((gain, pattern)) }
  }

  gains.sorted_by(((gain, _)) => -gain).map(((_, pattern)) => pattern)
}

// Returns the parts of an exclusion that have one of its settings, or two, or all but one.
fn broader_patterns(exclusion: [SettingId]) -> Set<Entry> {
  claim every pattern in result {
    every id in pattern { exclusion.has(id) }
  }

  var patterns = Set<Entry>()
  for i, id in exclusion {
    patterns.put([id])
    for earlier in exclusion[..i] { patterns.put([earlier, id]) }
    patterns.put(exclusion.filter(other => other != id))
  }

  patterns.retain(pattern => 0 < pattern.size < exclusion.size)
  patterns
}
