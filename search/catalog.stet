// Numbers the wanted jobs, their settings and the settings' names, so that the search can work with
// numbers alone. Each kind is numbered in sorted order.

import ../model/canonical { Job, Setting }
import ../model/matrix { Value }
import ../model/yaml
import ./lookalikes

pub type JobId = Int
pub type NameId = Int
pub type SettingId = Int

// The bytes that something would take in the text. It's a float so that no total can overflow. It's
// exact up to 2^53, and the search only uses it to compare choices.
pub type TextSize = F64

// The settings of a job, an exclusion or an addition.
pub type Entry = List<SettingId>

// The values that some jobs have for a name, and how many of those jobs have one.
pub data Column { name: NameId, values: List<SettingId>, job_count: JobCount }

// It's wide enough for any sum of a list of Ints, so it's simple to prove that it can't overflow.
pub type JobCount = i128 where 0 <= it <= 1 << 112

data Name {
  // Names that differ only in case have the same number here.
  spelling_group: Int,
  // Whether any two of its values in the whole list are lookalikes. If not, no matrix has to look.
  has_lookalikes: Bool,
  axis_frame_size: TextSize,
}

data Item { setting: Setting, name: NameId, size_in_axis: TextSize, size_in_entry: TextSize }

pub type Catalog {
  pub readonly jobs: List<Entry>,
  names: List<Name>,
  items: List<Item>,
  // The names that are "exclude" or "include", in any case.
  section_names: Set<NameId>,
  // Most lists have neither of these, and so take no time over them.
  has_two_spellings: Bool,
  pub readonly has_lookalikes: Bool,
  // The axes that the caller named, if any, and their numbers in the same order.
  pub readonly named_axes: List<Text>,
  pub readonly named_ids: List<NameId>,
}
  claim every job in @jobs {
    every id in job { 0 <= id < @items.size }
  }
  claim every item in @items { 0 <= item.name < @names.size }

pub fn Catalog.new(jobs: [Job], named_axes: [Text] = []) -> Catalog {
  settings = distinct_settings(jobs)
  by_name = settings.chunks_by(setting => copy setting.name)
  var spelling_groups = Map<Text, ()>(), section_names = Set<NameId>()
  var names = List<Name>(), items = List<Item>(), ids = Map<Setting, SettingId>()
  for done, same_name in by_name {
    invariant every _, id in ids { 0 <= id < items.size }
    invariant every run in by_name[..done] {
      every setting in run { ids.has(setting) }
    }

    for setting in same_name {
      invariant every item in items { 0 <= item.name <= names.size }
      invariant every _, id in ids { 0 <= id < items.size }

      ids[setting] = items.size
      items.push(Item {
        setting,
        name: names.size,
        size_in_axis: F64(yaml.axis_item_size(setting.value())),
        size_in_entry: F64(yaml.entry_item_size(setting.name, setting.value())),
      })
    }

    name = same_name[0].name
    folded = lookalikes.without_case(name)
    if folded == "exclude" or folded == "include" { section_names.add(names.size) }
    names.push(Name {
      spelling_group: spelling_groups.position_or_insert(folded, ()),
      has_lookalikes: lookalikes.exist_among(same_name.map(setting => setting.value())),
      axis_frame_size: F64(yaml.axis_frame_size(name)),
    })
  }

  prove every setting in settings { ids.has(setting) }
  prove every job in jobs {
    every setting in job { ids.has(setting) }
  }

  Catalog {
    jobs: jobs.map(job => job.map(setting => ids[setting])),
    has_two_spellings: spelling_groups.size < names.size,
    has_lookalikes: names.any(name => name.has_lookalikes),
    named_axes,
    named_ids: named_axes.filter_map(axis => by_name.find_where(run => run[0].name == axis)),
    names,
    items,
    section_names,
  }
}

fn distinct_settings(jobs: [Job]) -> List<Setting> {
  claim every job in jobs {
    every setting in job { result.has(setting) }
  }

  var distinct = Set<Setting>()
  for done, job in jobs {
    invariant every each in jobs[..done] {
      every setting in each { distinct.has(setting) }
    }

    distinct.extend(job)
  }

  distinct.into_list().sorted()
}

pub spec fn Catalog.has_job(self, job: JobId) -> Bool { 0 <= job < @jobs.size }

pub spec fn Catalog.has_jobs(self, jobs: [JobId]) -> Bool {
  every job in jobs { @has_job(job) }
}

pub spec fn Catalog.has_setting(self, id: SettingId) -> Bool { 0 <= id < @items.size }

pub spec fn Catalog.has_settings(self, ids: [SettingId]) -> Bool {
  every id in ids { @has_setting(id) }
}

pub spec fn Catalog.has_entries(self, entries: [Entry]) -> Bool {
  every entry in entries { @has_settings(entry) }
}

pub spec fn Catalog.has_column(self, column: Column) -> Bool {
  0 <= column.name < @names.size and column.values.size > 0 and @has_settings(column.values)
}

// Whether each of the jobs has a setting with each of the names.
pub spec fn Catalog.all_have(self, jobs: [JobId], names: [NameId]) -> Bool {
  every job in jobs {
    @has_job(job) and every name in names { @lookup(job, name) is not none }
  }
}

pub fn Catalog.has_named_axes(self) -> Bool { not @named_axes.is_empty() }

pub fn Catalog.all_jobs(self) -> List<JobId> {
  claim @has_jobs(result)

  List.filled_by(@jobs.size, job => job)
}

pub fn Catalog.setting(self, id: SettingId) -> read Setting {
  proved require @has_setting(id)

  @items[id].setting
}

pub fn Catalog.name_of(self, id: SettingId) -> NameId {
  proved require @has_setting(id)

  @items[id].name
}

// Returns the names that can't be axes in a matrix of these jobs: those of its sections, and those
// that the jobs spell in more than one way.
pub fn Catalog.barred_names(self, jobs: [JobId]) -> Set<NameId> {
  proved require @has_jobs(jobs)

  var barred = copy @section_names
  if not @has_two_spellings { return barred }

  var spellings = Map<Int, List<NameId>>()
  for column in @columns(jobs) {
    spellings.get_or_insert(@names[column.name].spelling_group, []).push(column.name)
  }

  for _, group in spellings {
    if group.size > 1 { barred.extend(group) }
  }

  barred
}

// Whether the setting's name has lookalikes anywhere in the whole list.
pub fn Catalog.may_have_lookalike(self, id: SettingId) -> Bool {
  proved require @has_setting(id)

  @names[@name_of(id)].has_lookalikes
}

pub fn Catalog.values(self, ids: [SettingId]) -> List<Value> {
  proved require @has_settings(ids)

  ids.map(id => @setting(id).value())
}

// The job's setting with this name, if it has one.
pub fn Catalog.lookup(self, job: JobId, name: NameId) -> SettingId? {
  proved require @has_job(job)
  claim if result is some(id) { @has_setting(id) and @jobs[job].has(id) }

  settings = @jobs[job]
  id = try settings.get(settings.partition_point(other => @name_of(other) < name))
  if @name_of(id) == name { id } else { none }
}

// Whether the job has all of these settings.
pub fn Catalog.matches(self, job: JobId, pattern: [SettingId]) -> Bool {
  proved require @has_job(job)

  pattern.all(id => @jobs[job].has(id))
}

// Those of the job's settings that have one of these names.
pub fn Catalog.select(self, job: JobId, names: [NameId]) -> Entry {
  proved require @has_job(job)
  claim @has_settings(result)
  claim (result.size == names.size) == every name in names { @lookup(job, name) is not none }

  names.filter_map(name => @lookup(job, name))
}

// Sorts jobs by their values for these names.
pub fn Catalog.sorted_along(self, jobs: [JobId], names: [NameId]) -> List<JobId> {
  proved require @has_jobs(jobs)
  claim @has_jobs(result)

  var keyed = List<(Entry, JobId)>()
  for job in jobs { keyed.push((@select(job, names), job)) }
  keyed.sorted().map(((_, job)) => job)
}

// Returns a column for each name that some of the jobs have, in order.
pub fn Catalog.columns(self, jobs: [JobId]) -> List<Column> {
  proved require @has_jobs(jobs)
  claim every column in result { @has_column(column) }

  var counts = Map<SettingId, Int>()
  for job in jobs {
    invariant every id, count in counts { @has_setting(id) and count >= 0 }

    for id in @jobs[job] {
      invariant every each, count in counts { @has_setting(each) and count >= 0 }

      counts.increment(id)
    }
  }

  ids = counts.keys().sorted()
  prove every id in ids { counts.has(id) }
  by_name = ids.chunks_by(id => @name_of(id))
  prove every values in by_name {
    every id in values { counts.has(id) }
  }

  by_name.map(values => {
    Column { name: @name_of(values[0]), values, job_count: values.sum(id => i128(counts[id])) }
  })
}

// The bytes that an axis with these values takes in the text.
pub fn Catalog.axis_size(self, values: [SettingId]) -> TextSize {
  proved require values.size > 0, @has_settings(values)

  @names[@name_of(values[0])].axis_frame_size + @values_size(values)
}

// The bytes that these values add to an axis.
pub fn Catalog.values_size(self, values: [SettingId]) -> TextSize {
  proved require @has_settings(values)

  values.sum(id => @items[id].size_in_axis)
}

pub fn Catalog.size_in_entry(self, id: SettingId) -> TextSize {
  proved require @has_setting(id)

  @items[id].size_in_entry
}

// The bytes that an exclusion or an addition takes in the text.
pub fn Catalog.entry_size(self, entry: [SettingId]) -> TextSize {
  proved require @has_settings(entry)

  F64(yaml.entry_frame_size) + entry.sum(id => @size_in_entry(id))
}
