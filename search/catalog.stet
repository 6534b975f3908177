// Numbers the wanted jobs, their settings and the settings' names, so that the search can work with
// numbers alone. Each kind is numbered in sorted order.

import ../model/canonical { Job, Setting }
import ../model/yaml
import ./axis_rules

pub type JobId = Int
pub type NameId = Int
pub type SettingId = Int

// The bytes that something would take in the text. It's a float so that no total can overflow. It's
// exact up to 2^53, and the search only uses it to compare choices.
pub type TextSize = F64

// The settings of a job, an exclusion or an addition.
pub type Entry = List<SettingId>

// The values that some jobs have for a name, and how many of those jobs have one.
pub data Column { name: NameId, values: List<SettingId>, job_count: Int }

data Name { can_be_axis: Bool, axis_frame_size: TextSize }
data Item { setting: Setting, name: NameId, size_in_axis: TextSize, size_in_entry: TextSize }

pub type Catalog { pub readonly jobs: List<Entry>, names: List<Name>, items: List<Item> }

pub fn Catalog.new(jobs: [Job]) -> Catalog {
  var distinct = Set<Setting>()
  for job in jobs { distinct.extend(job) }
  settings = distinct.into_list().sorted()
  by_name = settings.chunks_by(setting => copy setting.name)
  safe_axes = axis_rules.safe_axes(Map.of(by_name, same_name => {
    (same_name[0].name, same_name.map(setting => setting.value()))
  }))

  var names = List<Name>(), items = List<Item>(), ids = Map<Setting, SettingId>()
  for same_name in by_name {
    for setting in same_name {
      ids[setting] = items.size
      items.push(Item {
        setting,
        name: names.size,
        size_in_axis: F64(yaml.axis_item_size(setting.value())),
        size_in_entry: F64(yaml.entry_item_size(setting.name, setting.value())),
      })
    }

    name = same_name[0].name
    names.push(Name {
      can_be_axis: safe_axes.has(name),
      axis_frame_size: F64(yaml.axis_frame_size(name)),
    })
  }

  Catalog { jobs: jobs.map(job => job.map(setting => ids[setting])), names, items }
}

pub fn Catalog.all_jobs(self) -> List<JobId> { List.filled_by(@jobs.size, job => job) }

pub fn Catalog.setting(self, id: SettingId) -> read Setting { @items[id].setting }

pub fn Catalog.name_of(self, id: SettingId) -> NameId { @items[id].name }

pub fn Catalog.can_be_axis(self, name: NameId) -> Bool { @names[name].can_be_axis }

// The job's setting with this name, if it has one.
pub fn Catalog.lookup(self, job: JobId, name: NameId) -> SettingId? {
  settings = @jobs[job]
  id = try settings.get(settings.partition_point(other => @name_of(other) < name))
  if @name_of(id) == name { id } else { none }
}

// Those of the job's settings that have one of these names.
pub fn Catalog.select(self, job: JobId, names: [NameId]) -> Entry {
  names.filter_map(name => @lookup(job, name))
}

// Returns a column for each name that some of the jobs have, in order.
pub fn Catalog.columns(self, jobs: [JobId]) -> List<Column> {
  var counts = Map<SettingId, Int>()
  for job in jobs {
    for id in @jobs[job] { counts.increment(id) }
  }

  ids = counts.keys().sorted()
  ids.chunks_by(id => @name_of(id)).map(values => {
    Column { name: @name_of(values[0]), values, job_count: values.sum(id => counts[id]) }
  })
}

// The bytes that an axis with these values takes in the text.
pub fn Catalog.axis_size(self, values: [SettingId]) -> TextSize {
  @names[@name_of(values[0])].axis_frame_size + values.sum(id => @items[id].size_in_axis)
}

pub fn Catalog.size_in_entry(self, id: SettingId) -> TextSize { @items[id].size_in_entry }

// The bytes that an exclusion or an addition takes in the text.
pub fn Catalog.entry_size(self, entry: [SettingId]) -> TextSize {
  F64(yaml.entry_frame_size) + entry.sum(id => @size_in_entry(id))
}
