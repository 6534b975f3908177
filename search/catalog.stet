// Numbers the wanted jobs, their settings and the settings' names, so that the search can work with
// numbers alone. Each kind is numbered in sorted order.

import ../model/canonical { Job, Setting }
import ../model/yaml

pub type JobId = Int
pub type NameId = Int
pub type SettingId = Int

// The settings of a job, an exclusion or an addition.
pub type Entry = List<SettingId>

data Name { axis_frame_size: Int }
data Item { setting: Setting, name: NameId, size_in_axis: Int, size_in_entry: Int }

pub type Catalog { pub readonly jobs: List<Entry>, names: List<Name>, items: List<Item> }

pub fn Catalog.new(jobs: [Job]) -> Catalog {
  var distinct = Set<Setting>()
  for job in jobs { distinct.extend(job) }
  settings = distinct.into_list().sorted()

  var names = List<Name>(), items = List<Item>(), ids = Map<Setting, SettingId>()
  for same_name in settings.chunks_by(setting => copy setting.name) {
    for setting in same_name {
      ids[setting] = items.size
      items.push(Item {
        setting,
        name: names.size,
        size_in_axis: yaml.axis_item_size(setting.value()),
        size_in_entry: yaml.entry_item_size(setting.name, setting.value()),
      })
    }

    names.push(Name { axis_frame_size: yaml.axis_frame_size(same_name[0].name) })
  }

  Catalog { jobs: jobs.map(job => job.map(setting => ids[setting])), names, items }
}

pub fn Catalog.all_jobs(self) -> List<JobId> { List.filled_by(@jobs.size, job => job) }

pub fn Catalog.setting(self, id: SettingId) -> read Setting { @items[id].setting }

pub fn Catalog.name_of(self, id: SettingId) -> NameId { @items[id].name }

// The bytes that an axis with these values takes in the text.
pub fn Catalog.axis_size(self, values: [SettingId]) -> Int {
  @names[@name_of(values[0])].axis_frame_size + values.sum(id => @items[id].size_in_axis)
}

// The bytes that an exclusion or an addition takes in the text.
pub fn Catalog.entry_size(self, entry: [SettingId]) -> Int {
  yaml.entry_frame_size + entry.sum(id => @items[id].size_in_entry)
}
