// One sorted form for a list of jobs, in which neither their order nor repeats show.

import ./matrix { Settings, Value }

// A name and a value. The value is spread over three fields, because a variant can't be sorted.
pub type Setting { pub readonly name: Text, kind: Int, number: Int, text: Text }

Setting is Ordered

// A job's settings, in order of their names.
pub type Job = List<Setting>

pub fn Setting.new(name: Str, value: Value) -> Setting {
  match value {
    :bool(flag) => Setting { name, kind: 0, number: Int(flag), text: "" }
    :int(number) => Setting { name, kind: 1, number, text: "" }
    :text(text) => Setting { name, kind: 2, number: 0, text }
  }
}

pub fn Setting.value(self) -> Value {
  match @kind {
    0 => :bool(@number == 1)
    1 => :int(@number)
    else => :text(@text)
  }
}

pub fn sorted_job(job: Settings) -> Job {
  var settings = job.map((name, value) => Setting(name, value))
  settings.sort()
  settings
}

pub fn distinct_jobs(jobs: [Settings]) -> List<Job> {
  var sorted = jobs.map(job => sorted_job(job))
  sorted.sort()
  sorted.dedup()
  sorted
}

pub fn to_settings(settings: [Setting]) -> Settings {
  Map.of(settings, setting => (setting.name, setting.value()))
}
