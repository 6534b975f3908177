// One sorted form for a list of jobs, in which neither their order nor repeats show.

import ./matrix { Settings, Value }

// A name and a value. The value is spread over three fields, because a variant can't be sorted.
pub type Setting { pub readonly name: Text, kind: Int, number: Int, text: Text }

Setting is Ordered

// A job's settings, in order of their names.
pub type Job = List<Setting>

pub fn Setting.new(name: Str, value: Value) -> Setting {
  match value {
    :bool(flag) => Setting { name, kind: 0, number: Int(flag), text: "" }
    :int(number) => Setting { name, kind: 1, number, text: "" }
    :text(text) => Setting { name, kind: 2, number: 0, text }
  }
}

pub fn Setting.value(self) -> Value {
  match @kind {
    0 => :bool(@number == 1)
    1 => :int(@number)
    else => :text(@text)
  }
}

fn sorted_job(job: Settings) -> Job {
  claim describes(result, job)

  var settings = job.map((name, value) => Setting(name, value))
  settings.sort()
  settings
}

pub fn sorted_jobs(jobs: [Settings]) -> List<Job> {
  claim result.size == jobs.size and every i, job in jobs { describes(result[i], job) }

  jobs.map(job => sorted_job(job))
}

pub fn distinct_jobs(jobs: [Settings]) -> List<Job> {
  claim describes_all(result, jobs)

  var sorted = sorted_jobs(jobs)
  sorted.sort()
  prove sorted.sorted((a, b) => a < b)
  sorted.dedup()
  proof rising_is_sorted(sorted)
  sorted
}

pub fn to_settings(settings: [Setting]) -> Settings {
  claim every job: Settings {
    if describes(settings, job) { result == job }
  }

  Map.of(settings, setting => (setting.name, setting.value()))
}

// Returns the jobs that these are the sorted forms of.
pub fn to_jobs(forms: [Job]) -> List<Settings> {
  claim result.size == forms.size
  claim every i, form in forms {
    every job: Settings {
      if describes(form, job) { result[i] == job }
    }
  }

  forms.map(form => to_settings(form))
}

spec fn is_from(setting: Setting, job: Settings) -> Bool {
  job.get(setting.name) is some(value) and setting == Setting(setting.name, value)
}

// Whether `sorted` is the sorted form of the job.
pub spec fn describes(sorted: [Setting], job: Settings) -> Bool {
  opaque

  sorted.strictly_sorted((a, b) => a < b)
    and (every setting in sorted { is_from(setting, job) })
    and every name, value in job { sorted.has(Setting(name, value)) }
}

// Whether `sorted` has the sorted form of each of the jobs once, in order, and nothing else.
pub spec fn describes_all(sorted: [Job], jobs: [Settings]) -> Bool {
  sorted.strictly_sorted((a, b) => a < b)
    and (every form in sorted {
      any job in jobs { describes(form, job) }
    })
    and every job in jobs {
      any form in sorted { describes(form, job) }
    }
}

// Two jobs have the same sorted form exactly when they have the same settings.
pub proof fn forms_are_faithful(form_a: [Setting], a: Settings, form_b: [Setting], b: Settings) {
  about describes(form_a, a), describes(form_b, b)

  require describes(form_a, a), describes(form_b, b)

  claim (form_a == form_b) == (a == b)

  if a == b {
    prove every setting in form_a { form_b.has(setting) }
    prove every setting in form_b { form_a.has(setting) }
    same_members_sorted(form_a, form_b, (x, y) => x < y)
  } else if form_a == form_b {
    prove every name, value in a { b.get(name) == value }
  }
}

// Two lists of the same jobs have the same sorted form.
pub proof fn order_is_lost(forms_a: [Job], a: [Settings], forms_b: [Job], b: [Settings]) {
  require describes_all(forms_a, a), describes_all(forms_b, b)
  require every job in a { b.has(job) }
  require every job in b { a.has(job) }
  claim identical(forms_a, forms_b)

  // Each has all the forms of the other, and there's only one way to sort those.
  has_every_form(forms_a, a, forms_b, b)
  has_every_form(forms_b, b, forms_a, a)
  same_members_sorted(forms_a, forms_b, (x, y) => x < y)
}

proof fn has_every_form(forms_a: [Job], a: [Settings], forms_b: [Job], b: [Settings]) {
  require describes_all(forms_a, a), describes_all(forms_b, b)
  require every job in a { b.has(job) }
  claim every form in forms_a { forms_b.has(form) }
}

proof fn rising_is_sorted(forms: [Job]) {
  require every j in 1..forms.size { forms[j - 1] < forms[j] }
  claim forms.strictly_sorted((a, b) => a < b)

  if forms.size > 1 {
    last = forms.size - 1
    rising_is_sorted(forms[..last])
    prove every i in 0..last { forms[i] < forms[last] and not (forms[last] < forms[i]) }
  }
}

// Turning the sorted forms back into jobs gives each of the jobs once.
pub proof fn each_comes_back(forms: [Job], jobs: [Settings], listed: [Settings]) {
  require describes_all(forms, jobs), listed.size == forms.size
  require every i, form in forms {
    every job in jobs {
      if describes(form, job) { listed[i] == job }
    }
  }

  claim matrix.has_no_repeats(listed)
  claim (every job in jobs { listed.has(job) }), every job in listed { jobs.has(job) }
}

// A list that has all of the jobs is at least as long as the list of their sorted forms.
pub proof fn no_more_forms_than_jobs(forms: [Job], jobs: [Settings], found: [Settings]) {
  require describes_all(forms, jobs), every job in jobs { found.has(job) }
  claim forms.size <= found.size

  // Each form has a place of its own in the list.
  prove every form in forms { 0 <= place_of(form, jobs, found) < found.size }
  prove every j in 0..forms.size {
    every i in 0..j {
      place_of(forms[i], jobs, found) != place_of(forms[j], jobs, found)
    }
  } by {
    places_differ(forms[i], forms[j], jobs, found)
  }

  pigeonhole_in_range(forms, form => place_of(form, jobs, found), 0, found.size)
}

// Where `found` has the job that this is the sorted form of, or else -1.
spec fn place_of(form: [Setting], jobs: [Settings], found: [Settings]) -> Int {
  index = jobs.find_where(job => describes(form, job)) else return -1
  found.find(jobs[index]) else -1
}

proof fn places_differ(a: [Setting], b: [Setting], jobs: [Settings], found: [Settings]) {
  require a != b, place_of(a, jobs, found) >= 0
  claim place_of(a, jobs, found) != place_of(b, jobs, found)

  if jobs.find_where(job => describes(a, job)) is some(i)
      and jobs.find_where(job => describes(b, job)) is some(j) {
    forms_are_faithful(a, jobs[i], b, jobs[j])
  }
}
