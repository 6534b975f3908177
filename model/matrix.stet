// What a matrix is, and which jobs it stands for.

// A value keeps its type, so the text "20" and the number 20 are different values.
pub type Value = bool(Bool) | int(Int) | text(Text)

// Values by name. A job is a set of settings, and so is each exclusion and addition.
pub type Settings = Map<Text, Value>

pub data Matrix {
  axes: Map<Text, List<Value>> = Map(),
  exclude: List<Settings> = [],
  include: List<Settings> = [],
}

// Returns the jobs that a service runs for this matrix:
// 1. It makes every combination of the axes' values. With no axes, there are no combinations.
// 2. It drops each combination that has all of the settings of some exclusion.
// 3. Each addition, in order, goes into every remaining combination that it agrees with on the
//    axes, where it overrides earlier additions. If there's none, it's a job of its own.
export fn Matrix.expand(self) -> List<Settings> {
  var combined = combinations(@axes), added = List<Settings>()
  combined.retain(job => not @exclude.any(exclusion => has_all(job, exclusion)))

  for addition in @include {
    on_axes = addition.filter((name, _) => @axes.has(name))
    var is_merged = false
    for edit job in combined {
      if has_all(job, on_axes) {
        for name, value in addition { job[name] = value }
        is_merged = true
      }
    }

    if not is_merged { added.push(addition) }
  }

  combined + added
}

pub fn expand_all(matrices: [Matrix]) -> List<Settings> {
  matrices.flat_map(matrix => matrix.expand())
}

fn combinations(axes: Map<Text, List<Value>>) -> List<Settings> {
  if axes.is_empty() { return [] }

  var jobs: List<Settings> = [Map()]
  for name, values in axes {
    jobs = jobs.flat_map(job => values.map(value => with_setting(job, name, value)))
  }

  jobs
}

fn with_setting(take job: Settings, name: Str, value: Value) -> Settings {
  job[name] = value
  job
}

fn has_all(job: Settings, pattern: Settings) -> Bool {
  pattern.all((name, value) => job.get(name) == value)
}
