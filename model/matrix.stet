// What a matrix is, and which jobs it stands for.

part proofs/matrix

// A value keeps its type, so the text "20" and the number 20 are different values.
pub type Value = bool(Bool) | int(Int) | text(Text)

// Values by name. A job is a set of settings, and so is each exclusion and addition.
pub type Settings = Map<Text, Value>

pub data Matrix {
  axes: Map<Text, List<Value>> = Map(),
  exclude: List<Settings> = [],
  include: List<Settings> = [],
}

// Returns the jobs that a service runs for this matrix:
// 1. It makes every combination of the axes' values. With no axes, there are no combinations.
// 2. It drops each combination that has all of the settings of some exclusion.
// 3. Each addition, in order, goes into every remaining combination that it agrees with on the
//    axes, where it overrides earlier additions. If there's none, it's a job of its own.
export fn Matrix.expand(self) -> List<Settings> {
  spec remaining = @remaining_combinations()
  spec on_their_own = @include.filter(addition => not remaining.any(each => agrees(addition, each)))

  // There's one job for each remaining combination, and then one for each addition on its own.
  claim result.size == remaining.size + on_their_own.size
  claim every i, combination in remaining { is_built_from(result[i], combination, @include) }
  claim identical(result[remaining.size..], on_their_own)
  claim if @axes.is_empty() { identical(result, @include) }

  var combined = @remaining_combinations(), added = List<Settings>()
  for done, addition in @include {
    invariant combined.size == remaining.size
    invariant every i, combination in remaining {
      is_built_from(combined[i], combination, @include[..done])
    }

    invariant identical(
      added,
      @include[..done].filter(each => not remaining.any(other => agrees(each, other))),
    )

    on_axes = addition.filter((name, _) => @axes.has(name))
    var is_merged = false
    for at, edit job in combined {
      invariant is_merged == remaining[..at].any(each => agrees(addition, each))
      invariant every i in 0..at {
        is_built_from(combined[i], remaining[i], @include[..done + 1])
      }

      invariant every i in at..remaining.size {
        is_built_from(combined[i], remaining[i], @include[..done])
      }

      proof matches_as_before(job, remaining[at], @include[..done], addition, on_axes, @axes)
      spec before = job
      if has_all(job, on_axes) {
        add_all(edit job, addition)
        is_merged = true
      }

      proof one_more_addition(before, job, remaining[at], @include[..done + 1])
    }

    if not is_merged { added.push(addition) }
  }

  combined + added
}

pub fn expand_all(matrices: [Matrix]) -> List<Settings> {
  claim if every matrix in matrices { matrix.axes.is_empty() } {
    identical(result, matrices.flat_map(matrix => matrix.include))
  }

  matrices.flat_map(matrix => matrix.expand())
}

// Returns the combinations that no exclusion removes.
fn Matrix.remaining_combinations(self) -> List<Settings> {
  claim every job in result {
    is_combination(job, @axes) and not is_excluded(job, @exclude)
  }

  claim every job: Settings {
    if is_combination(job, @axes) and not is_excluded(job, @exclude) { result.has(job) }
  }

  claim if every _, values in @axes { has_no_repeats(values) } { has_no_repeats(result) }

  var jobs = combinations(@axes)
  jobs.retain(job => not @exclude.any(exclusion => has_all(job, exclusion)))
  jobs
}

pub fn combinations(axes: Map<Text, List<Value>>) -> List<Settings> {
  claim every job in result { is_combination(job, axes) }
  claim every job: Settings {
    if is_combination(job, axes) { result.has(job) }
  }

  claim if every _, values in axes { has_no_repeats(values) } { has_no_repeats(result) }

  if axes.is_empty() { return [] }

  var jobs: List<Settings> = [Map()]
  for name, values in axes {
    invariant every job in jobs {
      (every each, _ in job { axes.has(each) and not _rest.has(each) })
        and every each, choices in axes {
          _rest.has(each) or (job.get(each) is some(value) and choices.has(value))
        }
    }

    invariant every whole: Settings {
      if is_combination(whole, axes) {
        any job in jobs { is_part(job, whole) }
      }
    }

    invariant if every _, choices in axes { has_no_repeats(choices) } { has_no_repeats(jobs) }

    longer = with_axis(jobs, name, values)
    prove every whole: Settings {
      if is_combination(whole, axes) {
        any job in longer { is_part(job, whole) }
      }
    } by {
      a_part_grows(jobs, longer, name, values, whole)
    }

    jobs = longer
  }

  prove every whole: Settings {
    if is_combination(whole, axes) { jobs.has(whole) }
  } by {
    if jobs.first_where(job => is_part(job, whole)) is some(job) {
      full_part_is_whole(job, whole, axes)
    }
  }

  jobs
}

// Returns each of the jobs with each of the values.
fn with_axis(jobs: [Settings], name: Str, values: [Value]) -> List<Settings> {
  spec is_distinct =
    has_no_repeats(jobs) and has_no_repeats(values) and jobs.all(job => not job.has(name))

  claim is_product(result, jobs, name, values)
  claim if is_distinct { has_no_repeats(result) }

  var found = List<Settings>()
  for done, job in jobs {
    more = values.map(value => with_setting(job, name, value))
    proof if is_distinct { no_new_repeats(found, jobs[..done], more, job, name, values) }
    found.append(more)
  }

  found
}

fn with_setting(take job: Settings, name: Str, value: Value) -> Settings {
  claim is_with(result, job, name, value)

  job[name] = value
  job
}

fn add_all(edit job: Settings, addition: Settings) {
  claim every name: Text {
    job.get(name) == (addition.get(name) else (old job).get(name))
  }

  for name, value in addition { job[name] = value }
}

fn has_all(job: Settings, pattern: Settings) -> Bool {
  claim result == is_part(pattern, job)

  pattern.all((name, value) => job.get(name) == value)
}

// ## The service's rules, for the claims above

// Whether a job has one of each axis's values, and nothing else.
spec fn is_combination(job: Settings, axes: Map<Text, List<Value>>) -> Bool {
  axes.size > 0
    and (every name, values in axes { job.get(name) is some(value) and values.has(value) })
    and every name, _ in job { axes.has(name) }
}

spec fn is_excluded(combination: Settings, exclusions: [Settings]) -> Bool {
  any exclusion in exclusions { is_part(exclusion, combination) }
}

spec fn is_part(part: Settings, whole: Settings) -> Bool {
  every name, value in part { whole.get(name) == value }
}

// Whether an addition would leave all of a combination's own values as they are.
spec fn agrees(addition: Settings, combination: Settings) -> Bool {
  every name, value in addition { not combination.has(name) or combination.get(name) == value }
}

// Whether the job is what the additions make of the combination.
spec fn is_built_from(job: Settings, combination: Settings, additions: [Settings]) -> Bool {
  every name: Text { job.get(name) == final_value(name, combination, additions) }
}

// Of the additions that agree with a combination, the last one that has the name gives its value.
spec fn final_value(name: Str, combination: Settings, additions: [Settings]) -> Value? {
  claim if combination.has(name) { result == combination.get(name) }

  last = additions.last() else return combination.get(name)
  if agrees(last, combination) and last.has(name) { return last.get(name) }
  final_value(name, combination, additions[..additions.size - 1])
}

pub spec fn has_no_repeats<T: Exact + Equal>(items: [T]) -> Bool {
  every j in 0..items.size {
    every i in 0..j { items[i] != items[j] }
  }
}
