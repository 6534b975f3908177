// Lemmas for the claims about expanding a matrix.

part of matrix

spec fn is_with(longer: Settings, job: Settings, name: Str, value: Value) -> Bool {
  longer.get(name) == value
    and every other: Text { other == name or longer.get(other) == job.get(other) }
}

// Whether `longer` has each of the jobs with each of the values, and nothing else.
spec fn is_product(longer: [Settings], jobs: [Settings], name: Str, values: [Value]) -> Bool {
  (every each in longer {
    any job in jobs {
      any value in values { is_with(each, job, name, value) }
    }
  })
    and every job in jobs {
      every value in values {
        any each in longer { is_with(each, job, name, value) }
      }
    }
}

proof fn matches_as_before(
  job: Settings,
  combination: Settings,
  earlier: [Settings],
  addition: Settings,
  on_axes: Settings,
  axes: Map<Text, List<Value>>,
) {
  require is_built_from(job, combination, earlier), is_combination(combination, axes)
  require every name: Text {
    on_axes.get(name) == if axes.has(name) { addition.get(name) } else { none }
  }

  claim is_part(on_axes, job) == agrees(addition, combination)
}

proof fn one_more_addition(
  before: Settings,
  job: Settings,
  combination: Settings,
  additions: [Settings],
) {
  require additions.size > 0, is_built_from(before, combination, additions[..additions.size - 1])

  spec last = additions[additions.size - 1]

  require every name: Text {
    job.get(name)
      == if agrees(last, combination) and last.has(name) {
        last.get(name)
      } else {
        before.get(name)
      }
  }

  claim is_built_from(job, combination, additions)
}

proof fn a_part_grows(
  jobs: [Settings],
  longer: [Settings],
  name: Str,
  values: [Value],
  whole: Settings,
) {
  require any job in jobs { is_part(job, whole) }
  require whole.get(name) is some(value) and values.has(value)
  require is_product(longer, jobs, name, values)
  claim any job in longer { is_part(job, whole) }

  if jobs.first_where(each => is_part(each, whole)) is some(job) {
    if longer.first_where(each => is_with(each, job, name, whole[name])) is some(grown) {
      prove is_part(grown, whole)
    }
  }
}

proof fn full_part_is_whole(job: Settings, whole: Settings, axes: Map<Text, List<Value>>) {
  require is_part(job, whole), is_combination(job, axes), is_combination(whole, axes)
  claim job == whole
}

proof fn differences_stay(
  longer_a: Settings,
  a: Settings,
  value_a: Value,
  longer_b: Settings,
  b: Settings,
  value_b: Value,
  name: Str,
) {
  require is_with(longer_a, a, name, value_a), is_with(longer_b, b, name, value_b)
  require not a.has(name), not b.has(name)
  claim if longer_a == longer_b { a == b }
}

proof fn no_new_repeats(
  found: [Settings],
  earlier: [Settings],
  more: [Settings],
  job: Settings,
  name: Str,
  values: [Value],
) {
  require is_product(found, earlier, name, values), has_no_repeats(found), has_no_repeats(values)
  require not job.has(name), every other in earlier { other != job and not other.has(name) }
  require more.size == values.size, every i, value in values { is_with(more[i], job, name, value) }
  claim has_no_repeats(found + more)

  prove every a in 0..found.size {
    every b in 0..more.size { found[a] != more[b] }
  } by {
    if earlier.first_where(other => values.any(value => is_with(found[a], other, name, value)))
        is some(other) {
      if values.first_where(value => is_with(found[a], other, name, value)) is some(value) {
        differences_stay(found[a], other, value, more[b], job, values[b], name)
      }
    }
  }
}
