// Times the lists in README.md's table, and fails if one takes far longer than the table says. It
// also fails if one is written as a plain list, which is what a bug in the search would lead to,
// or if the grid with two long axes is longer than its blocks.
// With the argument "fewest", it also times each list with the fewest matrices.

import jobmatrix { Matrix, Settings, Value }
import random

// These leave room for a slow or busy machine.
const slowdown_allowed = 10
const least_time_allowed = 2s

// The fewest matrices may take this many times as long, and a little more if that's next to
// nothing.
const fewest_slowdown_allowed = 3
const timing_noise = 10ms

fn main() -> u8 {
  results = [
    is_as_usual("256 jobs in a grid", grid(4, 4), 1ms),
    is_as_usual("100,000 jobs in a grid", grid(5, 10), 3s),
    is_as_usual("65,536 jobs on two long axes", square(256), 1s),
    is_as_usual("99,000 of those, with an expression", with_expression(grid(5, 10)), 3s),
    is_as_usual("200 jobs with 10 random flags", drawn(200, 10, 2), 100ms),
    is_as_usual("200 jobs with 20 random flags", drawn(200, 20, 2), 1s),
    is_as_usual("200 jobs with 40 random flags", drawn(200, 40, 2), 4s),
    is_as_usual("200 jobs with 100 random flags", drawn(200, 100, 2), 10s),
    is_as_usual("10,000 jobs with 8 random settings", drawn(10_000, 8, 5), 9s),
    is_as_usual("16,000 upgrades", upgrades(8_000), 1s),
    is_as_usual("8,000 jobs with a flag each", own_flags(8_000), 1s),
    is_short("65,536 jobs on two long axes", square(256), 43_644),
  ]

  if results.has(false) { 1 } else { 0 }
}

fn is_as_usual(title: Str, jobs: [Settings], usual_time: Duration) -> Bool {
  start = Clock.monotonic()
  matrices = jobmatrix.plan(jobs)
  took = Clock.monotonic() - start

  has_axes = matrices.any(matrix => not matrix.axes.is_empty())
  Console.print("{title}: {took}{if has_axes { "" } else { ", as a plain list" }}")
  has_axes
    and took <= max(usual_time * slowdown_allowed, least_time_allowed)
    and (Env.args().is_empty() or is_quick_with_fewest(jobs, took))
}

fn is_quick_with_fewest(jobs: [Settings], time_without: Duration) -> Bool {
  start = Clock.monotonic()
  matrices = jobmatrix.plan(jobs, matrices: :fewest)
  took = Clock.monotonic() - start

  Console.print("  with the fewest matrices: {took}")
  matrices.any(matrix => not matrix.axes.is_empty())
    and took <= time_without * fewest_slowdown_allowed + timing_noise
}

fn is_short(title: Str, jobs: [Settings], most_bytes: Int) -> Bool {
  size = jobmatrix.write(jobs).size
  Console.print("{title}: {size} bytes")
  size <= most_bytes
}

fn square(side: Int) -> List<Settings> {
  numbers = List.filled_by(side, i => Value.int(i + 1))
  Matrix { axes: Map.of_pairs([("a", numbers), ("b", numbers)]) }.expand()
}

fn grid(axis_count: Int, value_count: Int) -> List<Settings> {
  var matrix = Matrix {}
  for axis in 0..axis_count {
    matrix.axes["a{axis}"] = List.filled_by(value_count, i => Value.int(i))
  }

  matrix.expand()
}

// Makes one value of the first axis an expression, and drops some jobs that have another.
fn with_expression(take jobs: List<Settings>) -> List<Settings> {
  jobs.retain(job => job["a0"] != :int(1) or job["a1"] != :int(1))
  for edit job in jobs {
    if job["a0"] == :int(0) { job["a0"] = :text(`${{ vars.a }}`) }
  }

  jobs
}

// Each job has every setting, with a value drawn at random. A setting with two values is a flag.
fn drawn(job_count: Int, setting_count: Int, value_count: Int) -> List<Settings> {
  var rng = random.new(1), jobs = List<Settings>()
  for _ in 0..job_count {
    var job = Settings()
    for setting in 0..setting_count {
      value = rng.below(value_count)
      job["flag{setting}"] = if value_count == 2 { :bool(value == 1) } else { :int(value) }
    }

    jobs.push(job)
  }

  jobs
}

// Each version is upgraded to each of the next two.
fn upgrades(version_count: Int) -> List<Settings> {
  var jobs = List<Settings>()
  for version in 0..version_count {
    for step in 1..=2 {
      jobs.push(Map.of_pairs([("from", Value.int(version)), ("to", Value.int(version + step))]))
    }
  }

  jobs
}

// Each job has a number, and a flag that no other job has.
fn own_flags(job_count: Int) -> List<Settings> {
  List.filled_by(job_count, i => {
    Map.of_pairs([("number", Value.int(i)), ("flag{i}", Value.bool(true))])
  })
}
