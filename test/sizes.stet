// Plans each list in README.md's table once, and fails if that takes far longer than the table says
// or the answer is too long. With the argument "fewest", it also times the fewest matrices.

import jobmatrix { Matrix, MatrixCount, Settings, Value }
import random

// These leave room for a slow or busy machine.
const slowdown_allowed = 10
const least_time_allowed = 2s

// The fewest matrices may take this many times as long, and a little more if that's next to
// nothing.
const fewest_slowdown_allowed = 3
const timing_noise = 10ms

table Sample | title: Str                                 | usual_time: Duration {
  small_grid | "256 jobs in a grid"                       | 1ms
  large_grid | "100,000 jobs in a grid"                   | 3s
  expression | "99,000 jobs in a grid with an expression" | 3s
  long_axes  | "65,536 jobs on two long axes"             | 1s
  flags_10   | "200 jobs with 10 random flags"            | 100ms
  flags_20   | "200 jobs with 20 random flags"            | 1s
  flags_40   | "200 jobs with 40 random flags"            | 4s
  flags_100  | "200 jobs with 100 random flags"           | 10s
  scattered  | "10,000 jobs with 8 random settings"       | 9s
  upgrades   | "16,000 upgrades"                          | 1s
  own_flags  | "8,000 jobs with a flag each"              | 1s
}

// The bytes that the grid with two long axes takes in blocks of 16 by 16.
const long_axes_size = 43_644

data Answer { matrices: List<Matrix>, took: Duration }

fn main() -> u8 {
  tries_fewest = Env.args().any(arg => arg == "fewest")
  var is_ok = true
  for sample in Sample.all {
    Console.print(sample.title)
    jobs = sample.jobs()
    answer = timed_plan(jobs, :unlimited)
    if not is_as_usual(answer, sample.usual_time) { is_ok = false }
    if sample == :long_axes and not is_short(answer, long_axes_size) { is_ok = false }
    if tries_fewest and not is_nearly_as_quick(timed_plan(jobs, :fewest), answer) { is_ok = false }
  }

  if is_ok { 0 } else { 1 }
}

fn timed_plan(jobs: [Settings], count: MatrixCount) -> Answer {
  start = Clock.monotonic()
  matrices = jobmatrix.plan(jobs, matrices: count)
  Answer { matrices, took: Clock.monotonic() - start }
}

// ## The checks, which each print what they found

fn is_as_usual(answer: Answer, usual_time: Duration) -> Bool {
  Console.print("  {answer.took}")
  has_axes(answer) and answer.took <= max(usual_time * slowdown_allowed, least_time_allowed)
}

fn is_nearly_as_quick(fewest: Answer, unlimited: Answer) -> Bool {
  Console.print("  {fewest.took} with the fewest matrices")
  has_axes(fewest) and fewest.took <= unlimited.took * fewest_slowdown_allowed + timing_noise
}

// A bug in the search would lead to a plain list, which could well be quick.
fn has_axes(answer: Answer) -> Bool {
  is_plain = answer.matrices.all(matrix => matrix.axes.is_empty())
  if is_plain { Console.print("  as a plain list") }
  not is_plain
}

fn is_short(answer: Answer, most_bytes: Int) -> Bool {
  size = answer.matrices.map(matrix => jobmatrix.to_yaml(matrix)).join("---\n").size
  Console.print("  {size} bytes")
  size <= most_bytes
}

// ## The lists

fn Sample.jobs(self) -> List<Settings> {
  match self {
    :small_grid => grid(4, 4)
    :large_grid => grid(5, 10)
    :expression => with_expression(grid(5, 10))
    :long_axes => square(256)
    :flags_10 => drawn(200, 10, 2)
    :flags_20 => drawn(200, 20, 2)
    :flags_40 => drawn(200, 40, 2)
    :flags_100 => drawn(200, 100, 2)
    :scattered => drawn(10_000, 8, 5)
    :upgrades => upgrades(8_000)
    :own_flags => own_flags(8_000)
  }
}

fn square(side: Int) -> List<Settings> {
  numbers = List.filled_by(side, i => Value.int(i + 1))
  Matrix { axes: Map.of_pairs([("a", numbers), ("b", numbers)]) }.expand()
}

fn grid(axis_count: Int, value_count: Int) -> List<Settings> {
  var matrix = Matrix {}
  for axis in 0..axis_count {
    matrix.axes["a{axis}"] = List.filled_by(value_count, i => Value.int(i))
  }

  matrix.expand()
}

// Makes one value of the first axis an expression, and drops some jobs that have another.
fn with_expression(take jobs: List<Settings>) -> List<Settings> {
  jobs.retain(job => job["a0"] != :int(1) or job["a1"] != :int(1))
  for edit job in jobs {
    if job["a0"] == :int(0) { job["a0"] = :text(`${{ vars.a }}`) }
  }

  jobs
}

// Each job has every setting, with a value drawn at random. A setting with two values is a flag.
fn drawn(job_count: Int, setting_count: Int, value_count: Int) -> List<Settings> {
  var rng = random.new(1), jobs = List<Settings>()
  for _ in 0..job_count {
    var job = Settings()
    for setting in 0..setting_count {
      value = rng.below(value_count)
      job["flag{setting}"] = if value_count == 2 { :bool(value == 1) } else { :int(value) }
    }

    jobs.push(job)
  }

  jobs
}

// Each version is upgraded to each of the next two.
fn upgrades(version_count: Int) -> List<Settings> {
  var jobs = List<Settings>()
  for version in 0..version_count {
    for step in 1..=2 {
      jobs.push(Map.of_pairs([("from", Value.int(version)), ("to", Value.int(version + step))]))
    }
  }

  jobs
}

// Each job has a number, and a flag that no other job has.
fn own_flags(job_count: Int) -> List<Settings> {
  List.filled_by(job_count, i => {
    Map.of_pairs([("number", Value.int(i)), ("flag{i}", Value.bool(true))])
  })
}
