// Draws families of jobs that have two or three settings each, and fails if the time for one grows
// much faster than its size. Build it with `stet build slow/growth.stet -o tmp/growth`.

import jobmatrix { Settings, Value }
import random

const family_count = 60
const small_size = 2_000
const large_size = 16_000

// Eight times the jobs would take 64 times as long if the time went with their square. A short time
// says little, since the search tries more splits as a list gets longer.
const growth_allowed = 32
const least_time_allowed = 10s

// How a number depends on a job's place in the list.
type Pattern = fixed | counting | in_runs | cycling | sliding | one_of_few | one_of_many

data Rule { pattern: Pattern, step: Int }

// The first rule picks one of many names, and the second picks the value.
data Column { name: Rule, value: Rule }

fn main() -> u8 {
  var rng = random.new(1)
  for _ in 0..family_count {
    columns = List.filled_by(2 + rng.below(2), _ => draw_column(edit rng))
    small_time = time_to_plan(family(columns, small_size))
    large_time = time_to_plan(family(columns, large_size))
    Console.print("{small_time}, then {large_time}: {columns}")
    if large_time > max(small_time * growth_allowed, least_time_allowed) { return 1 }
  }

  0
}

fn draw_column(edit rng: random.Rng) -> Column {
  name = if rng.below(4) == 0 { draw_rule(edit rng) } else { Rule { pattern: :fixed, step: 1 } }
  Column { name, value: draw_rule(edit rng) }
}

fn draw_rule(edit rng: random.Rng) -> Rule {
  steps = [2, 3, 5, 10, 50]
  Rule { pattern: Pattern.all[rng.below(Pattern.all.size)], step: steps[rng.below(steps.size)] }
}

fn family(columns: [Column], size: Int) -> List<Settings> {
  var rng = random.new(1), jobs = List<Settings>()
  for place in 0..size {
    var job = Settings()
    for i, column in columns {
      name = "setting{i}_{column.name.number(place, size, edit rng)}"
      job[name] = Value.int(column.value.number(place, size, edit rng))
    }

    jobs.push(job)
  }

  jobs
}

fn Rule.number(self, place: Int, size: Int, edit rng: random.Rng) -> Int {
  match @pattern {
    :fixed => 0
    :counting => place
    :in_runs => place / @step
    :cycling => place % @step
    :sliding => place / @step + place % @step
    :one_of_few => rng.below(@step)
    :one_of_many => rng.below(size / @step)
  }
}

fn time_to_plan(jobs: [Settings]) -> Duration {
  start = Clock.monotonic()
  _ = jobmatrix.plan(jobs)
  Clock.monotonic() - start
}
