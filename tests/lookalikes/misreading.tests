// A service that ignores case and type, and evaluates expressions, still has to run the wanted
// jobs.
import jobmatrix { Matrix, Settings, Value }
import random
import ../answers { expect_runs, in_upper_case }
import ../../model/canonical
import ../../model/samples
import ../../model/verify
import ../../search/search

// Values in the same row are equal to a service that ignores case and type.
const lookalikes: List<List<Value>> = [
  [:text("debug"), :text("Debug")],
  [:int(1), :text("1"), :bool(true)],
  [:int(0), :text(""), :bool(false)],
  [:int(2), :text("2.0")],
  [:int(3)],
  [:text("release")],
  [:text("x")],
  [:text("z")],
]

fn row_of(value: Value) -> Int? { lookalikes.find_where(row => row.has(value)) }

const expressions: List<Value> = [:text(`${{ inputs.a }}`), :text(`re${{ vars.b }}`)]

// Returns most of the combinations of a few axes.
fn random_jobs(seed: u64, choices: [Value] = lookalikes.flatten()) -> List<Settings> {
  var rng = random.new(seed), matrix = Matrix {}
  for _ in 0..4 {
    var values = copy choices
    rng.shuffle(edit values)
    name = rng.choice(["a", "A", "b", "c", "d", "e", "include", "Exclude"].list())
      else panic("there are names")
    matrix.axes[name] = values.first_items(1 + rng.below(3))
  }

  var jobs = List<Settings>()
  for job in matrix.expand() {
    // A job with both spellings would be refused, so it keeps one.
    var kept = copy job
    if job.has("a") and job.has("A") { _ = kept.swap_remove(["a", "A"][rng.below(2)]) }
    if rng.below(8) > 0 { jobs.push_unique(kept) }
  }

  jobs
}

test "nothing that an entry names can be mistaken for something else on an axis" (seed: u64) {
  for matrix in jobmatrix.plan(random_jobs(seed)) {
    entries = matrix.exclude + matrix.include
    names = matrix.axes.keys() + entries.flat_map(entry => entry.keys())
    for axis, values in matrix.axes {
      expect not ["exclude", "include"].any(section => axis.equals_no_case_ascii(section))
      expect names.all(name => name == axis or not name.equals_no_case_ascii(axis))

      named = entries.filter_map(entry => copy entry.get(axis))
      expect named.all(a => values.all(b => a == b or row_of(a) != row_of(b)))
    }
  }
}

type Row = Int where 0 <= it < lookalikes.size

// What a service makes of a value: the first of its row, or of the row that it evaluates to.
fn as_seen(value: Value, results: [Row]) -> Value {
  row = if expressions.find(value) is some(i) { results[i] } else { row_of(value) else never }
  lookalikes[row][0]
}

// Returns `plan`'s matrices, and checks the search's own, since `plan` would hide a slip in those
// behind a plain list.
fn searched(jobs: [Settings]) -> List<Matrix> {
  expect verify.is_exact(search.propose(canonical.distinct_jobs(jobs), 256).matrices(), jobs, 256)
  jobmatrix.plan(jobs)
}

test "a service runs the wanted jobs, whichever one value each expression turns out to be" (
  seed: u64,
  results: [Row; 2],
) {
  wanted = random_jobs(seed, lookalikes.flatten() + expressions)
  expect_runs(searched(wanted), wanted, value => as_seen(value, results))
}

test "an exclusion names only axes, and only their values" (seed: u64) {
  for matrix in jobmatrix.plan(random_jobs(seed)) {
    for exclusion in matrix.exclude {
      expect exclusion.all(
        (name, value) => matrix.axes.get(name) is some(values) and values.has(value)
      )
    }
  }
}

test "an exclusion of one value doesn't remove the job of an expression with that result" {
  expression = Value.text(`${{ inputs.os }}`)
  var wanted = Matrix { axes: samples.axes("db=a,b node=18,20,22 os=linux,mac") }
  wanted.axes["os"].push(expression)
  wanted.exclude.push(samples.job("node=18 os=linux"))

  expect not jobmatrix.plan(wanted.expand()).any(matrix => {
    matrix.axes.get("os") is some(values)
      and values.has(expression)
      and matrix.exclude.any(exclusion => exclusion.get("os") == Value.text("linux"))
  })
}

// Both are ß in lower case, though in upper case one stays ẞ and the other becomes SS.
test "an exclusion of ẞ doesn't remove the jobs of ß" {
  wanted = Matrix { axes: samples.axes("a=ẞ,ß,x b=1,2,3 c=p,q"), exclude: [samples.job("a=ẞ b=1")] }
  expect not jobmatrix.plan(wanted.expand()).any(matrix => {
    matrix.axes.get("a") is some(values)
      and values.has(:text("ß"))
      and matrix.exclude.any(exclusion => exclusion.get("a") == Value.text("ẞ"))
  })
}

test "a service that compares in upper case tells the jobs of σ from those of ς" {
  wanted = Matrix { axes: samples.axes("a=σ,ς,x b=1,2,3 c=p,q"), exclude: [samples.job("a=σ b=1")] }
  expect wanted.expand().size == 16
  expect_runs(searched(wanted.expand()), wanted.expand(), value => in_upper_case(value))
}

test "an expression is written as it's given" {
  job: Settings = Map.of_pairs([("os", Value.text(`${{ inputs.os }}`))])
  expect jobmatrix.write([job]).contains(`["${{ inputs.os }}"]`)
}

test "an expression that could give a list goes on an axis like any other" {
  var matrix = Matrix { axes: samples.axes("node=20,22 os=macos-14") }
  matrix.axes["os"].push(:text(`${{ fromJSON(vars.RUNNER) }}`))
  expect jobmatrix.write(matrix.expand())
    == "matrix:\n  node: [20, 22]\n" + `  os: ["${{ fromJSON(vars.RUNNER) }}", macos-14]` + "\n"
}
