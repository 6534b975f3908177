// Helpers that check what holds of every answer, for tests that go on to look more closely.
import jobmatrix { Matrix, MatrixCount, Settings, Value }
import unicode
import ../model/canonical
import ../model/samples { all_as_seen, shuffled }

// Returns `plan`'s matrices. It expects them to give each of the jobs once and to keep the limit
// and the axes. Their text has to be no longer than a plain list, and the same for the jobs
// shuffled.
pub fn checked_plan(
  jobs: [Settings],
  limit: Int,
  count: MatrixCount,
  axes: [Text],
  seed: u64 = 1,
) -> List<Matrix> {
  matrices = jobmatrix.plan(jobs, limit, count, axes)
  run = jobmatrix.expand(matrices)
  expect tally(run) == Map.of(tally(jobs).keys(), job => (job, 1))
  for matrix in matrices {
    job_count = matrix.expand().size
    expect 1 <= job_count <= limit
    expect combination_count(matrix) <= 32 * job_count
    expect_axes(matrix, axes)
  }

  text = jobmatrix.write(shuffled(jobs, seed), limit, count, axes)
  expect text == text_of(matrices)
  expect text.size <= plain_list(run, limit).size
  matrices
}

// Returns the text of `checked_plan` with the default limit.
pub fn checked_text(jobs: [Settings], count: MatrixCount, axes: [Text] = []) -> Text {
  text_of(checked_plan(jobs, jobmatrix.default_job_limit, count, axes))
}

// If any axes are named, expects the matrix to have those or none, and everything in order.
pub fn expect_axes(matrix: Matrix, axes: [Text]) {
  if axes.is_empty() { return }

  expect matrix.axes.is_empty() or matrix.axes.keys() == axes
  for name, values in matrix.axes {
    expect values.map(value => canonical.Setting(name, value)).is_sorted()
  }

  for entry in matrix.exclude + matrix.include {
    others = entry.keys().filter(name => not axes.has(name))
    expect entry.keys() == axes.filter(name => entry.has(name)) + others.sorted()
  }
}

pub fn text_of(matrices: [Matrix]) -> Text {
  matrices.map(matrix => jobmatrix.to_yaml(matrix)).join("---\n")
}

// Counts the matrices of the answer that are plain lists.
pub fn plain_count(wanted: [Settings], count: MatrixCount) -> Int {
  jobmatrix.plan(wanted, matrices: count).count(one => one.axes.is_empty())
}

pub fn combination_count(matrix: Matrix) -> Int {
  var count = 1
  for _, values in matrix.axes { count *= values.size }
  count
}

fn plain_list(jobs: [Settings], limit: Int) -> Text {
  text_of(jobs.chunks(limit).map(part => Matrix { include: part }))
}

// Counts the copies of each job, whatever the order of its settings.
fn tally(jobs: [Settings]) -> Map<List<(Text, Value)>, Int> {
  var counts = Map<List<(Text, Value)>, Int>()
  for job in jobs {
    counts.increment(job.into_list().sorted_by(((name, _)) => name))
  }

  counts
}

// ## A service that compares loosely

// Expects a service that sees each value in this way to run just the wanted jobs. Jobs that it
// can't tell apart still have to run once each.
pub fn expect_runs(matrices: [Matrix], wanted: [Settings], see: fn(Value) -> Value) {
  expect tally(as_run(matrices, see)) == tally(all_as_seen(wanted, see))
}

// Returns the jobs of a service that sees each value in this way.
pub fn as_run(matrices: [Matrix], see: fn(Value) -> Value) -> List<Settings> {
  matrices.flat_map(one => {
    var seen = Matrix {
      exclude: all_as_seen(one.exclude, see),
      include: all_as_seen(one.include, see),
    }

    for name, values in one.axes { seen.axes[name] = values.map(see) }
    seen.expand()
  })
}

pub fn in_upper_case(value: Value) -> Value {
  if value is :text(text) { :text(unicode.upper(text)) } else { value }
}
