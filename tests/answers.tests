// Checks what holds of every answer, for tests that go on to look at its text.
import jobmatrix { Matrix, MatrixCount, Settings }
import ../model/canonical
import ../model/samples

// Expects the matrices to give exactly the jobs, which are distinct, in whatever order they come.
pub fn checked_text(jobs: [Settings], count: MatrixCount, axes: [Text] = []) -> Text {
  matrices = jobmatrix.plan(jobs, matrices: count, axes: axes)
  expect canonical.sorted_jobs(jobmatrix.expand(matrices)).sorted()
    == canonical.sorted_jobs(jobs).sorted()

  text = jobmatrix.write(samples.shuffled(jobs, 1), matrices: count, axes: axes)
  expect text == text_of(matrices)
  text
}

pub fn text_of(matrices: [Matrix]) -> Text {
  matrices.map(matrix => jobmatrix.to_yaml(matrix)).join("---\n")
}
