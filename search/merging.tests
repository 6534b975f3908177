import ../model/canonical
import ../model/matrix { Matrix }
import ../model/samples { axes, jobs }
import ./fit

// Starts with a matrix for each job.
fn merged(lines: [Str], job_limit: Int) -> List<Matrix> {
  catalog = Catalog(canonical.distinct_jobs(jobs(lines)))
  singles = catalog.all_jobs().map(job => fit.quickly(catalog, [job]))
  merge(catalog, singles, job_limit).map(draft => draft.to_matrix(catalog))
}

test "matrices are joined as far as the limit allows" {
  expect merged(["a=1", "a=2", "a=3"], 3) == [Matrix { axes: axes("a=1,2,3") }]
  expect merged(["a=1", "a=2", "a=3"], 2)
    == [Matrix { axes: axes("a=1,2") }, Matrix { axes: axes("a=3") }]
}

test "a job joins the matrix where it saves the most" {
  expect merged(["a=1 b=1", "a=1 b=2", "a=1 b=3", "x=1 y=1", "x=1 y=2"], 9)
    == [Matrix { axes: axes("a=1 b=1,2,3") }, Matrix { axes: axes("x=1 y=1,2") }]
}
