import ../../model/canonical
import ../../model/samples { grids }
import ../fit

// Starts with a matrix for each grid, and returns how many jobs each of those that are left has.
fn job_counts(lines: [Str], job_limit: Int, most: Size) -> List<Int> {
  forms = canonical.distinct_jobs(grids(lines))
  catalog = Catalog(forms)
  drafts = lines.map(line => {
    own = canonical.distinct_jobs(grids([line]))
    fit.quickly(catalog, catalog.all_jobs().filter(job => own.has(forms[job])))
  })

  pair_up(catalog, drafts, job_limit, most).map(draft => draft.job_count()).sorted()
}

test "the cheapest pair within the limit is joined, and no more pairs than are needed" {
  lines = ["a=1,2,3 b=1,2", "a=1,2,3,4 b=3", "x=1"]
  expect job_counts(lines, 11, 3) == [1, 4, 6]
  expect job_counts(lines, 11, 2) == [1, 10]
  expect job_counts(lines, 11, 1) == [11]
  expect job_counts(lines, 9, 1) == [5, 6]
  expect job_counts(["a=1,2,3", "b=1,2,3"], 5, 1) == [3, 3]
}
