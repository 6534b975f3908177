import ../model/canonical
import ../model/matrix { Matrix }
import ../model/samples

test "a matrix may have 32 combinations for each job, and no more" {
  // Ten flags have 1,024 combinations. These are 32 of them, and then 27.
  expect fitted_on_all_flags([3, 7]).listed.is_empty()
  expect not fitted_on_all_flags([2, 8]).listed.is_empty()
}

fn fitted_on_all_flags(chains: [Int]) -> Draft {
  catalog = Catalog(canonical.distinct_jobs(samples.chains(chains)))
  on_axes(
    catalog,
    Batch(catalog.all_jobs()),
    List.filled_by(chains.sum(), name => name),
    rare: :keep,
  )
}

test "a long chain of rare values is dropped, and a grid beside it isn't" {
  grid = Matrix { axes: samples.axes("a=0,1,2,3,4,5,6,7,8,9 b=0,1,2,3,4,5,6,7,8,9") }
  chain = List.filled_by(400, i => samples.job("a={100 + i / 2} b={101 + i / 2 + i % 2}"))
  catalog = Catalog(canonical.distinct_jobs(grid.expand() + chain))
  expect on_axes(catalog, Batch(catalog.all_jobs()), [0, 1]).to_matrix(catalog)
    == Matrix { axes: grid.axes, include: chain }
}
