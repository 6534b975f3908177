import ../model/canonical
import ../model/matrix { Matrix }
import ../model/samples

test "a setting that tells only two jobs apart doesn't become an axis" {
  matrix = Matrix {
    axes: samples.axes("a=1,2,3 b=1,2,3"),
    exclude: [samples.job("a=3 b=3")],
    include: samples.jobs([
      "image=old", "a=2 image=new", "a=3 b=3 image=old", "a=3 b=3 image=test",
    ]),
  }

  catalog = Catalog(canonical.distinct_jobs(matrix.expand()))
  jobs = catalog.all_jobs()
  expect refine(catalog, Batch(jobs), axes.guess(catalog, jobs)).to_matrix(catalog) == matrix
}
