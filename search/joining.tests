import ../model/canonical
import ../model/matrix { Matrix }
import ../model/samples

test "a name stays off the axes if its lookalikes would take all of the jobs off them" {
  shards = List.filled_by(5, i => samples.job("mode=debug shard={i}"))
  stray = samples.job("mode=Debug shard=4")
  catalog = Catalog(canonical.distinct_jobs(shards + [stray]))
  expect forced(catalog, [], catalog.all_jobs()).to_matrix(catalog) == Matrix {
    axes: samples.axes("shard=0,1,2,3"),
    include: [samples.job("mode=debug"), stray, shards[4]],
  }
}
