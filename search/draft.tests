import ../model/samples { jobs }

test "a draft knows the exact size of its text" (
  has_axes: Bool,
  has_exclusions: Bool,
  has_extras: Bool,
  has_listed: Bool,
) {
  // The settings are numbered 0 to 4: lint=true, node=18, node=3.10, os=linux and os=no.
  catalog =
    Catalog(canonical.distinct_jobs(jobs(["os=linux node=18 lint=true", "os=no node=3.10"])))
  var draft = Draft {}
  if has_axes { draft.axes = [[1, 2], [3, 4]] }
  if has_exclusions { draft.exclusions = [[1, 4], [2]] }
  if has_extras { draft.extras = [[3, 0]] }
  if has_listed { draft.listed = [0, 1] }

  expect draft.size(catalog) == F64("{yaml.document(draft.to_matrix(catalog))}---\n".size)
}
