import ../model/canonical
import ../model/samples { jobs }

fn guessed(lines: [Str]) -> List<Text> {
  catalog = Catalog(canonical.distinct_jobs(jobs(lines)))
  all = catalog.all_jobs()
  axes = guess(catalog, all)
  catalog.columns(all)
    .filter(column => axes.has(column.name))
    .map(column => { copy catalog.setting(column.values[0]).name })
}

test "of two settings that determine each other, the shorter is the axis" {
  expect guessed(["os=linux image=ubuntu-latest", "os=mac image=macos-latest"]) == ["os"]
}

test "a setting that's different in every job is no axis, if others determine it" {
  expect guessed(["a=1 b=1 id=1", "a=1 b=2 id=2", "a=2 b=1 id=3", "a=2 b=2 id=4"]) == ["a", "b"]
}

test "a setting that most jobs lack is no axis" {
  expect guessed(["a=1", "a=2", "a=2 lint=true"]) == ["a"]
}

test "the names of a matrix's sections can't be axes" {
  expect guessed(["include=1 Exclude=1 version=1", "include=2 Exclude=2 version=2"]) == ["version"]
}

test "a name that the jobs spell in two ways can't be an axis" {
  expect guessed(["os=1 node=1", "os=2 node=2", "OS=3 node=3"]) == ["node"]
}

test "of two settings that determine each other, the one without lookalikes is the axis" {
  expect guessed([`os=linux r=${{x}}`, "os=windows r=w"]) == ["os"]
}
