// Tries the choice of which axes the matrices have.
import jobmatrix { Problem, Settings }
import ./answers { checked_text }
import ../model/samples { grids, job, jobs }

fn with_lint() -> List<Settings> { jobs(["os=linux node=20", "os=mac node=20", "lint=true"]) }

test "a section's name or a repeat, in any case, is a bad axis" {
  expect jobmatrix.write(with_lint(), axes: ["os", each("os", "OS", "oſ")]) fails :bad_axis(1)
  expect jobmatrix.write(with_lint(), axes: [each("Include", "exclude")]) fails :bad_axis(0)
  expect jobmatrix.write([job("include=1")], axes: ["include"]) fails :bad_axis(0)
  expect jobmatrix.write([], axes: ["os", "node", "OS"]) fails :bad_axis(2)
  expect "{Problem.bad_axis(1)}" == "the axis at index 1 is include or exclude, or repeats another"
}

test "a name that no job has is an unknown axis, unless there are no jobs" {
  expect jobmatrix.write(with_lint(), axes: ["node", "OS", "exclude"]) fails :unknown_axis(1)
  expect jobmatrix.write([], axes: ["os"]) == ""
  expect "{Problem.unknown_axis(1)}" == "no job has the name of the axis at index 1"
}

test "the axes are judged after the limit and the jobs, and before the number of matrices" {
  expect jobmatrix.write(with_lint(), 256, :at_most(0), [
    "node", "OS", "exclude",
  ]) fails :unknown_axis(1)
  expect jobmatrix.write(with_lint(), 0, :at_most(0), [
    "node", "OS", "exclude",
  ]) fails :limit_too_low(0)
  expect jobmatrix.write(with_lint(), 256, :at_most(0), ["os", "OS"]) fails :bad_axis(1)
  expect jobmatrix.write(with_lint(), 0, :at_most(0), ["Include"]) fails :limit_too_low(0)
  expect jobmatrix.write(with_lint() + [job("")], axes: ["Include"]) fails :empty_job(3)
  expect jobmatrix.write(with_lint(), 256, :at_most(0), ["os"]) fails :too_few_matrices(1)
}

test "an empty list of axes is the same as none" {
  expect jobmatrix.write(with_lint(), axes: []) == jobmatrix.write(with_lint())
}

test "a job that would go into any combination leaves a plain list, with the named ones first" {
  text = checked_text(with_lint(), :at_most(1), ["os", "node"])
  expect text.size == 92
    and text.lines() == [
      "matrix:",
      "  include:",
      `    - {lint: true}`,
      `    - {os: linux, node: 20}`,
      `    - {os: mac, node: 20}`,
    ]
}

test "a job that lacks the axes gets a matrix without them" {
  text = checked_text(with_lint(), :unlimited, ["os", "node"])
  expect text.size == 82
    and text.lines() == [
      "matrix:",
      "  include:",
      `    - {lint: true}`,
      "---",
      "matrix:",
      "  os: [linux, mac]",
      "  node: [20]",
    ]
}

test "the axes and the names in each entry are in the caller's order" {
  var builds = grids([
    "os=linux node=20,22,24 database=postgres,sqlite shell=bash",
    "os=macos node=20,22,24 database=sqlite shell=bash",
    "os=windows node=20,22,24 database=postgres,sqlite shell=pwsh",
  ])

  for edit build in builds {
    if build["os"] == :text("linux") and build["node"] == :int(24) {
      build["coverage"] = :bool(true)
    }
  }

  text = checked_text(builds, :unlimited, ["os", "node", "database"])
  expect text.size <= 247
    and text.lines() == [
      "matrix:",
      "  os: [linux, macos, windows]",
      "  node: [20, 22, 24]",
      "  database: [postgres, sqlite]",
      "  exclude:",
      `    - {os: macos, database: postgres}`,
      "  include:",
      `    - {shell: bash}`,
      `    - {os: linux, node: 24, coverage: true}`,
      `    - {os: windows, shell: pwsh}`,
    ]
}

fn rust_builds() -> List<Settings> {
  grids([
    "rust=beta,nightly,stable target=aarch64-apple-darwin os=macos-14",
    "rust=beta,nightly,stable target=x86_64-apple-darwin os=macos-13",
    "rust=beta,nightly,stable target=x86_64-pc-windows-msvc os=windows-latest",
    "rust=beta,nightly,stable target=aarch64-unknown-linux-gnu os=ubuntu-latest",
    "rust=beta,nightly,stable,1.70 target=x86_64-unknown-linux-gnu os=ubuntu-latest",
  ])
}

test "the axes are as named, even if one determines another or jobs agree on all of them" {
  (names, size) = each(("target rust", 450), ("os rust", 800), ("os target rust", 900))
  axes = names.words().map(name => "{name}")
  expect jobmatrix.plan(rust_builds(), 256, :at_most(1), axes).map(one => one.axes.keys()) == [axes]
  expect checked_text(rust_builds(), :at_most(1), axes).size <= size
}

test "a setting that every job has is no axis unless it's named" {
  wanted = grids(["os=linux,mac,windows node=20 shell=bash"])
  expect checked_text(wanted, :unlimited, ["os", "node"])
    == "matrix:\n  os: [linux, mac, windows]\n  node: [20]\n  include:\n    - \{shell: bash}\n"
}

test "jobs that spell an axis in another case go without axes" {
  wanted = grids(["os=linux,mac node=20,22"]) + [job("OS=windows node=20")]
  expect jobmatrix.plan(wanted, axes: ["os", "node"]).map(one => one.axes.size) == [0, 2]
}

test "jobs that differ in several other settings get a matrix for each choice of those" {
  wanted = grids(["os=linux,mac,windows node=18,20,22 db=my,pg,sqlite arch=arm,x64"])
  matrices = jobmatrix.plan(wanted, axes: ["os", "node"])
  expect matrices.size == 6 and matrices.all(one => one.axes.size == 2 and one.include.size == 1)

  // Two keep their axes, and the third lists the rest.
  expect jobmatrix.plan(wanted, 256, :at_most(3), ["os", "node"]).count(one => one.axes.size == 2)
    == 2
}

test "a matrix has the axes even where they save only a byte" {
  expect checked_text(jobs(["a=1 b=1", "a=2 b=2", "a=3 b=3"]), :unlimited, ["b", "a"]).lines()
    == ["matrix:", "  b: [1]", "  a: [1]", "  include:", `    - {b: 2, a: 2}`, `    - {b: 3, a: 3}`]
}

test "a matrix has the axes where a plain list would be just as long" {
  wanted = jobs(["a=2 xx=1", "a=33 b=33 c=2 xx=1"])
  text = checked_text(wanted, :unlimited, ["a"])
  expect text.size == jobmatrix.to_yaml(jobmatrix.Matrix { include: wanted }).size
  expect text.starts_with("matrix:\n  a: [2, 33]\n")
}
