// Tries the choice of which axes the matrices have.
import jobmatrix { Problem, Settings }
import ./answers { checked_text }
import ../model/samples { grids, job, jobs }

fn with_lint() -> List<Settings> { jobs(["os=linux node=20", "os=mac node=20", "lint=true"]) }

test "a section's name or a repeat, in any case, is a bad axis" {
  expect jobmatrix.write(with_lint(), axes: ["os", each("os", "OS", "oſ")]) fails :bad_axis(1)
  expect jobmatrix.write(with_lint(), axes: [each("Include", "exclude")]) fails :bad_axis(0)
  expect jobmatrix.write([job("include=1")], axes: ["include"]) fails :bad_axis(0)
  expect jobmatrix.write([], axes: ["os", "node", "OS"]) fails :bad_axis(2)
  expect "{Problem.bad_axis(1)}" == "the axis at index 1 is include or exclude, or repeats another"
}

test "a name that no job has is an unknown axis, unless there are no jobs" {
  expect jobmatrix.write(with_lint(), axes: ["node", "OS", "exclude"]) fails :unknown_axis(1)
  expect jobmatrix.write([], axes: ["os"]) == ""
  expect "{Problem.unknown_axis(1)}" == "no job has the name of the axis at index 1"
}

test "the axes are judged after the limit and the jobs, and before the number of matrices" {
  expect jobmatrix.write(with_lint(), 256, :at_most(0), [
    "node", "OS", "exclude",
  ]) fails :unknown_axis(1)
  expect jobmatrix.write(with_lint(), 0, :at_most(0), [
    "node", "OS", "exclude",
  ]) fails :limit_too_low(0)
  expect jobmatrix.write(with_lint() + [job("")], axes: ["Include"]) fails :empty_job(3)
  expect jobmatrix.write(with_lint(), 256, :at_most(0), ["os"]) fails :too_few_matrices(1)
}

test "an empty list of axes is the same as none" {
  expect jobmatrix.write(with_lint(), axes: []) == jobmatrix.write(with_lint())
}

test "a job that would go into any combination leaves a plain list, with the named ones first" {
  text = checked_text(with_lint(), :at_most(1), ["os", "node"])
  expect text.size == 92
    and text.lines() == [
      "matrix:",
      "  include:",
      `    - {lint: true}`,
      `    - {os: linux, node: 20}`,
      `    - {os: mac, node: 20}`,
    ]
}

test "an expression on an axis that entries would name leaves a plain list" {
  var wanted = grids(["db=pg,sqlite node=20,22,24 os=big,macos-14,windows-2022"])
  wanted.retain(each => each["os"] != :text("macos-14") or each["node"] != :int(20))
  for edit each in wanted {
    if each["os"] == :text("big") { each["os"] = :text(`${{ vars.BIG_RUNNER }}`) }
  }

  text = checked_text(wanted, :at_most(1), ["os", "node", "db"])
  expect text.size == 795 and text.starts_with("matrix:\n  include:\n")
  expect text.contains(`{os: macos-14, node: 22, db: pg}`)
}
