// A program that asks for one matrix, with `os` and `node` as its axes.
import jobmatrix { Settings }

fn main() {
  var builds = List<Settings>()
  for os in ["linux", "macos", "windows"] {
    for node in [18, 20, 22, 24] {
      if os != "linux" and node < 22 { continue }

      var build = Settings()
      build["os"] = :text(os)
      build["node"] = :int(node)
      builds.push(build)
    }
  }

  Console.print(jobmatrix.write(builds, matrices: :at_most(1), axes: ["os", "node"]).trim_end())
}
