// A program that uses the package. It lists the builds that a project wants, and prints a matrix.
import jobmatrix { Settings }

fn main() {
  var builds = List<Settings>()
  for os in ["linux", "macos", "windows"] {
    for node in [20, 22, 24] {
      for database in ["postgres", "sqlite"] {
        if os == "macos" and database == "postgres" { continue }

        var build = Settings()
        build["os"] = :text(os)
        build["node"] = :int(node)
        build["database"] = :text(database)
        build["shell"] = :text(if os == "windows" { "pwsh" } else { "bash" })
        if os == "linux" and node == 24 { build["coverage"] = :bool(true) }
        builds.push(build)
      }
    }
  }

  Console.print(jobmatrix.write(builds).trim_end())
}
