import system { FakeLog, FakeStdout }

test "the demo prints the matrix that README.md shows" {
  var stdout = FakeStdout.new()
  code = with Console = edit stdout, Log = FakeLog.new() { main() }
  expect code == 0
  expect stdout.out.utf8_lossy().lines() == [
    "matrix:",
    "  database: [postgres, sqlite]",
    "  node: [20, 22, 24]",
    "  os: [linux, macos, windows]",
    "  exclude:",
    `    - {database: postgres, os: macos}`,
    "  include:",
    `    - {shell: bash}`,
    `    - {node: 24, os: linux, coverage: true}`,
    `    - {os: windows, shell: pwsh}`,
  ]
}
