import system { FakeLog, FakeStdout }

test "the demo of the choices prints the matrix that README.md shows" {
  var stdout = FakeStdout.new()
  code = with Console = edit stdout, Log = FakeLog.new() { main() }
  expect code == 0
  expect stdout.out.utf8_lossy().lines() == [
    "matrix:",
    "  os: [linux, macos, windows]",
    "  node: [22, 24]",
    "  include:",
    `    - {os: linux, node: 18}`,
    `    - {os: linux, node: 20}`,
  ]
}
