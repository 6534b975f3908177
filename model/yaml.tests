import ./samples { axes, job, jobs }

test "a matrix has a line for each axis, exclusion and addition" {
  matrix = Matrix {
    axes: axes("node=20,22 os=linux,mac"),
    exclude: [job("node=20 os=mac")],
    include: jobs(["os=linux lint=true", "node=18 os=bsd"]),
  }

  expect document(matrix).lines() == [
    "matrix:",
    "  node: [20, 22]",
    "  os: [linux, mac]",
    "  exclude:",
    `    - {node: 20, os: mac}`,
    "  include:",
    `    - {os: linux, lint: true}`,
    `    - {node: 18, os: bsd}`,
  ]
}

test "each matrix is a document" {
  expect documents([]) == ""
  expect documents([Matrix { axes: axes("a=1") }, Matrix { axes: axes("b=2") }])
    == "matrix:\n  a: [1]\n---\nmatrix:\n  b: [2]\n"
}

test string {
  "ubuntu-24.04" => "ubuntu-24.04"
  "g++"          => "g++"
  ""             => `""`
  "3.10"         => `"3.10"`
  "2027-01-09"   => `"2027-01-09"`
  "No"           => `"No"`
  "null"         => `"null"`
  "a, b: c"      => `"a, b: c"`
  "café"         => `"café"`
  `C:\"x"`       => `"C:\\\"x\""`
  "a\nb"         => `"a\u000ab"`
}

test "a very long name is marked as a key" {
  longest = "a".repeat(1024)
  expect key(longest) == longest
  expect key("{longest}a", indent: "  ") == "? {longest}a\n  "
}
