import ./samples { axes, job, jobs }

test "a matrix has a line for each axis, exclusion and addition" {
  matrix = Matrix {
    axes: axes("node=20,22 os=linux,mac"),
    exclude: [job("node=20 os=mac")],
    include: jobs(["os=linux lint=true", "node=18 os=bsd"]),
  }

  expect document(matrix).lines() == [
    "matrix:",
    "  node: [20, 22]",
    "  os: [linux, mac]",
    "  exclude:",
    `    - {node: 20, os: mac}`,
    "  include:",
    `    - {os: linux, lint: true}`,
    `    - {node: 18, os: bsd}`,
  ]
}

test "each matrix is a document" {
  expect documents([]) == ""
  expect documents([Matrix { axes: axes("a=1") }, Matrix { axes: axes("b=2") }])
    == "matrix:\n  a: [1]\n---\nmatrix:\n  b: [2]\n"
}

test string {
  "ubuntu-24.04" => "ubuntu-24.04"
  "g++"          => "g++"
  ""             => `""`
  "3.10"         => `"3.10"`
  "2027-01-09"   => `"2027-01-09"`
  "No"           => `"No"`
  "null"         => `"null"`
  "a, b: c"      => `"a, b: c"`
  "café"         => `"café"`
  `C:\"x"`       => `"C:\\\"x\""`
  "a\nb"         => `"a\u000ab"`
}

test "a text that begins with a digit is bare if it's no number or date" {
  text = each(
    "20.x 32bit 7z 3.13t 3.14-dev 3fa9c1d 1/2 1+ 1-2 1_a",
    "1.75.0 1.2. 1..2 1.2.3e4 1e 1e+ 1e_ 1e3a 1e3.0 1e3e4 1e+-3 1f 1.inf",
    "0x 0o 0b 0xg 0o8 0b2 1x1 00x1 0x1.8 0x-1 0d1",
    "2027-01 2027-01- 2027--09 2027-01-09a 2027-01-091 2027-011-9 227-01-09 20270-1-09 2027/01/09",
  )

  for word in text.words() { expect string(word) == word }
}

test "a text that a reader would take for a number or a date has quotes" {
  text = each(
    "0 20 010 089 1_000 1_ {"9".repeat(400)}",
    "3. 3.10 22.04 1_0.0_1 1._ 1e3 1E3 1234e56 1e999 0e0 1.e3 1.5e-3 1e+3",
    "0x1F 0xe 0x1_f 0x_ 0o17 0b101 0b_",
    "2027-01-09 9999-99-99 0000-00-00",
    // Only a lax reader would.
    "0X1F 0O17 0B1 0o1_7 0_9 1_0e3 1e1_0 2027-1-9 2027-01-9 2027-1-09",
  )

  for word in text.words() { expect string(word) == "\"{word}\"" }
}

test "a very long name is marked as a key" {
  longest = each("a", "1") + "a".repeat(1023)
  expect key(longest) == longest
  expect key("{longest}a", indent: "  ") == "? {longest}a\n  "
}
