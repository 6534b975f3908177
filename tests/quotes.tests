// Tries which names and values get quotes.
import jobmatrix { Matrix, MatrixCount, Settings, Value }
import ./answers { checked_text }
import ../model/samples { axes, grids, job, jobs }

fn each_with(name: Str, texts: [Str]) -> List<Settings> {
  texts.map(text => Map.of_pairs([("{name}", Value.text(text))]))
}

test "versions that end in x are bare" {
  wanted = grids(["dotnet=8.0.x,9.0.x node=18.x,20.x,22.x os=ubuntu-latest,windows-latest"])
  text = checked_text(wanted, :unlimited)
  expect text.size == 98
    and text.lines() == [
      "matrix:",
      "  dotnet: [8.0.x, 9.0.x]",
      "  node: [18.x, 20.x, 22.x]",
      "  os: [ubuntu-latest, windows-latest]",
    ]
}

test "texts that begin with a digit are bare in exclusions and additions, with both choices" {
  wanted = grids([
    "arch=64bit os=linux python=3.13t,3.14-dev,pypy3.10",
    "arch=32bit,64bit os=windows python=3.13t,3.14-dev,pypy3.10 zip=7z",
  ])

  text = checked_text(wanted, :at_most(1), ["os", "arch", "python"])
  expect text.size == 174
    and text.lines() == [
      "matrix:",
      "  os: [linux, windows]",
      "  arch: [32bit, 64bit]",
      "  python: [3.13t, 3.14-dev, pypy3.10]",
      "  exclude:",
      `    - {os: linux, arch: 32bit}`,
      "  include:",
      `    - {os: windows, zip: 7z}`,
    ]
}

test "commits and versions with three parts are bare" {
  expect jobmatrix.write(grids(["commit=3fa9c1d,9b2c4af rust=1.75.0,1.80.1"]))
    == "matrix:\n  commit: [3fa9c1d, 9b2c4af]\n  rust: [1.75.0, 1.80.1]\n"
}

test "names that begin with a digit are bare" {
  expect jobmatrix.write(grids(["2fa=false,true 3d=canvas,webgl"]))
    == "matrix:\n  2fa: [false, true]\n  3d: [canvas, webgl]\n"
}

test "a text has quotes if it has a space, a colon or an accent, or begins with a sign or a dot" {
  expect jobmatrix.write(each_with("size", ["2 cores", "4xlarge", "8:slim", "16é", "-1x", ".5x"]))
    == "matrix:\n" + `  size: ["-1x", ".5x", "16é", "2 cores", 4xlarge, "8:slim"]` + "\n"
}

test "texts that begin with a digit are bare in a matrix that the caller built" {
  matrix = Matrix { axes: axes("4k=2160p,1080p"), include: [job("4k=720p 8bit=true")] }
  expect jobmatrix.to_yaml(matrix)
    == "matrix:\n  4k: [2160p, 1080p]\n  include:\n    - \{4k: 720p, 8bit: true}\n"
}

test "texts that are spelled like numbers or dates have quotes, even beside bare ones" {
  expect jobmatrix.write(each_with("v", ["3.10", "3.13t", "20", "20.x", "1234e56", "2027-01-09"]))
    == "matrix:\n" + `  v: ["1234e56", "20", 20.x, "2027-01-09", "3.10", 3.13t]` + "\n"
}

test "a text has quotes everywhere or nowhere" {
  (text, written) = each(("20.x", "20.x"), ("3.10", `"3.10"`))
  matrix = Matrix {
    axes: axes("{text}={text},z"),
    exclude: [job("{text}={text}")],
    include: [job("{text}={text}")],
  }

  expect jobmatrix.to_yaml(matrix).lines() == [
    "matrix:",
    "  {written}: [{written}, z]",
    "  exclude:",
    "    - \{{written}: {written}}",
    "  include:",
    "    - \{{written}: {written}}",
  ]
}

type Small = Int where 0 <= it <= 3

// The texts are as long as each other and sort alike, so only a wrong size could tell them apart.
test "the search weighs a bare text the same whether it begins with a digit or a letter" (
  drawn: List<(Small, Small, Small)>,
) {
  count = each(MatrixCount.unlimited, MatrixCount.fewest)
  with_digit = drawn.map(((a, b, c)) => job("9a=9v{a} 9b=9v{b} 9c=9v{c}"))
  with_letter = drawn.map(((a, b, c)) => job("Qa=Qv{a} Qb=Qv{b} Qc=Qv{c}"))
  expect jobmatrix.write(with_digit, 12, count).replace("9", "Q")
    == jobmatrix.write(with_letter, 12, count)
}
