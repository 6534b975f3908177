// The writer's proof is only as good as this reader, so it's tried on texts written by hand. An
// `expect` can't call a spec function, so these are claims, which a test runs.
import ./samples { axes, job, jobs }

test "a text says its own matrices, and no others" {
  text = """
    matrix:
      node: [20, "20", -1]
      "os": [linux]
      exclude:
        - \{node: 20}
      include:
        - \{lint: true, shell: bash}
        - \{lint: false}
    ---
    matrix:
      a: [1]

    """

  var first = Matrix {
    axes: axes("node=20,20,-1 os=linux"),
    exclude: [job("node=20")],
    include: jobs(["lint=true shell=bash", "lint=false"]),
  }

  second = Matrix { axes: axes("a=1") }
  claim not says(text, [first, second])

  first.axes["node"][1] = :text("20")
  claim says(text, [first, second])
  claim not says(text, [first]), not says(text, [second, first]), not says(text, [])
  claim not says(text, [Matrix { ..first, exclude: first.include, include: first.exclude }, second])
}

fn with_value(written: Str) -> Text { "matrix:\n  a: [{written}]\n" }

test "escapes are undone" {
  matrix = Matrix { axes: Map.of_pairs([("a", [Value.text("\"\\\néé")].list())]) }
  claim says(with_value(`"\"\\\u000a\u00E9é"`), [matrix])
}

test "a word that begins with a digit is a text if it's no number or date" {
  word = each("20.x", "32bit", "1.75.0", "1e", "0xg", "2027-01")
  claim says(with_value(word), [Matrix { axes: axes("a={word}") }])
}

test "a value that some reader would take for something else isn't read" {
  written = each(
    "",
    "3.10",
    "010",
    "+1",
    "1e3",
    "1_000",
    "0x1F",
    "0o17",
    "0b1",
    "1:30",
    "2027-01-09",
    "No",
    "ON",
    "y",
    "True",
    "null",
    "~",
    "*a",
    "a #b",
    "a: b",
    "\"a\nb\"",
    "\"\u{85}\"",
    "\"\u{2028}\"",
    `"\ud800"`,
    `"a\"`,
  )

  claim read_documents(with_value(written)) is none
}

test "a document that's not a matrix isn't read" {
  text = each(
    "matrix:\n",
    "matrix:\n  include: [1]\n",
    "matrix:\n  a: [1]\n  exclude:\n",
    "matrix:\n  1: [1]\n",
    "matrix:\n  3.10: [1]\n",
    "matrix:\n  a: [1]\n---\n",
    "matrix:\n  a: [1]\nmatrix:\n  b: [1]\n",
    "matrix:\n  {"a".repeat(1025)}: [1]\n",
  )

  claim read_documents(text) is none
}
