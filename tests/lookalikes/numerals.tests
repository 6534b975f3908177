// A service may read a text as a number, so no entry may have to tell the two apart.
import jobmatrix { Matrix, Settings, Value }
import ../answers { checked_text, expect_runs }
import ../../model/samples { axes }

// Returns a grid that has the text beside other masks, except on linux.
fn masks(others: [Value], text: Str) -> List<Settings> {
  var matrix = Matrix { axes: axes("node=20,22,24 os=linux,macos,windows") }
  matrix.axes["mask"] = others + [Value.text(text)]
  matrix.exclude = [Map.of_pairs([("mask", Value.text(text)), ("os", Value.text("linux"))])]
  matrix.expand()
}

test "a binary text, or one after a byte order mark, isn't named on an axis that has its number" {
  (text, number) = each(("0b1", 1), ("0B10", 2), ("\u{feff}1", 1))
  matrices = jobmatrix.plan(masks([:int(1), :int(2), :int(3)], text))
  expect not matrices.any(matrix => names_beside(matrix, :text(text), :int(number)))
  expect not matrices.any(matrix => names_beside(matrix, :int(number), :text(text)))
}

fn names_beside(matrix: Matrix, named: Value, on_axis: Value) -> Bool {
  matrix.axes.get("mask") is some(values)
    and values.has(on_axis)
    and (matrix.exclude + matrix.include).any(entry => entry.get("mask") == named)
}

test "keeping 0b1 from 1 takes only one more matrix" {
  expect checked_text(masks([:int(1), :int(2), :int(3)], "0b1"), :unlimited).size <= 142
}

test "a text can be excluded beside a number that it doesn't spell, or beside another text" {
  (other, text) = each(
    (Value.int(1), "0b"),
    (:int(2), "0b2"),
    (:int(10), "0b10"),
    (:int(11), "1\u{feff}1"),
    (:text("1"), "0b1"),
    (:text("1"), "\u{feff}1"),
  )

  expect jobmatrix.plan(masks([other, :int(7), :int(8)], text)).map(one => one.exclude.size) == [1]
}

table Base | prefix: Str | radix: Int {
  binary   | "0b"        | 2
  octal    | "0o"        | 8
  decimal  | ""          | 10
  hex      | "0x"        | 16
}

table Padding     | text: Str {
  nothing         | ""
  space           | " "
  tab             | "\t"
  no_break_space  | "\u{a0}"
  byte_order_mark | "\u{feff}"
}

type Number = Int where 0 <= it <= 1 << 53
type ZeroCount = Int where 0 <= it <= 70

data Spelling {
  base: Base,
  is_upper: Bool,
  zeros: ZeroCount,
  before: [Padding; 2],
  after: [Padding; 2],
}

fn Spelling.of(self, number: Int) -> Text {
  digits = "{@base.prefix}{"0".repeat(@zeros)}{number.to_radix(@base.radix, 1)}"
  cased = if @is_upper { digits.upper_ascii() } else { digits }
  "{@before[0].text}{@before[1].text}{cased}{@after[0].text}{@after[1].text}"
}

test "a service that reads a text as the number that it spells runs the wanted jobs" (
  spelling: Spelling,
  drawn: Number,
) {
  (value, number) = each((Value.int(drawn), Int(drawn)), (:bool(false), 0), (:bool(true), 1))
  text = spelling.of(number)
  wanted = masks([value, :int(-1), :int(-2)], text)
  matrices = jobmatrix.plan(wanted, matrices: each(:unlimited, :fewest))
  expect_runs(matrices, wanted, given => if given == :text(text) { value } else { given })
}
