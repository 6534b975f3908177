import unicode
import ./samples { axes, job }

fn with_entry(axis_line: Str, entry: Settings) -> Matrix {
  if each(true, false) {
    Matrix { axes: axes(axis_line), exclude: [entry] }
  } else {
    Matrix { axes: axes(axis_line), include: [entry] }
  }
}

fn is_misread(on_axis: Value, named: Value) -> Bool {
  var matrix = with_entry("", Map.of_pairs([("a", named)]))
  matrix.axes["a"] = [on_axis]
  could_be_misread(matrix)
}

test "an entry can't name a lookalike of one of an axis's values" {
  (a, b) = each(
    (Value.text("Debug"), Value.text("debug")),
    (:text("σ"), :text("ς")),
    (:int(20), :text("20")),
    (:int(3), :text(" 3.0")),
    (:int(1000), :text("1E3")),
    (:int(16), :text("0X10")),
    (:int(8), :text("0o10")),
    (:int(0), :text("-0")),
    (:int(1), :bool(true)),
    (:text(""), :bool(false)),
    (:int(1 << 53), :text("9007199254740993")),
    (:text(`a${{ b }}`), :int(1)),
    (:text(`${{ a }}`), :text(`${{ b }}`)),
  )

  expect is_misread(a, b) and is_misread(b, a)
  expect not is_misread(a, a) and not is_misread(b, b)
}

test "values that no service takes for equal can be named" {
  expect not is_misread(:text("3.1"), :text("3.10"))
  expect not is_misread(:text("true"), :bool(true))
  expect not is_misread(:text("x"), :int(0))
  expect not is_misread(:int(2), :bool(true))
}

test "lookalikes are harmless unless an entry gives one to an axis" {
  line = `a=x,X,y b=1,${{c}}`
  expect not could_be_misread(Matrix { axes: axes(line) })
  expect not could_be_misread(with_entry(line, job("a=y")))
  expect not could_be_misread(with_entry(line, job("c=x")))
  expect could_be_misread(with_entry(line, job(each("a=x", "b=1", "b=2"))))
}

test "an axis's name can't appear in another case, though other names can" {
  expect could_be_misread(Matrix { axes: axes(each("os=1 OS=1", "Include=1", "EXCLUDE=1")) })
  expect could_be_misread(with_entry("os=1", job("OS=2")))
  expect not could_be_misread(Matrix {
    axes: axes("a=1"),
    include: samples.jobs(["a=2 b=1", "a=3 B=1"]),
  })
}

test "the check ignores case in every character, whichever way a service does that" {
  for code in 0..=0x1ffff {
    text = "{Char.of(u32(code)) else continue}"
    for recased in [unicode.upper(text), unicode.lower(text), unicode.fold_full(text)] {
      if recased != text { expect caseless(recased) == caseless(text) }
    }
  }
}
