import unicode
import ../model/matrix { Matrix }
import ../model/samples { axes }

test "ordinary values aren't lookalikes" {
  expect not axes("node=18,lts python=3.1,3.10 lint=true,false,2")
    .any((_, values) => exist_among(values))
}

test "values that a service could take for equal are lookalikes" {
  values: List<Value> = each(
    [:text("Debug"), :text("debug")],
    [:text("É"), :text("é")],
    [:int(20), :text("20")],
    [:int(3), :text(" 3.0")],
    [:int(16), :text("0x10")],
    [:int(8), :text("0o10")],
    [:int(0), :text("-0")],
    [:int(1), :bool(true)],
    [:text(""), :bool(false)],
    [:int(1 << 53), :int((1 << 53) + 1)],
  )

  expect exist_among(values)
  expect any_looks_like(values[..1], values[1..]) and any_looks_like(values[1..], values[..1])
  expect not any_looks_like(values[..1], values[..1])
}

test "an expression looks like every value but itself" {
  expression = Value.text(each(`${{ inputs.os }}`, `ubuntu-${{ vars.version }}`))
  expect not any_looks_like([expression], [expression])
  expect any_looks_like([expression], [:int(1)]) and any_looks_like([:int(1)], [expression])
}

test "case is ignored in every character, whichever way a service does that" {
  for code in 0..=0x1ffff {
    text = "{Char.of(u32(code)) else continue}"
    for recased in [unicode.upper(text), unicode.lower(text), unicode.fold_full(text)] {
      if recased != text { expect without_case(recased) == without_case(text) }
    }
  }
}

const tricky_values: List<Value> = [
  :text("σ"),
  :text("ς"),
  :text("Σ"),
  :text("1"),
  :text("1.0"),
  :text(""),
  :text("true"),
  :text(`${{ a }}`),
  :int(0),
  :int(1),
  :int(2),
  :bool(false),
  :bool(true),
]

type Pick = Int where 0 <= it < tricky_values.size

test "the search and the final check agree on what an entry can't name" (
  named: Pick,
  picks: [Pick; 3],
) {
  axis = Set.of(picks).map(i => copy tricky_values[i])
  one = Matrix {
    axes: Map.of_pairs([("a", axis)]),
    exclude: [Map.of_pairs([("a", tricky_values[named])])],
  }

  expect any_looks_like([tricky_values[named]], axis) == lookalikes.could_be_misread(one)
  expect exist_among(axis) == any_looks_like(axis, axis)
}
