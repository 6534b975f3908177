import unicode
import ../model/samples { axes }

test "ordinary names and values can be axes" {
  expect safe_axes(axes("node=18,lts python=3.1,3.10 lint=true,false,2")).size == 3
}

test "the names of a matrix's sections can't be axes" {
  expect safe_axes(axes("include=1 Exclude=1 os=1")).keys() == ["os"]
}

test "names that differ only in case can't be axes" {
  expect safe_axes(axes("os=1 OS=2 node=1")).keys() == ["node"]
}

test "a name can't be an axis if two of its values look alike" {
  values: List<Value> = each(
    [:text("Debug"), :text("debug")],
    [:text("É"), :text("é")],
    [:int(20), :text("20")],
    [:int(3), :text(" 3.0")],
    [:int(16), :text("0x10")],
    [:int(8), :text("0o10")],
    [:int(0), :text("-0")],
    [:int(1), :bool(true)],
    [:text(""), :bool(false)],
    [:int(1 << 53), :int((1 << 53) + 1)],
  )

  expect safe_axes(Map.of_pairs([("a", values)])).is_empty()
}

test "a name with an expression can be an axis only if that's its one value" {
  expression = Value.text(each(`${{ inputs.os }}`, `ubuntu-${{ vars.version }}`))
  expect safe_axes(Map.of_pairs([("a", [expression].list())])).has("a")
  expect safe_axes(Map.of_pairs([("a", [expression, :int(1)].list())])).is_empty()
}

test "case is ignored in every character, whichever way a service does that" {
  for code in 0..=0x1ffff {
    text = "{Char.of(u32(code)) else continue}"
    for recased in [unicode.upper(text), unicode.lower(text), unicode.fold_full(text)] {
      if recased != text { expect without_case(recased) == without_case(text) }
    }
  }
}
