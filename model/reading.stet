// What a YAML text says, for claims to use. It's written from YAML's rules, and shares nothing with
// the writer in yaml.stet.
//
// It reads only a small part of YAML, on which versions 1.1 and 1.2 agree, and fails on the rest.
// Each reader returns what the text starts with, and the text that's left.

import ./matrix { Matrix, Settings, Value }

pub spec type Scalar = bool(Bool) | int(Int) | text(List<u8>)
pub spec data Pair { name: List<u8>, value: Scalar }
pub spec data Axis { name: List<u8>, values: List<Scalar> }
pub spec data Document { axes: List<Axis>, exclude: List<List<Pair>>, include: List<List<Pair>> }

// Whether a reader gets exactly these matrices from the text, with everything in the same order.
pub spec fn says(text: [u8], matrices: [Matrix]) -> Bool {
  if matrices.size == 0 { return text.size == 0 }
  read_documents(text) == matrices.map(each => as_document(each))
}

pub spec fn as_document(matrix: Matrix) -> Document {
  Document {
    axes: matrix.axes.entry_list().map(axis => as_axis(axis.key, axis.value)),
    exclude: matrix.exclude.map(entry => as_pairs(entry)),
    include: matrix.include.map(entry => as_pairs(entry)),
  }
}

pub spec fn as_axis(name: [u8], values: [Value]) -> Axis {
  Axis { name, values: values.map(value => as_scalar(value)) }
}

pub spec fn as_pairs(entry: Settings) -> List<Pair> {
  entry.entry_list().map(setting => Pair { name: setting.key, value: as_scalar(setting.value) })
}

pub spec fn as_scalar(value: Value) -> Scalar {
  match value {
    :bool(flag) => :bool(flag)
    :int(number) => :int(number)
    :text(text) => :text(text)
  }
}

// ## Documents

pub spec fn read_documents(text: [u8]) -> List<Document>? {
  decreases text.size

  (first, rest) = try read_document(text)
  if rest.size == 0 { return [first] }
  [first] + try read_documents(try after("---\n", rest))
}

pub spec fn read_document(text: [u8]) -> (Document, [u8])? {
  claim if result is some((_, rest)) { rest.size <= text.size }

  (axes, after_axes) = read_axes(try after("matrix:\n", text))
  (exclude, after_exclude) = try read_section("  exclude:\n", after_axes)
  (include, rest) = try read_section("  include:\n", after_exclude)

  // A key with nothing under it would be null.
  if axes.size + exclude.size + include.size == 0 { return none }
  (Document { axes, exclude, include }, rest)
}

pub spec fn after(prefix: [u8], text: [u8]) -> [u8]? {
  if text.starts_with(prefix) { text[prefix.size..] } else { none }
}

// ## Axes

pub spec fn read_axes(text: [u8]) -> (List<Axis>, [u8]) {
  decreases text.size
  claim result.1.size <= text.size

  (first, next) = read_axis(text) else return ([], text)
  (others, rest) = read_axes(next)
  ([first] + others, rest)
}

pub spec fn read_axis(text: [u8]) -> (Axis, [u8])? {
  claim if result is some((_, rest)) { rest.size < text.size }

  (name, next) = try read_key(try after("  ", text), "  ")
  if name == "exclude" or name == "include" { return none }
  (values, rest) = try read_values(try after("[", next))
  (Axis { name, values }, rest)
}

pub spec fn read_values(text: [u8]) -> (List<Scalar>, [u8])? {
  decreases text.size
  claim if result is some((_, rest)) { rest.size <= text.size }

  (first, next) = try read_scalar(text)
  if after("]\n", next) is some(rest) { return ([first], rest) }
  (others, rest) = try read_values(try after(", ", next))
  ([first] + others, rest)
}

// ## Exclusions and additions

pub spec fn read_section(heading: [u8], text: [u8]) -> (List<List<Pair>>, [u8])? {
  claim if result is some((_, rest)) { rest.size <= text.size }

  if after(heading, text) is some(next) { read_entries(next) } else { ([], text) }
}

pub spec fn read_entries(text: [u8]) -> (List<List<Pair>>, [u8])? {
  decreases text.size
  claim if result is some((_, rest)) { rest.size <= text.size }

  (first, next) = try read_pairs(try after("    - \{", text))
  if not next.starts_with("    ") { return ([first], next) }
  (others, rest) = try read_entries(next)
  ([first] + others, rest)
}

pub spec fn read_pairs(text: [u8]) -> (List<Pair>, [u8])? {
  decreases text.size
  claim if result is some((_, rest)) { rest.size <= text.size }

  (first, next) = try read_pair(text)
  if after("}\n", next) is some(rest) { return ([first], rest) }
  (others, rest) = try read_pairs(try after(", ", next))
  ([first] + others, rest)
}

pub spec fn read_pair(text: [u8]) -> (Pair, [u8])? {
  claim if result is some((_, rest)) { rest.size <= text.size }

  (name, next) = try read_key(text, "      ")
  (value, rest) = try read_scalar(next)
  (Pair { name, value }, rest)
}

// Reads a name and its colon. Unless it's marked with a "?", it may take at most 1,024 characters.
pub spec fn read_key(text: [u8], indent: [u8]) -> ([u8], [u8])? {
  claim if result is some((_, rest)) { rest.size <= text.size }

  if after("? ", text) is some(marked) {
    (name, next) = try read_name(marked)
    return (name, try after("\n" + indent + ": ", next))
  }

  (name, next) = try read_name(text)
  if text.size - next.size > 1024 { none } else { (name, try after(": ", next)) }
}

pub spec fn read_name(text: [u8]) -> ([u8], [u8])? {
  (scalar, rest) = try read_scalar(text)
  if scalar is :text(name) { (name, rest) } else { none }
}

// ## Scalars

pub spec fn read_scalar(text: [u8]) -> (Scalar, [u8])? {
  opaque

  claim if result is some((_, rest)) { rest.size <= text.size }

  if text.size > 0 and text[0] == '"' {
    (contents, rest) = try read_quoted(text[1..])
    return (:text(contents), rest)
  }

  end = try text.find_where(byte => ends_word(byte))
  (try word_meaning(text[..end]), text[end..])
}

pub spec fn ends_word(byte: u8) -> Bool { byte is ',' | ':' | ']' | '}' | '\n' }

// Without quotes, a scalar's spelling decides its type.
pub spec fn word_meaning(word: [u8]) -> Scalar? {
  opaque

  if word == "true" { return :bool(true) }
  if word == "false" { return :bool(false) }

  // Only the usual spelling is safe, since a leading zero may mean octal.
  if parsed_int(word) is some(number) and word == signed_decimal(number) { return :int(number) }
  if is_only_text(word) { :text(word) } else { none }
}

// Whether a word can't be taken for a number, a date, a Bool, null or a piece of syntax.
pub spec fn is_only_text(word: [u8]) -> Bool {
  word.size > 0
    and word[0] is 'a'..='z' | 'A'..='Z' | '0'..='9'
    and (every byte in word {
      byte is 'a'..='z' | 'A'..='Z' | '0'..='9' | '+' | '-' | '.' | '/' | '_'
    })
    and not is_keyword(word)
    and not is_number(word)
    and not is_date(word)
}

pub spec fn is_keyword(word: [u8]) -> Bool {
  spells(word, "true")
    or spells(word, "yes")
    or spells(word, "y")
    or spells(word, "on")
    or spells(word, "false")
    or spells(word, "no")
    or spells(word, "n")
    or spells(word, "off")
    or spells(word, "null")
}

// Whether a word is this one, in any mix of cases.
pub spec fn spells(word: [u8], lower: [u8]) -> Bool {
  word.size == lower.size
    and every i in 0..word.size { word[i] == lower[i] or word[i] + 32 == lower[i] }
}

// Whether a word is an integer or a float without a sign, in version 1.1 or 1.2, or would be for a
// reader that ignores case and underscores. Those in base 60 have a colon, which ends a word.
pub spec fn is_number(word: [u8]) -> Bool {
  opaque

  bare = word.filter(byte => byte != '_')

  // In version 1.1, an underscore is all that a base's prefix needs after it.
  is_decimal(bare) or (is_in_other_base(bare) and (bare.size > 2 or word.ends_with("_")))
}

pub spec fn is_decimal(word: [u8]) -> Bool {
  e = word.find_where(byte => byte is 'e' | 'E') else return is_mantissa(word)
  is_mantissa(word[..e]) and is_exponent(word[e + 1..])
}

pub spec fn is_mantissa(word: [u8]) -> Bool {
  point = word.find('.') else return word.size > 0 and has_only_digits(word, 10)
  point > 0 and has_only_digits(word[..point], 10) and has_only_digits(word[point + 1..], 10)
}

pub spec fn is_exponent(word: [u8]) -> Bool {
  digits = if word.size > 0 and word[0] is '+' | '-' { word[1..] } else { word }
  digits.size > 0 and has_only_digits(digits, 10)
}

pub spec fn is_in_other_base(word: [u8]) -> Bool {
  if word.size < 2 or word[0] != '0' { return false }

  (word[1] is 'x' | 'X' and has_only_digits(word[2..], 16))
    or (word[1] is 'o' | 'O' and has_only_digits(word[2..], 8))
    or (word[1] is 'b' | 'B' and has_only_digits(word[2..], 2))
}

// Whether a word is a year, a month and a day. Version 1.1 wants two digits for each of the last
// two, but some readers take one. A time of day would have a colon.
pub spec fn is_date(word: [u8]) -> Bool {
  opaque

  any dash in 6..=7 {
    dash + 2 <= word.size <= dash + 3
      and word[4] == '-'
      and word[dash] == '-'
      and has_only_digits(word[..4], 10)
      and has_only_digits(word[5..dash], 10)
      and has_only_digits(word[dash + 1..], 10)
  }
}

pub spec fn has_only_digits(word: [u8], base: Int) -> Bool {
  every byte in word { digit_of(byte) < base }
}

// Reads from just after an opening quote.
pub spec fn read_quoted(text: [u8]) -> ([u8], [u8])? {
  decreases text.size
  claim if result is some((_, rest)) { rest.size < text.size }

  if text.size > 0 and text[0] == '"' { return ([], text[1..]) }
  (character, next) = try read_character(text)
  (others, rest) = try read_quoted(next)
  (character + others, rest)
}

pub spec fn read_character(text: [u8]) -> ([u8], [u8])? {
  claim if result is some((_, rest)) { rest.size < text.size }

  if text.size == 0 { return none }
  if text[0] != '\\' {
    if not utf8_whole(text, 0) or not is_printable(utf8_point(text, 0)) { return none }
    return (text[..utf8_width(text[0])], text[utf8_width(text[0])..])
  }

  if text.size >= 2 and text[1] is '"' | '\\' { return ([text[1]], text[2..]) }
  if text.size < 6 or text[1] != 'u' { return none }
  code = 4096 * (try hex_digit(text[2]))
    + 256 * (try hex_digit(text[3]))
    + 16 * (try hex_digit(text[4]))
    + (try hex_digit(text[5]))
  if 0xd800 <= code <= 0xdfff { none } else { (utf8_of(code), text[6..]) }
}

pub spec fn hex_digit(byte: u8) -> Int? {
  if digit_of(byte) < 16 { digit_of(byte) } else { none }
}

// YAML's printable characters, without the tab, the line breaks and the byte order mark.
pub spec fn is_printable(code: Int) -> Bool {
  (0x20 <= code <= 0x7e or 0xa0 <= code <= 0xd7ff or 0xe000 <= code <= 0xfffd or 0x10000 <= code)
    and code != 0x2028
    and code != 0x2029
    and code != 0xfeff
}
