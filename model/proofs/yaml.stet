// Proves that what the writer writes reads back. Each piece of the format has a spec function that
// gives its bytes, and a lemma that reads those from the front of any longer text.

part of yaml

// ## Documents

spec fn documents_bytes(matrices: [Matrix]) -> [u8] {
  matrices.map(each => document_bytes(each)).join("---\n")
}

spec fn document_bytes(matrix: Matrix) -> [u8] {
  "matrix:\n"
    + axes_bytes(matrix.axes.entry_list())
    + section_bytes("exclude", matrix.exclude)
    + section_bytes("include", matrix.include)
}

proof fn documents_read_back(matrices: [Matrix]) {
  require matrices.size > 0, every matrix in matrices { is_writable(matrix) }
  decreases matrices.size
  claim reading.read_documents(documents_bytes(matrices))
    == matrices.map(each => reading.as_document(each))

  if matrices.size == 1 {
    document_reads_back(matrices[0], [])
  } else {
    join_from_front(matrices.map(each => document_bytes(each)), "---\n")
    documents_read_back(matrices[1..])
    document_reads_back(matrices[0], "---\n" + documents_bytes(matrices[1..]))
  }
}

proof fn document_reads_back(matrix: Matrix, rest: [u8]) {
  require is_writable(matrix), rest.size == 0 or rest[0] == '-'
  claim reading.read_document(document_bytes(matrix) + rest) == (reading.as_document(matrix), rest)

  from_include = section_bytes("include", matrix.include) + rest
  from_exclude = section_bytes("exclude", matrix.exclude) + from_include
  section_ends_axes("include", matrix.include, rest)
  section_ends_axes("exclude", matrix.exclude, from_include)
  axes_read_back(matrix.axes.entry_list(), from_exclude)
  section_reads_back("exclude", matrix.exclude, from_include)
  section_reads_back("include", matrix.include, rest)
}

proof fn join_from_front(parts: [[u8]], separator: [u8]) {
  require parts.size > 1
  decreases parts.size
  claim parts.join(separator) == parts[0] + separator + parts[1..].join(separator)

  if parts.size > 2 { join_from_front(parts[..parts.size - 1], separator) }
}

// ## Axes

spec fn axes_bytes(axes: [MapEntry<Text, List<Value>>]) -> [u8] {
  axes.flat_map(axis => axis_bytes(axis.key, axis.value))
}

spec fn axis_bytes(name: [u8], values: [Value]) -> [u8] {
  "  " + key_bytes(name, "  ") + ": [" + values_bytes(values) + "]\n"
}

spec fn values_bytes(values: [Value]) -> [u8] {
  values.map(value => scalar_bytes(value)).join(", ")
}

proof fn axes_read_back(axes: [MapEntry<Text, List<Value>>], rest: [u8]) {
  require every axis in axes { is_writable_axis(axis.key, axis.value) }
  require reading.read_axis(rest) is none
  decreases axes.size
  claim reading.read_axes(axes_bytes(axes) + rest)
    == (axes.map(axis => reading.as_axis(axis.key, axis.value)), rest)

  if axes.size > 0 {
    prove axes_bytes(axes) + rest
      == axis_bytes(axes[0].key, axes[0].value) + (axes_bytes(axes[1..]) + rest)
    axes_read_back(axes[1..], rest)
    axis_reads_back(axes[0].key, axes[0].value, axes_bytes(axes[1..]) + rest)
  }
}

proof fn axis_reads_back(name: Str, values: [Value], rest: [u8]) {
  require is_writable_axis(name, values)
  claim reading.read_axis(axis_bytes(name, values) + rest) == (reading.as_axis(name, values), rest)

  key_reads_back(name, "  ", "[" + values_bytes(values) + "]\n" + rest)
  values_read_back(values, rest)
}

proof fn values_read_back(values: [Value], rest: [u8]) {
  require values.size > 0
  decreases values.size
  claim reading.read_values(values_bytes(values) + "]\n" + rest)
    == (values.map(value => reading.as_scalar(value)), rest)

  if values.size == 1 {
    scalar_reads_back(values[0], "]\n" + rest)
  } else {
    join_from_front(values.map(value => scalar_bytes(value)), ", ")
    prove values_bytes(values) + "]\n" + rest
      == scalar_bytes(values[0]) + (", " + values_bytes(values[1..]) + "]\n" + rest)
    values_read_back(values[1..], rest)
    scalar_reads_back(values[0], ", " + values_bytes(values[1..]) + "]\n" + rest)
  }
}

// ## Exclusions and additions

spec fn section_bytes(title: [u8], entries: [Settings]) -> [u8] {
  if entries.size == 0 { [] } else { "  " + title + ":\n" + entries_bytes(entries) }
}

spec fn entries_bytes(entries: [Settings]) -> [u8] { entries.flat_map(entry => entry_bytes(entry)) }

spec fn entry_bytes(entry: Settings) -> [u8] {
  "    - \{" + pairs_bytes(entry.entry_list()) + "}\n"
}

spec fn pairs_bytes(pairs: [MapEntry<Text, Value>]) -> [u8] {
  pairs.map(each => pair_bytes(each.key, each.value)).join(", ")
}

spec fn pair_bytes(name: [u8], value: Value) -> [u8] {
  key_bytes(name, "      ") + ": " + scalar_bytes(value)
}

spec fn key_bytes(name: [u8], indent: [u8]) -> [u8] {
  written = string_bytes(name)
  if written.size > max_implicit_key_size { "? " + written + "\n" + indent } else { written }
}

proof fn section_ends_axes(title: [u8], entries: [Settings], rest: [u8]) {
  require title == "exclude" or title == "include", reading.read_axis(rest) is none
  claim reading.read_axis(section_bytes(title, entries) + rest) is none

  word_reads_back(title, ":\n" + entries_bytes(entries) + rest)
}

proof fn section_reads_back(title: [u8], entries: [Settings], rest: [u8]) {
  spec heading = "  " + title + ":\n"

  require every entry in entries { not entry.is_empty() }
  require not rest.starts_with("    "), not rest.starts_with(heading)

  claim reading.read_section(heading, section_bytes(title, entries) + rest)
    == (entries.map(entry => reading.as_pairs(entry)), rest)

  if entries.size > 0 { entries_read_back(entries, rest) }
}

proof fn entries_read_back(entries: [Settings], rest: [u8]) {
  require entries.size > 0, every entry in entries { not entry.is_empty() }
  require not rest.starts_with("    ")
  decreases entries.size
  claim reading.read_entries(entries_bytes(entries) + rest)
    == (entries.map(entry => reading.as_pairs(entry)), rest)

  pairs_read_back(entries[0].entry_list(), entries_bytes(entries[1..]) + rest)
  if entries.size > 1 { entries_read_back(entries[1..], rest) }
}

proof fn pairs_read_back(pairs: [MapEntry<Text, Value>], rest: [u8]) {
  require pairs.size > 0
  decreases pairs.size
  claim reading.read_pairs(pairs_bytes(pairs) + "}\n" + rest)
    == (
      pairs.map(each => reading.Pair { name: each.key, value: reading.as_scalar(each.value) }),
      rest,
    )

  if pairs.size == 1 {
    pair_reads_back(pairs[0].key, pairs[0].value, "}\n" + rest)
  } else {
    join_from_front(pairs.map(each => pair_bytes(each.key, each.value)), ", ")
    prove pairs_bytes(pairs) + "}\n" + rest
      == pair_bytes(pairs[0].key, pairs[0].value) + (", " + pairs_bytes(pairs[1..]) + "}\n" + rest)
    pairs_read_back(pairs[1..], rest)
    pair_reads_back(pairs[0].key, pairs[0].value, ", " + pairs_bytes(pairs[1..]) + "}\n" + rest)
  }
}

proof fn pair_reads_back(name: Str, value: Value, rest: [u8]) {
  require rest.size > 0, reading.ends_word(rest[0])
  claim reading.read_pair(pair_bytes(name, value) + rest)
    == (reading.Pair { name, value: reading.as_scalar(value) }, rest)

  key_reads_back(name, "      ", scalar_bytes(value) + rest)
  scalar_reads_back(value, rest)
}

proof fn key_reads_back(name: Str, indent: [u8], rest: [u8]) {
  claim reading.read_key(key_bytes(name, indent) + ": " + rest, indent) == (name.bytes, rest)

  string_reads_back(name, ": " + rest)
  string_reads_back(name, "\n" + indent + ": " + rest)
}

// ## Scalars

spec fn scalar_bytes(value: Value) -> [u8] {
  opaque

  match value {
    :bool(flag) => if flag { "true" } else { "false" }
    :int(number) => signed_decimal(number)
    :text(text) => string_bytes(text)
  }
}

spec fn string_bytes(text: [u8]) -> [u8] {
  opaque

  if reading.is_only_text(text) { text } else { "\"" + escaped(text) + "\"" }
}

spec fn escaped(text: [u8]) -> [u8] {
  decreases text.size

  if text.size == 0 or not utf8_whole(text, 0) { return [] }
  character_bytes(utf8_point(text, 0)) + escaped(text[utf8_width(text[0])..])
}

spec fn character_bytes(code: Int) -> [u8] {
  require 0 <= code < 0x11_0000

  if code == '"' or code == '\\' { return ['\\', u8(code)] }
  if reading.is_printable(code) { return utf8_of(code) }
  ['\\', 'u', hex_byte(code / 4096), hex_byte(code / 256), hex_byte(code / 16), hex_byte(code)]
}

spec fn hex_byte(number: Int) -> u8 {
  require number >= 0

  u8(number % 16 + if number % 16 < 10 { 48 } else { 87 })
}

proof fn character_reads_back(code: Int, rest: [u8]) {
  require 0 <= code < 0x11_0000, code < 0xd800 or code > 0xdfff
  claim reading.read_character(character_bytes(code) + rest) == (utf8_of(code), rest)
  claim character_bytes(code).size > 0 and character_bytes(code)[0] != '"'
}

proof fn first_character(text: [u8]) {
  require text.size > 0, utf8_whole(text, 0)

  spec code = utf8_point(text, 0)
  claim 0 <= code < 0x11_0000, code < 0xd800 or code > 0xdfff
  claim utf8_of(code) == text[..utf8_width(text[0])]
}

proof fn quoted_reads_back(text: [u8], rest: [u8]) {
  require is_utf8(text)
  decreases text.size
  claim reading.read_quoted(escaped(text) + "\"" + rest) == (text, rest)

  if text.size > 0 {
    first_character(text)
    others = text[utf8_width(text[0])..]
    quoted_reads_back(others, rest)
    character_reads_back(utf8_point(text, 0), escaped(others) + "\"" + rest)
  }
}

proof fn word_reads_back(word: [u8], rest: [u8]) {
  require word.size > 0, word[0] != '"', every byte in word { not reading.ends_word(byte) }
  require rest.size > 0, reading.ends_word(rest[0])
  claim if reading.word_meaning(word) is some(meaning) {
    reading.read_scalar(word + rest) == (meaning, rest)
  }
}

proof fn string_reads_back(text: Str, rest: [u8]) {
  require rest.size > 0, reading.ends_word(rest[0])
  claim reading.read_scalar(string_bytes(text) + rest) == (reading.Scalar.text(text), rest)

  // A text is written either as a bare word or in quotes.
  if reading.is_only_text(text) {
    word_reads_back(text, rest)
  } else {
    quoted_reads_back(text, rest)
  }
}

proof fn scalar_reads_back(value: Value, rest: [u8]) {
  require rest.size > 0, reading.ends_word(rest[0])
  claim reading.read_scalar(scalar_bytes(value) + rest) == (reading.as_scalar(value), rest)

  if value is :text(text) { string_reads_back(text, rest) }
}

// ## Quotes
// These are worded without the reader's rule on numbers, so that they don't share a mistake there.

// A version such as 20 or 3.10 is never left for a reader to make a number of.
pub proof fn short_versions_have_quotes(text: Str) {
  require every byte in text.bytes { byte is '0'..='9' | '.' }
  require text.bytes.count(byte => byte == '.') <= 1
  claim string(text).starts_with("\"")

  spec word = text.bytes
  if word.size > 0 and word[0] != '.' { prove reading.is_mantissa(word) }
}

// No number or date has a second dot, so a version such as 1.75.0 or 8.0.x never needs quotes.
pub proof fn long_versions_are_bare(text: Str, first_dot: Int, second_dot: Int) {
  require 0 < first_dot < second_dot < text.size, text[first_dot] == '.', text[second_dot] == '.'
  require text[0] is '0'..='9',
    every byte in text.bytes { byte is '0'..='9' | 'a'..='z' | '.' | '-' }
  claim string(text) == text

  spec word = text.bytes
  prove not reading.is_decimal(word)
  prove not reading.is_in_other_base(word)
  prove not reading.is_date(word)
  prove reading.is_only_text(word)
}
