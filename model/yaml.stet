// Writes matrices as YAML that means the same in versions 1.1 and 1.2 of the format.

part proofs/yaml

import ./matrix { Matrix, Settings, Value }
import ./reading

// YAML needs a "?" before a key that's written with more characters than this.
const max_implicit_key_size = 1024

const plain_characters =
  ascii_set_where(c => c is 'a'..='z' | 'A'..='Z' | '0'..='9' | '-' | '_' | '.' | '/' | '+')

// Without quotes, these would be read as Bools or as null.
const reserved_words: List<Text> = ["y", "n", "yes", "no", "on", "off", "true", "false", "null"]

// Whether a matrix has something in it, no part that's empty and no axis with a section's name.
pub spec fn is_writable(matrix: Matrix) -> Bool {
  matrix.axes.size + matrix.exclude.size + matrix.include.size > 0
    and (every name, values in matrix.axes { is_writable_axis(name, values) })
    and (every entry in matrix.exclude { not entry.is_empty() })
    and every entry in matrix.include { not entry.is_empty() }
}

spec fn is_writable_axis(name: [u8], values: [Value]) -> Bool {
  name != "exclude" and name != "include" and values.size > 0
}

// Why a matrix has no text that a service would read as that matrix.
pub type Unwritable =
  // It has no axes, exclusions or additions.
  | empty_matrix
  // The axis with this name has no values.
  | empty_axis(Text)
  // An axis is named "exclude" or "include".
  | section_as_axis(Text)
  // An exclusion or an addition has no settings.
  | empty_entry

pub Unwritable is Shown {
  fn text(self) -> Text {
    match self {
      :empty_matrix => "the matrix has nothing in it"
      :empty_axis(name) => "the axis {name} has no values"
      :section_as_axis(name) => "an axis can't be named {name}"
      :empty_entry => "an exclusion or an addition has no settings"
    }
  }
}

pub fn why_unwritable(matrix: Matrix) -> Unwritable? {
  claim (result is none) == is_writable(matrix)

  if matrix == Matrix {} { return :empty_matrix }
  for name, values in matrix.axes {
    if name == "exclude" or name == "include" { return :section_as_axis(name) }
    if values.is_empty() { return :empty_axis(name) }
  }

  if matrix.exclude.any(entry => entry.is_empty()) { return :empty_entry }
  if matrix.include.any(entry => entry.is_empty()) { return :empty_entry }
  none
}

// Returns one YAML document for each matrix.
pub fn documents(matrices: [Matrix]) -> Text {
  claim result == documents_bytes(matrices)
  claim if every matrix in matrices { is_writable(matrix) } { reading.says(result, matrices) } by {
    if matrices.size > 0 { documents_read_back(matrices) }
  }

  matrices.map(each => document(each)).join("---\n")
}

pub fn document(matrix: Matrix) -> Text {
  claim result == document_bytes(matrix)
  claim if is_writable(matrix) { reading.says(result, [matrix]) } by {
    documents_read_back([matrix])
  }

  var out = "matrix:\n"
  for name, values in matrix.axes { add_axis(edit out, name, values) }
  add_section(edit out, "exclude", matrix.exclude)
  add_section(edit out, "include", matrix.include)
  out
}

fn add_axis(edit out: Text, name: Str, values: [Value]) {
  claim out == old out + axis_bytes(name, values)

  out.add("  {key(name, indent: "  ")}: [{values.map(value => scalar(value)).join(", ")}]\n")
}

fn add_section(edit out: Text, title: Str, entries: [Settings]) {
  claim out == old out + section_bytes(title, entries)

  if entries.is_empty() { return }

  out.add("  {title}:\n")
  for entry in entries { add_entry(edit out, entry) }
}

fn add_entry(edit out: Text, entry: Settings) {
  claim out == old out + entry_bytes(entry)

  pairs = entry.map((name, value) => pair(name, value))
  out.add("    - \{{pairs.join(", ")}}\n")
}

fn pair(name: Str, value: Value) -> Text {
  claim result == pair_bytes(name, value)

  "{key(name, indent: "      ")}: {scalar(value)}"
}

// Returns what goes before the colon. After a very long name, the colon starts a line of its own.
fn key(name: Str, indent: Str = "") -> Text {
  claim result == key_bytes(name, indent)

  written = string(name)
  if written.size > max_implicit_key_size { "? {written}\n{indent}" } else { written }
}

fn scalar(value: Value) -> Text {
  claim result == scalar_bytes(value)

  match value {
    :bool(flag) => "{flag}"
    :int(number) => "{number}"
    :text(text) => string(text)
  }
}

fn string(text: Str) -> Text {
  claim result == string_bytes(text)

  if is_plain(text) { return text }

  var out = "\""
  for c in text.chars {
    invariant out + escaped(_rest) == "\"" + escaped(text)

    add_character(edit out, c)
  }

  out + "\""
}

fn add_character(edit out: Text, c: Char) {
  claim out == old out + character_bytes(Int(c))

  if c is '"' | '\\' {
    out.add("\\{c}")
  } else if needs_escape(c) {
    out.add("\\u{Int(c).hex(4)}")
  } else {
    out.push_char(c)
  }
}

// No number or date starts with a letter, so a text such as 3.10 always gets quotes.
fn is_plain(text: Str) -> Bool {
  claim result == reading.is_only_text(text)

  text.get(0) is some(first)
    and first.is_letter()
    and text.bytes.all(byte => plain_characters.has(byte))
    and not reserved_words.any(word => text.equals_no_case_ascii(word))
}

// Whether YAML forbids a character, or might read it as a line break or a byte order mark.
fn needs_escape(c: Char) -> Bool {
  Int(c) is 0..=0x1f | 0x7f..=0x9f | 0x2028 | 0x2029 | 0xfeff | 0xfffe | 0xffff
}

// The search weighs its choices by the sizes below, which are in bytes.

// A document's first line, and the line that separates it from the next.
pub const document_size = "matrix:\n---\n".size

// The line "exclude:" or "include:".
pub const section_size = "  include:\n".size

// A line's size is that of its frame plus those of its items. Each item counts a separator after
// it, so a frame takes off the last one.
pub const entry_frame_size = "    - \{}\n".size - ", ".size

pub fn axis_frame_size(name: Str) -> Int { "  {key(name, indent: "  ")}: []\n".size - ", ".size }

pub fn axis_item_size(value: Value) -> Int { scalar(value).size + ", ".size }

pub fn entry_item_size(name: Str, value: Value) -> Int { pair(name, value).size + ", ".size }
