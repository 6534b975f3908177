// Writes matrices as YAML that means the same in versions 1.1 and 1.2 of the format.

part proofs/yaml

import ./matrix { Matrix, Settings, Value }
import ./reading

// YAML needs a "?" before a key that's written with more characters than this.
const max_implicit_key_size = 1024

const plain_characters =
  ascii_set_where(c => c is 'a'..='z' | 'A'..='Z' | '0'..='9' | '-' | '_' | '.' | '/' | '+')

const digits = ascii_set_where(c => c is '0'..='9')

// Without quotes, these would be read as Bools or as null.
const reserved_words: List<Text> = ["y", "n", "yes", "no", "on", "off", "true", "false", "null"]

// Whether a matrix has something in it, no part that's empty and no axis with a section's name.
pub spec fn is_writable(matrix: Matrix) -> Bool {
  matrix.axes.size + matrix.exclude.size + matrix.include.size > 0
    and (every name, values in matrix.axes { is_writable_axis(name, values) })
    and (every entry in matrix.exclude { not entry.is_empty() })
    and every entry in matrix.include { not entry.is_empty() }
}

spec fn is_writable_axis(name: [u8], values: [Value]) -> Bool {
  name != "exclude" and name != "include" and values.size > 0
}

// Why a matrix has no text that a service would read as that matrix.
pub type Unwritable =
  // It has no axes, exclusions or additions.
  | empty_matrix
  // The axis with this name has no values.
  | empty_axis(Text)
  // An axis is named "exclude" or "include".
  | section_as_axis(Text)
  // An exclusion or an addition has no settings.
  | empty_entry

pub Unwritable is Shown {
  fn text(self) -> Text {
    match self {
      :empty_matrix => "the matrix has nothing in it"
      :empty_axis(name) => "the axis {name} has no values"
      :section_as_axis(name) => "an axis can't be named {name}"
      :empty_entry => "an exclusion or an addition has no settings"
    }
  }
}

pub fn why_unwritable(matrix: Matrix) -> Unwritable? {
  claim (result is none) == is_writable(matrix)

  if matrix == Matrix {} { return :empty_matrix }
  for name, values in matrix.axes {
    if name == "exclude" or name == "include" { return :section_as_axis(name) }
    if values.is_empty() { return :empty_axis(name) }
  }

  if matrix.exclude.any(entry => entry.is_empty()) { return :empty_entry }
  if matrix.include.any(entry => entry.is_empty()) { return :empty_entry }
  none
}

// Returns one YAML document for each matrix.
pub fn documents(matrices: [Matrix]) -> Text {
  claim result == documents_bytes(matrices)
  claim if every matrix in matrices { is_writable(matrix) } { reading.says(result, matrices) } by {
    if matrices.size > 0 { documents_read_back(matrices) }
  }

  matrices.map(each => document(each)).join("---\n")
}

pub fn document(matrix: Matrix) -> Text {
  claim result == document_bytes(matrix)
  claim if is_writable(matrix) { reading.says(result, [matrix]) } by {
    documents_read_back([matrix])
  }

  var out = "matrix:\n"
  for name, values in matrix.axes { add_axis(edit out, name, values) }
  prove out == "matrix:\n" + axes_bytes(matrix.axes.entry_list())
  add_section(edit out, "exclude", matrix.exclude)
  add_section(edit out, "include", matrix.include)
  out
}

fn add_axis(edit out: Text, name: Str, values: [Value]) {
  claim out == old out + axis_bytes(name, values)

  out.add("  {key(name, indent: "  ")}: [{values.map(value => scalar(value)).join(", ")}]\n")
}

fn add_section(edit out: Text, title: Str, entries: [Settings]) {
  claim out == old out + section_bytes(title, entries)

  if entries.is_empty() { return }

  out.add("  {title}:\n")
  for entry in entries { add_entry(edit out, entry) }
}

fn add_entry(edit out: Text, entry: Settings) {
  claim out == old out + entry_bytes(entry)

  pairs = entry.map((name, value) => pair(name, value))
  out.add("    - \{{pairs.join(", ")}}\n")
}

fn pair(name: Str, value: Value) -> Text {
  claim result == pair_bytes(name, value)

  "{key(name, indent: "      ")}: {scalar(value)}"
}

// Returns what goes before the colon. After a very long name, the colon starts a line of its own.
fn key(name: Str, indent: Str = "") -> Text {
  claim result == key_bytes(name, indent)

  written = string(name)
  if written.size > max_implicit_key_size { "? {written}\n{indent}" } else { written }
}

fn scalar(value: Value) -> Text {
  claim result == scalar_bytes(value)

  match value {
    :bool(flag) => "{flag}"
    :int(number) => "{number}"
    :text(text) => string(text)
  }
}

fn string(text: Str) -> Text {
  claim result == string_bytes(text)

  if is_plain(text) { return text }

  var out = "\""
  for c in text.chars {
    invariant out + escaped(_rest) == "\"" + escaped(text)

    add_character(edit out, c)
  }

  out + "\""
}

fn add_character(edit out: Text, c: Char) {
  claim out == old out + character_bytes(Int(c))

  if c is '"' | '\\' {
    out.add("\\{c}")
  } else if needs_escape(c) {
    out.add("\\u{Int(c).hex(4)}")
  } else {
    out.push_char(c)
  }
}

// Whether a text can go without quotes. 20.x can, but 3.10 would be read as the number 3.1.
fn is_plain(text: Str) -> Bool {
  claim result == reading.is_only_text(text)

  first = text.get(0) else return false
  if not text.bytes.all(byte => plain_characters.has(byte)) { return false }
  if first.is_letter() {
    return not reserved_words.any(word => text.equals_no_case_ascii(word))
  }

  first.is_digit() and not looks_like_number(text) and not looks_like_date(text)
}

fn looks_like_number(word: [u8]) -> Bool {
  claim result == reading.is_number(word)

  bare = word.filter(byte => byte != '_')
  if bare.size < 2 or bare[0] != '0' { return looks_like_decimal(bare) }

  base = match bare[1] {
    'b' | 'B' => 2
    'o' | 'O' => 8
    'x' | 'X' => 16
    else => return looks_like_decimal(bare)
  }

  bare[2..].all(byte => byte.to_digit(base) is not none) and (bare.size > 2 or word.ends_with("_"))
}

// Whether a word is digits, and then perhaps a fraction, and then perhaps an exponent.
fn looks_like_decimal(word: [u8]) -> Bool {
  claim result == reading.is_decimal(word)

  var at = word.skip(0, digits)
  if at == 0 { return false }
  if word.get(at) == '.' { at = word.skip(at + 1, digits) }
  if at == word.size { return true }
  if word[at] is not 'e' | 'E' { return false }

  at += if word.get(at + 1) is some('+' | '-') { 2 } else { 1 }
  at < word.size and word.skip(at, digits) == word.size
}

// A day that doesn't exist counts too, since a reader would fail on it.
fn looks_like_date(word: [u8]) -> Bool {
  claim result == reading.is_date(word)

  if word.skip(0, digits) != 4 or word.get(4) != '-' { return false }

  month_end = word.skip(5, digits)
  if month_end is not 6 | 7 or word.get(month_end) != '-' { return false }

  day = word[month_end + 1..]
  1 <= day.size <= 2 and day.all(byte => byte.is_digit())
}

// Whether YAML forbids a character, or might read it as a line break or a byte order mark.
fn needs_escape(c: Char) -> Bool {
  Int(c) is 0..=0x1f | 0x7f..=0x9f | 0x2028 | 0x2029 | 0xfeff | 0xfffe | 0xffff
}

// The search weighs its choices by the sizes below, which are in bytes.

// A document's first line, and the line that separates it from the next.
pub const document_size = "matrix:\n---\n".size

// The line "exclude:" or "include:".
pub const section_size = "  include:\n".size

// A line's size is that of its frame plus those of its items. Each item counts a separator after
// it, so a frame takes off the last one.
pub const entry_frame_size = "    - \{}\n".size - ", ".size

pub fn axis_frame_size(name: Str) -> Int { "  {key(name, indent: "  ")}: []\n".size - ", ".size }

pub fn axis_item_size(value: Value) -> Int { scalar(value).size + ", ".size }

pub fn entry_item_size(name: Str, value: Value) -> Int { pair(name, value).size + ", ".size }
