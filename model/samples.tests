// Short ways to write jobs and matrices in tests.
import random
import ./matrix { Matrix, Settings, Value }

// Reads settings such as "os=linux node=20 lint=true".
pub fn job(line: Str) -> Settings {
  var settings = Settings()
  for word in line.words() {
    (name, rest) = word.cut('=')
    settings[name] = value(rest else panic("a setting needs an ="))
  }

  settings
}

pub fn jobs(lines: [Str]) -> List<Settings> { lines.map(line => job(line)) }

// Reads axes such as "os=linux,mac node=20,22".
pub fn axes(line: Str) -> Map<Text, List<Value>> {
  var by_name = Map<Text, List<Value>>()
  for word in line.words() {
    (name, rest) = word.cut('=')
    by_name[name] = (rest else panic("an axis needs an =")).split(',').map(each => value(each))
  }

  by_name
}

// Returns the jobs of a full grid for each line of axes.
pub fn grids(lines: [Str]) -> List<Settings> {
  lines.flat_map(line => Matrix { axes: axes(line) }.expand())
}

// Returns 45 builds of a Python package. The only lookalikes are arm64 and ARM64.
pub fn wheels() -> List<Settings> {
  pythons = "python=cp39,cp310,cp311,cp312,cp313"
  grids([
    "{pythons} os=ubuntu arch=x86_64,i686,aarch64,s390x",
    "{pythons} os=macos arch=x86_64,arm64",
    "{pythons} os=windows arch=AMD64,x86,ARM64",
  ])
}

// These 3,000 jobs need 12 matrices, with little room to spare.
pub fn large_grid() -> List<Settings> {
  grids(["{numbers("a", 20)} {numbers("b", 30)} {numbers("c", 5)}"])
}

// Returns an axis such as "a=0,1,2".
pub fn numbers(name: Str, count: Int, from: Int = 0) -> Text {
  "{name}={List.filled_by(count, i => "{from + i}").join(",")}"
}

// Reorders both the jobs and the settings in each.
pub fn shuffled(given: [Settings], seed: u64) -> List<Settings> {
  var rng = random.new(seed), reordered = List<Settings>()
  for each in given {
    var pairs = each.into_list()
    rng.shuffle(edit pairs)
    reordered.push(Map.of_pairs(pairs))
  }

  rng.shuffle(edit reordered)
  reordered
}

// Returns each way to set some chains of flags, where a flag can only be on if the one before it
// is. Every job also has the same long script, which makes it costly to list a job or to split
// them.
pub fn chains(lengths: [Int]) -> List<Settings> {
  var lines: List<Text> = ["script={"x".repeat(500)}"]
  for chain, length in lengths {
    choices = List.filled_by(length + 1, on => {
      List.filled_by(length, i => "flag{chain}{i}={i < on}").join(" ")
    })

    lines = lines.flat_map(line => choices.map(choice => "{line} {choice}"))
  }

  lines.map(line => job(line))
}

fn value(word: Str) -> Value {
  if word.to_int() is some(number) { return :int(number) }
  if word == "true" or word == "false" { :bool(word == "true") } else { :text(word) }
}

// Replaces each of the entries' values.
pub fn all_as_seen(entries: [Settings], see: fn(Value) -> Value) -> List<Settings> {
  entries.map(entry => Map.of(entry.entry_list(), each => (each.key, see(each.value))))
}
