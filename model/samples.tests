// Short ways to write jobs and matrices in tests.
import ./matrix { Settings, Value }

// Reads settings such as "os=linux node=20 lint=true".
pub fn job(line: Str) -> Settings {
  var settings = Settings()
  for word in line.words() {
    (name, rest) = word.cut('=')
    settings[name] = value(rest else panic("a setting needs an ="))
  }

  settings
}

pub fn jobs(lines: [Str]) -> List<Settings> { lines.map(line => job(line)) }

// Reads axes such as "os=linux,mac node=20,22".
pub fn axes(line: Str) -> Map<Text, List<Value>> {
  var by_name = Map<Text, List<Value>>()
  for word in line.words() {
    (name, rest) = word.cut('=')
    by_name[name] = (rest else panic("an axis needs an =")).split(',').map(each => value(each))
  }

  by_name
}

// Returns each way to set some chains of flags, where a flag can only be on if the one before it
// is. Every job also has the same long script, which makes it costly to list a job or to split
// them.
pub fn chains(lengths: [Int]) -> List<Settings> {
  var lines: List<Text> = ["script={"x".repeat(500)}"]
  for chain, length in lengths {
    choices = List.filled_by(length + 1, on => {
      List.filled_by(length, i => "flag{chain}{i}={i < on}").join(" ")
    })

    lines = lines.flat_map(line => choices.map(choice => "{line} {choice}"))
  }

  lines.map(line => job(line))
}

fn value(word: Str) -> Value {
  if word.to_int() is some(number) { return :int(number) }
  if word == "true" or word == "false" { :bool(word == "true") } else { :text(word) }
}
