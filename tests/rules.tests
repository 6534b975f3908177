// Tries the rules in NOTES.md on generated lists of jobs.
import fnv
import jobmatrix { Matrix, Settings, Value }
import random
import unicode
import ./answers { checked_plan, expect_axes, text_of }
import ../model/canonical
import ../model/faults
import ../model/samples { chains }
import ../model/verify
import ../search/search

type Limit = Int where 1 <= it <= 40

// With so few names and values, jobs often overlap, repeat and lack each other's settings.
type Name = a | b | c | d
type Small = Int where 0 <= it <= 2

test "the rules hold for scattered jobs" (
  drawn: List<List<(Name, Small)>>,
  limit: Limit,
  seed: u64,
) {
  jobs = drawn.map(pairs => Map.of(pairs, ((name, n)) => ("{name.name}", Value.int(n))))
  expect_rules(jobs.filter(job => not job.is_empty()), limit, seed)
}

test "the rules hold for any names and values" (jobs: List<Settings>, limit: Limit, seed: u64) {
  for job in jobs.filter(job => is_faulty(job)) { expect jobmatrix.plan([job], limit) fails _ }
  expect_rules(jobs.filter(job => not is_faulty(job)), limit, seed)
}

fn is_faulty(job: Settings) -> Bool {
  job.is_empty()
    or Set.of(job.keys().map(name => unicode.upper(unicode.lower(name)))).size < job.size
    or job.any((name, _) => name.contains(`${{`))
    or job.any((_, value) => value is :int(number) and i128(number).abs() > 9_007_199_254_740_992)
}

test "the rules hold for the jobs of hand-written matrices" (limit: Limit, seed: u64) {
  var rng = random.new(seed), jobs = List<Settings>()
  for _ in 0..=rng.below(2) { jobs.append(random_matrix(edit rng).expand()) }
  expect_rules(jobs, each(Int(limit), 256), seed)
}

// These are 250 of 8,192 combinations, which is just over 32 for each. A few exclusions describe
// them, so one matrix would be the shortest.
test "the rules hold for jobs that are slightly too sparse for one matrix" {
  expect_rules(chains([4, 4, 4, 1]), 256, 0)
}

test "the rules hold for flags that are drawn at random" (limit: Limit, seed: u64) {
  var rng = random.new(seed)
  flags = List.filled_by(1 + rng.below(10), i => "flag{i}")
  jobs =
    List.filled_by(rng.below(30), _ => Map.of(flags, flag => (flag, Value.bool(rng.below(2) == 1))))
  expect_rules(jobs, each(Int(limit), 256), seed)
}

test "the rules hold for flags that are each set in one job" {
  numbers = List.filled_by(30, i => i)
  jobs = numbers.map(on => Map.of(numbers, i => ("flag{i}", Value.bool(i == on))))
  expect_rules(jobs, each(7, 256), 0)
}

// A new text can rename a caller's jobs, so the hash should change only on purpose. Even then, the
// texts shouldn't get longer on the whole.
test "without choices, 300 drawn lists have the texts whose hash is pinned here" {
  var rng = random.new(1), texts = ""
  for _ in 0..300 {
    var jobs = List<Settings>()
    for _ in 0..=rng.below(2) { jobs.append(random_matrix(edit rng).expand()) }
    if rng.below(3) == 0 { jobs.push(samples.job("a=true b=1 c=1")) }
    texts.add(jobmatrix.write(jobs, [5, 20, 256][rng.below(3)]))
  }

  expect texts.size <= 77_342
  expect fnv.hash_32(texts) == 2996284813
}

test "100 drawn lists of texts stay within a total length, with or without the fewest matrices" {
  words: List<Text> = ["x86_64", "pypy3.10", "e3", "No", "-1x", ".5", "+1", "_1", "é1", "a 1", ""]
  var rng = random.new(2), texts = ""
  for _ in 0..100 {
    offset = rng.below(words.size)
    jobs = samples.all_as_seen(random_matrix(edit rng).expand(), value => {
      if value is :int(n) and n > 0 { :text(words[(offset + n) % words.size]) } else { value }
    })

    texts.add(jobmatrix.write(jobs, [5, 20, 256][rng.below(3)]))
    texts.add(jobmatrix.write(jobs, 20, :fewest))
  }

  expect texts.size <= 38_501
}

fn random_matrix(edit rng: random.Rng) -> Matrix {
  var matrix = Matrix {}
  for name in ["a", "b", "c", "d"].first_items(2 + rng.below(3)) {
    first = rng.below(2)
    matrix.axes[name] = List.filled_by(1 + rng.below(4), i => Value.int(first + i))
  }

  for _ in 0..rng.below(4) {
    matrix.exclude.push(random_settings(edit rng, ["a", "b", "c"], 2))
  }

  for _ in 0..rng.below(5) {
    matrix.include.push(random_settings(edit rng, ["a", "b", "c", "d", "x", "y"], 1 + rng.below(5)))
  }

  matrix
}

fn random_settings(edit rng: random.Rng, names: [Str], draws: Int) -> Settings {
  var settings = Settings()
  for _ in 0..draws { settings[names[rng.below(names.size)]] = :int(rng.below(4)) }
  settings
}

// Tries the jobs without naming the axes, and then with a few of their names.
fn expect_rules(jobs: [Settings], limit: Int, seed: u64) {
  expect_rules_on(jobs, limit, [], seed)

  var rng = random.new(seed), names = Set.of(jobs.flat_map(job => job.keys())).into_list()
  rng.shuffle(edit names)
  names.truncate(1 + rng.below(4))
  if faults.first_axis_problem(jobs, names) is none { expect_rules_on(jobs, limit, names, seed) }
}

// Tries them with as many matrices as the search likes, and then with a limit on those.
fn expect_rules_on(jobs: [Settings], limit: Int, axes: [Text], seed: u64) {
  unlimited = checked_plan(jobs, limit, :unlimited, axes, seed)
  fewest = canonical.distinct_jobs(jobs).size.ceil_div(limit)
  var rng = random.new(seed)
  most = fewest + rng.below(unlimited.size - fewest + 1)
  limited = checked_plan(jobs, limit, :at_most(most), axes, seed)
  expect limited.size <= most
  if most == unlimited.size { expect text_of(limited) == text_of(unlimited) }
  expect jobmatrix.plan(jobs, limit, :at_most(fewest - 1), axes) fails :too_few_matrices(count)
    and count == fewest

  // `plan` would replace a wrong answer with a plain list, so this is where a bug in the search
  // shows.
  proposal = search.propose(canonical.distinct_jobs(jobs), limit, axes)
  reduced = proposal.reduced_to(fewest)
  expect reduced.size == fewest
  for matrices in [proposal.matrices(), reduced] {
    expect verify.is_exact(matrices, jobs, limit)
    for matrix in matrices { expect_axes(matrix, axes) }
  }
}
