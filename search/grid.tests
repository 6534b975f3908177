import ../model/canonical
import ../model/samples { job }

const axes: List<List<SettingId>> = [[10, 11], [20, 21, 22], [30, 31]]

fn grid() -> Grid { Grid(axes) else panic("it has only 12 cells") }

// Lists each cell's values, in the order of the cells' numbers.
fn combinations() -> List<Entry> {
  axes[2].flat_map(c => axes[1].flat_map(b => axes[0].map(a => [a, b, c].list())))
}

// The catalog has 32 settings, which all take the same number of bytes.
fn cover(marks: [Mark]) -> List<Pattern> {
  catalog = Catalog(canonical.distinct_jobs(List.filled_by(32, i => job("a={10 + i}"))))
  grid().cover(catalog, marks)
}

fn matches(pattern: Pattern, values: Entry) -> Bool { pattern.settings.all(id => values.has(id)) }

test "each combination has its own cell" {
  expect combinations().map(values => grid().cell(values)) == List.filled_by(12, i => i)
}

test "patterns name only the axes that they need, and may overlap" {
  marks = combinations().map(values => {
    if values.has(21) or (values.has(11) and values.has(30)) { Mark.cover(0) } else { :avoid }
  })

  expect cover(marks).map(pattern => pattern.settings) == [[11, 30], [21]]
}

test "a pattern may spread over free cells" {
  marks = combinations().map(values => {
    if values.has(31) { Mark.avoid } else if values.has(20) { :cover(7) } else { :free }
  })

  expect cover(marks) == [Pattern { label: 7, settings: [30] }]
}

type Drawn = first | second | avoid | free

test "patterns do as the marks ask, and each is needed and as broad as can be" (
  drawn: [Drawn; 12],
) {
  marks = drawn.map(each => match each {
    :first => Mark.cover(1)
    :second => :cover(2)
    :avoid => :avoid
    :free => :free
  })

  patterns = cover(marks)
  for cell, values in combinations() {
    if marks[cell] is :cover(_) { expect patterns.any(pattern => matches(pattern, values)) }
  }

  for pattern in patterns {
    expect is_allowed(pattern, marks)
    expect pattern.settings.all(id => {
      not is_allowed(
        Pattern { ..pattern, settings: pattern.settings.filter(other => other != id) },
        marks,
      )
    })

    expect combinations().any(values => {
      marks[grid().cell(values)] != :free
        and patterns.filter(each => matches(each, values)) == [pattern]
    })
  }
}

fn is_allowed(pattern: Pattern, marks: [Mark]) -> Bool {
  combinations().filter(values => matches(pattern, values)).all(values => {
    mark = marks[grid().cell(values)]
    mark == :free or mark == :cover(pattern.label)
  })
}

test "there's no grid with more cells than a list can hold" {
  expect Grid(List.filled(each(49, 64), [0, 1].list())) is none
}
