import ./samples { axes, job, jobs }

test "axes give every combination" {
  expect Matrix { axes: axes("os=linux,mac node=20,22") }.expand()
    == jobs(["os=linux node=20", "os=linux node=22", "os=mac node=20", "os=mac node=22"])
}

test "a value that an axis repeats gives its combinations again" {
  expect Matrix { axes: axes("a=1,2,1 b=1,1"), exclude: [job("a=2")] }.expand()
    == List.filled(4, job("a=1 b=1"))
}

test "an exclusion needs to name only some of the axes" {
  matrix = Matrix { axes: axes("a=1,2 b=1,2 c=1,2"), exclude: jobs(["a=1", "b=2 c=2"]) }
  expect matrix.expand() == jobs(["a=2 b=1 c=1", "a=2 b=1 c=2", "a=2 b=2 c=1"])
}

test "an addition restores an excluded job, without the settings of other additions" {
  matrix = Matrix {
    axes: axes("a=1,2 b=1,2"),
    exclude: [job("a=1")],
    include: jobs(["a=1 b=2", "lint=true"]),
  }

  expect matrix.expand() == jobs(["a=2 b=1 lint=true", "a=2 b=2 lint=true", "a=1 b=2"])
}

test "without axes, each addition is a job" {
  expect Matrix {}.expand().is_empty()
  expect Matrix { include: jobs(["a=1", "a=1 b=2"]) }.expand() == jobs(["a=1", "a=1 b=2"])
}

test "additions work as in the example in GitHub's manual" {
  matrix = Matrix {
    axes: axes("fruit=apple,pear animal=cat,dog"),
    include: jobs([
      "color=green",
      "color=pink animal=cat",
      "fruit=apple shape=circle",
      "fruit=banana",
      "fruit=banana animal=cat",
    ]),
  }

  expect matrix.expand() == jobs([
    "fruit=apple animal=cat color=pink shape=circle",
    "fruit=apple animal=dog color=green shape=circle",
    "fruit=pear animal=cat color=pink",
    "fruit=pear animal=dog color=green",
    "fruit=banana",
    "fruit=banana animal=cat",
  ])
}
