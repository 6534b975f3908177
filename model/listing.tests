import ./samples { axes, job, jobs }

fn chosen(proposed: [Matrix]) -> List<Matrix> { choose(proposed, jobs(["a=1", "a=2", "a=3"]), 2) }

fn plain() -> List<Matrix> {
  [Matrix { include: jobs(["a=1", "a=2"]) }, Matrix { include: [job("a=3")] }]
}

test "a proposal that's right and short is kept" {
  proposed = [Matrix { axes: axes("a=1,2") }, Matrix { axes: axes("a=3") }]
  expect chosen(proposed) == proposed
}

test "a wrong proposal gives way to a plain list" {
  expect chosen([Matrix { axes: axes("a=1,2") }]) == plain()
  expect chosen([Matrix { axes: axes("a=1,2,3") }]) == plain()
}

test "a longer proposal gives way to a plain list" {
  proposed = ["a=1", "a=2", "a=3"].map(line => Matrix { include: [job(line)] })
  expect chosen(proposed) == plain()
}

test "a proposal with too many matrices gives way to a plain list" {
  proposed = [Matrix { axes: axes("a=1,2,3") }, Matrix { axes: axes("b=1,2,3") }]
  wanted = expand_all(proposed)
  expect choose(proposed, wanted, 256, most: 2) == proposed
  expect choose(proposed, wanted, 256, most: 1) == [Matrix { include: wanted }]
}

test "a proposal with other axes, or names in another order, gives way to a plain list" {
  right = Matrix {
    axes: axes("b=1,2,3 a=1,2,3"),
    exclude: [job("b=1 a=1")],
    include: [job("b=2 a=2 x=1 y=1")],
  }

  wanted = right.expand()
  expect choose([right], wanted, 256, axes: ["b", "a"]) == [right]

  wrong = each(
    Matrix { ..right, axes: axes("a=1,2,3 b=1,2,3") },
    Matrix { ..right, exclude: [job("a=1 b=1")] },
    Matrix { ..right, include: [job("b=2 x=1 a=2 y=1")] },
    Matrix { ..right, include: [job("b=2 a=2 y=1 x=1")] },
  )

  expect choose([wrong], wanted, 256, axes: ["b", "a"]) == [Matrix { include: wanted }]
  expect choose([right], wanted, 256, axes: each(["b"], ["b", "a", "x"]))
    == [Matrix { include: wanted }]
}

test "a proposal that a service could misread gives way to a plain list" {
  misread = Matrix { axes: axes("a=x,X,y b=1,2,3"), exclude: [job("a=x b=1")] }
  expect choose([misread], misread.expand(), 256) == [Matrix { include: misread.expand() }]
}
