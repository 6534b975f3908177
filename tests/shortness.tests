// Each test expands matrices that a person might write, and expects to get them back.
import jobmatrix { Matrix }
import ./answers { text_of }
import ../model/samples { axes, job, jobs }

fn expect_recovered(matrices: [Matrix]) {
  expect jobmatrix.write(jobmatrix.expand(matrices)) == text_of(matrices)
}

test "all combinations need only axes" {
  expect_recovered([Matrix { axes: axes("node=18,20,22 os=linux,mac,windows tls=false,true") }])
}

test "axes, exclusions, extra settings and odd jobs are told apart" {
  expect_recovered([
    Matrix {
      axes: axes("arch=arm,x64 node=18,20,22 os=linux,mac,windows"),
      exclude: jobs(["arch=arm os=windows", "node=18 os=mac"]),
      include: jobs([
        "shell=bash",
        "arch=x64 node=22 os=linux coverage=true",
        "os=windows shell=pwsh suffix=exe",
        "arch=riscv node=23 os=bsd",
      ]),
    },
  ])
}

test "unrelated jobs are listed" {
  expect_recovered([Matrix { include: jobs(["a=1 b=1 c=1", "b=2 d=2", "e=3"]) }])
}

test "one broad exclusion and a restored job replace several narrow exclusions" {
  expect_recovered([
    Matrix {
      axes: axes("a=1,2,3 b=1,2,3 c=1,2,3 d=1,2,3"),
      exclude: [job("a=1 b=1")],
      include: [job("a=1 b=1 c=2 d=3")],
    },
  ])
}

test "a rare value stays on its axis if its exclusions are shorter than its jobs" {
  expect_recovered([
    Matrix {
      axes: axes("a=1,2 b=1,2 c=1,2 compiler=clang-nightly,gcc-nightly,msvc-nightly os=bsd,linux"),
      exclude: jobs(["a=2 os=bsd", "b=2 os=bsd", "c=2 os=bsd"]),
    },
  ])
}

test "families with different settings get a matrix each" {
  expect_recovered([
    Matrix { axes: axes("browser=chrome,firefox shard=1,2,3") },
    Matrix { axes: axes("node=18,20,22 os=linux,mac") },
  ])
}

test "families with different values get a matrix each" {
  expect_recovered([
    Matrix { axes: axes("cc=clang,gcc os=bsd,linux std=17,20,23") },
    Matrix { axes: axes("cc=icx,msvc os=windows std=11,14") },
  ])
}

test "a matrix is split only when it's over the limit" {
  wanted = Matrix { axes: axes("a=1,2,3,4 b=1,2,3,4") }.expand()
  expect jobmatrix.plan(wanted, 16).size == 1
  expect jobmatrix.plan(wanted, 15).size == 2
}

test "the limit counts the jobs that are left after exclusions" {
  matrix = Matrix { axes: axes("a=1,2,3,4 b=1,2,3,4"), exclude: [job("a=1 b=1")] }
  expect jobmatrix.plan(matrix.expand(), 15) == [matrix]
}

test "the limit cuts along axes, into as few matrices as it can" {
  matrices =
    jobmatrix.plan(Matrix { axes: axes("a=1,2,3,4,5,6 b=1,2,3,4,5,6 c=1,2,3") }.expand(), 27)
  expect matrices.size == 4
  expect matrices.all(matrix => matrix.exclude.is_empty() and matrix.include.is_empty())
}

test "an axis is split up if every condition would have to name it" {
  matrices = [1, 2, 3, 4].map(version => Matrix {
    axes: axes("a=1,2,3,4 b=1,2 interpreter_version={version}"),
    include: List.filled_by(8, i => job("a={1 + i / 2} b={1 + i % 2} id={8 * version + i}")),
  })

  wanted = matrices.flat_map(matrix => matrix.expand())
  expect jobmatrix.plan(wanted).size >= 4
}
