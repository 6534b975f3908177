// Each test expands matrices that a person might write, and expects to get them back.
import jobmatrix { Matrix }
import ../model/samples { axes, job, jobs }

fn expect_recovered(matrices: [Matrix]) {
  expect jobmatrix.write(matrices.flat_map(matrix => matrix.expand()))
    == matrices.map(matrix => jobmatrix.to_yaml(matrix)).join("---\n")
}

test "all combinations need only axes" {
  expect_recovered([Matrix { axes: axes("node=18,20,22 os=linux,mac,windows tls=false,true") }])
}

test "axes, exclusions, extra settings and odd jobs are told apart" {
  expect_recovered([
    Matrix {
      axes: axes("arch=arm,x64 node=18,20,22 os=linux,mac,windows"),
      exclude: jobs(["arch=arm os=windows", "node=18 os=mac"]),
      include: jobs([
        "shell=bash",
        "arch=x64 node=22 os=linux coverage=true",
        "os=windows shell=pwsh suffix=exe",
        "arch=riscv node=23 os=bsd",
      ]),
    },
  ])
}

test "unrelated jobs are listed" {
  expect_recovered([Matrix { include: jobs(["a=1 b=1 c=1", "b=2 d=2", "e=3"]) }])
}

test "one broad exclusion and a restored job replace several narrow exclusions" {
  expect_recovered([
    Matrix {
      axes: axes("a=1,2,3 b=1,2,3 c=1,2,3 d=1,2,3"),
      exclude: [job("a=1 b=1")],
      include: [job("a=1 b=1 c=2 d=3")],
    },
  ])
}

test "a rare value stays on its axis if its exclusions are shorter than its jobs" {
  expect_recovered([
    Matrix {
      axes: axes("a=1,2 b=1,2 c=1,2 compiler=clang-nightly,gcc-nightly,msvc-nightly os=bsd,linux"),
      exclude: jobs(["a=2 os=bsd", "b=2 os=bsd", "c=2 os=bsd"]),
    },
  ])
}

test "a setting that tells only two jobs apart doesn't become an axis" {
  expect_recovered([
    Matrix {
      axes: axes("a=1,2,3 b=1,2,3"),
      exclude: [job("a=3 b=3")],
      include: jobs(["image=old", "a=2 image=new", "a=3 b=3 image=old", "a=3 b=3 image=test"]),
    },
  ])
}
