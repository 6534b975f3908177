// Each test expands matrices that a person might write, and expects to get them back.
import jobmatrix { Matrix }
import ../model/samples { axes, job, jobs }

fn expect_recovered(matrices: [Matrix]) {
  expect jobmatrix.write(matrices.flat_map(matrix => matrix.expand()))
    == matrices.map(matrix => jobmatrix.to_yaml(matrix)).join("---\n")
}

test "all combinations need only axes" {
  expect_recovered([Matrix { axes: axes("node=18,20,22 os=linux,mac,windows tls=false,true") }])
}

test "axes, exclusions, extra settings and odd jobs are told apart" {
  expect_recovered([
    Matrix {
      axes: axes("arch=arm,x64 node=18,20,22 os=linux,mac,windows"),
      exclude: jobs(["arch=arm os=windows", "node=18 os=mac"]),
      include: jobs([
        "shell=bash",
        "arch=x64 node=22 os=linux coverage=true",
        "os=windows shell=pwsh suffix=exe",
        "arch=riscv node=23 os=bsd",
      ]),
    },
  ])
}

test "unrelated jobs are listed" {
  expect_recovered([Matrix { include: jobs(["a=1 b=1 c=1", "b=2 d=2", "e=3"]) }])
}
