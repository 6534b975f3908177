# Reviews

## 2027-01-09, at 1f6fefc
No wrong or lost job, misread value or panic was found. There's one bug, which only affects the length of the text.

### Bug: with one matrix, two odd jobs make half of a regular grid be listed job by job
**Input.** Every combination of `os` (linux, windows) and `shard` (the numbers 1 to 100), where the windows jobs also have the `shell` pwsh. Then two more jobs, `{os: linux, shard: lint}` and `{os: windows, shard: lint}`, with no `shell`. The choice is `matrices: :at_most(1)` or `:fewest`.

**Right answer.** About these 541 bytes, which is the hand-written matrix that the list was made from. SPEC.md says that settings determined by others are recognized, and README.md that typical hand-written matrices are recovered and that the text is still short with the choices. Without the two lint jobs the program writes 477 bytes.
```yaml
matrix:
  os: [linux, windows]
  shard: [1, 2, …, 100]
  include:
    - {os: windows, shell: pwsh}
    - {os: linux, shard: lint}
    - {os: windows, shard: lint}
```
**What it did.** It wrote 3,409 bytes, with `os: [windows]` and a line for each of the 101 linux jobs. The jobs are right. With `axes: ["os", "shard"]` too it's 3,413, and with no choice it's 920, in two matrices.

Two more like it, both with `:fewest` and `axes: ["os", "shard"]`:
- Three systems and 40 shards, with `shell` pwsh on windows, and a job with the `shard` docs and no `shell` on each system. It wrote 1,967 bytes where 338 would do, with `{os: windows, shard: N, shell: pwsh}` for each shard.
- Two systems and 10 shards, without shard 3 on linux, with `shell` bash on linux and pwsh on windows, and the job `{os: windows, shard: docs, experimental: true}`. It wrote 519 bytes where 239 would do, and listed every linux job.

Of some 8,000 drawn grids with an odd job for some or all systems, 3% came out more than twice as long as their source with `:fewest`, and none did without a choice.

### For the owner to decide
- **Should a full grid with two long axes be cut into blocks?** It's cut into strips that each repeat a whole axis. 100 by 100 numbers take 21,188 bytes in 50 matrices, where blocks of 16 by 16 take 6,660 in 49. 256 by 256 take 307,344, against 43,644. README.md allows that the text isn't the shortest.
- **Should `to_yaml` and `expand` refuse a hand-built matrix that a service would misread?** Neither warns. For `mode: [debug, Debug]` with `{mode: debug}` excluded, `expand` keeps Debug, though a service that ignores case would run nothing. `to_yaml` writes such an exclusion, an axis named `Include`, the number 2^60, and an exclusion that names no axis. `plan` makes none of those.
- **Should the search have a time limit?** 256 jobs with 200 random flags took 38 s, and 500 jobs that each turn on one of 500 flags took 33 s. README.md warns of this.
- Nothing has been run on GitHub, and PyYAML is the only YAML reader here, so this review couldn't close those two gaps either.

### What was tried
All through the Python build, but for the last line.
- Some 35,000 drawn lists with lookalikes, expressions, missing settings, names in two cases, limits from 1 up and both choices. Each was read by PyYAML and expanded both strictly and loosely, and gave the same text when shuffled and doubled. In a copy that reports it, the search's answer never failed the final check on 36,000 more.
- Over 250,000 lists expanded from known matrices, to compare the lengths. With no choice, only the two long grids above came out twice as long or more.
- Times on 46 large or awkward lists, with up to 100,000 jobs or 1,000 settings, and limits of 1 and 10^9. The two above were the slowest.
- Texts that are nearly numbers or dates, odd characters, and arguments of the wrong type.
- README.md's first example in a new Stet program, by `stet add`, with and without `must not panic`. Both did as README.md says.

## 2027-01-09, again, at a91ab0c
This one looked where the first didn't. It found no wrong or lost job, misread value or panic either. There's one new bug, which also only affects the length of the text. The first review's bug is still there.

### Bug: with the fewest matrices, one expression or lookalike can make hundreds of a full grid's jobs be listed
**Input.** Every combination of `node` (18, 20, 22, 24 and the text `${{ vars.NODE }}`), `os` (linux, windows) and `shard` (the numbers 1 to 51). That's 510 jobs, with no odd one. The limit is 256, and the choice is `matrices: :fewest` or `:at_most(2)`.

**Right answer.** About these 550 bytes, with 255 jobs in each matrix. There's no exclusion or addition, so nothing could be misread. README.md says that lookalikes can share an axis, that with the choices the text is still short, and that lookalikes don't make a regular list plain where there's another way. With `latest` in place of the expression, the program writes 517 bytes.
```yaml
matrix:
  node: [18, 20, 22, 24, "${{ vars.NODE }}"]
  os: [linux]
  shard: [1, 2, …, 51]
---
matrix:
  node: [18, 20, 22, 24, "${{ vars.NODE }}"]
  os: [windows]
  shard: [1, 2, …, 51]
```
**What it did.** It wrote 8,601 bytes, with 191 additions in the second matrix. With `axes: ["os", "node", "shard"]` too it wrote 11,982, and the second matrix is a plain list of 254 jobs, without the axes that were named. The jobs are right.

Two more like it, both with `:fewest`, and with `db` (mysql, pg, sqlite):
- No expression: `node` (18, 20, 22 and the texts `20` and `lts`), `os` (linux, macos) and 25 shards. It wrote 10,746 bytes, where a matrix for each `db` takes 534.
- `node` as in the first input, `os` (linux, macos, windows) and 22 shards, where windows has the `shell` pwsh and pg has the `port` 5432. It wrote 36,081 bytes, where 1,073 would do. Those are four matrices with five whole shards each, and a part of shard 21 or 22 that's cut off by excluding values of `db`.

It needs a grid that nearly fills its matrices. Of 1,140 full grids that one axis cuts into the fewest matrices, 13 came out more than twice as long as that cut with an expression, 7 or 8 with a pair of lookalikes, and none with neither.

### For the owner to decide
- **Should a higher job limit be able to make the text much longer?** Take the 821 jobs that have 40 on/off flags, with at most two on. With no choices they take 78,981 bytes at a limit of 64, 94,823 at 256 and 249,238 at 1,000, though the first answer meets all three limits. README.md allows that the text isn't the shortest.
- **Should README.md say that a high limit can be slower?** The 9,920 jobs that have 39 flags, with at most three on, took 30 to 45 s at a limit of 256, and 150 s at 1,000,000. Its warning only names the jobs and their settings.
- **May an expression stand for a list?** `${{ fromJSON(vars.RUNNER) }}` is put on an axis like any other value. As I recall, GitHub splices such a list into the axis, and so would run a job for each item. I couldn't try that. If so, rule 8 in NOTES.md, "whatever the expressions turn out to be", only holds for single values.
- **Is the text `0b1` a lookalike of the number 1?** `0x1` is, but `0b1` isn't, so `plan` will exclude it from an axis that also has 1. JavaScript's `Number` reads it as 1, and also skips U+FEFF around a number. I don't know that any service does either.

### What was tried
- **Other readers.** libyaml, which is here after all, and `yq` read some 1,500 texts with odd names and values, and agreed with each other and with the jobs. libyaml also read back every Unicode character, and names around the limit of 1,024. Both share PyYAML's ancestry, so an unrelated reader is still untried, and so is GitHub.
- **Other hosts.** The JavaScript and Wasm builds gave the same bytes as Python's for those lists. JavaScript itself refuses the number 2^53. The Go, Rust and C packages build, but weren't called. In Python: 16 threads at once, Ctrl-C during a search, memory over 300,000 calls, pickling, and the extremes of each argument.
- **Lookalikes,** against JavaScript's own rules, on 3,068 pairs that differ in case and 1,222 spellings of numbers. Only the two kinds above were missed.
- **Changing one argument.** For 6,000 lists from known matrices: eight limits, each number of matrices, and with and without their axes.
- **Lengths,** on some 30,000 small matrices with odd jobs and expressions, 2,000 whose axes determine up to 30 settings each, lists of up to 200 families, and some 7,000 grids over the limit. Without a number of matrices, none that was compared with its source came out even half as long again.
- **Times,** on ten kinds of list of up to 10,000 jobs, with two limits and each mix of the choices. Apart from the flags above, the slowest had 14 optional settings drawn at random, and took 59 s, or 78 s with `:fewest`.
