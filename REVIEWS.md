# Reviews

## 2027-01-09, at 1f6fefc
No wrong or lost job, misread value or panic was found. There's one bug, which only affects the length of the text.

### Bug: with one matrix, two odd jobs make half of a regular grid be listed job by job
**Input.** Every combination of `os` (linux, windows) and `shard` (the numbers 1 to 100), where the windows jobs also have the `shell` pwsh. Then two more jobs, `{os: linux, shard: lint}` and `{os: windows, shard: lint}`, with no `shell`. The choice is `matrices: :at_most(1)` or `:fewest`.

**Right answer.** About these 541 bytes, which is the hand-written matrix that the list was made from. SPEC.md says that settings determined by others are recognized, and README.md that typical hand-written matrices are recovered and that the text is still short with the choices. Without the two lint jobs the program writes 477 bytes.
```yaml
matrix:
  os: [linux, windows]
  shard: [1, 2, …, 100]
  include:
    - {os: windows, shell: pwsh}
    - {os: linux, shard: lint}
    - {os: windows, shard: lint}
```
**What it did.** It wrote 3,409 bytes, with `os: [windows]` and a line for each of the 101 linux jobs. The jobs are right. With `axes: ["os", "shard"]` too it's 3,413, and with no choice it's 920, in two matrices.

Two more like it, both with `:fewest` and `axes: ["os", "shard"]`:
- Three systems and 40 shards, with `shell` pwsh on windows, and a job with the `shard` docs and no `shell` on each system. It wrote 1,967 bytes where 338 would do, with `{os: windows, shard: N, shell: pwsh}` for each shard.
- Two systems and 10 shards, without shard 3 on linux, with `shell` bash on linux and pwsh on windows, and the job `{os: windows, shard: docs, experimental: true}`. It wrote 519 bytes where 239 would do, and listed every linux job.

Of some 8,000 drawn grids with an odd job for some or all systems, 3% came out more than twice as long as their source with `:fewest`, and none did without a choice.

### For the owner to decide
- **Should a full grid with two long axes be cut into blocks?** It's cut into strips that each repeat a whole axis. 100 by 100 numbers take 21,188 bytes in 50 matrices, where blocks of 16 by 16 take 6,660 in 49. 256 by 256 take 307,344, against 43,644. README.md allows that the text isn't the shortest.
- **Should `to_yaml` and `expand` refuse a hand-built matrix that a service would misread?** Neither warns. For `mode: [debug, Debug]` with `{mode: debug}` excluded, `expand` keeps Debug, though a service that ignores case would run nothing. `to_yaml` writes such an exclusion, an axis named `Include`, the number 2^60, and an exclusion that names no axis. `plan` makes none of those.
- **Should the search have a time limit?** 256 jobs with 200 random flags took 38 s, and 500 jobs that each turn on one of 500 flags took 33 s. README.md warns of this.
- Nothing has been run on GitHub, and PyYAML is the only YAML reader here, so this review couldn't close those two gaps either.

### What was tried
All through the Python build, but for the last line.
- Some 35,000 drawn lists with lookalikes, expressions, missing settings, names in two cases, limits from 1 up and both choices. Each was read by PyYAML and expanded both strictly and loosely, and gave the same text when shuffled and doubled. In a copy that reports it, the search's answer never failed the final check on 36,000 more.
- Over 250,000 lists expanded from known matrices, to compare the lengths. With no choice, only the two long grids above came out twice as long or more.
- Times on 46 large or awkward lists, with up to 100,000 jobs or 1,000 settings, and limits of 1 and 10^9. The two above were the slowest.
- Texts that are nearly numbers or dates, odd characters, and arguments of the wrong type.
- README.md's first example in a new Stet program, by `stet add`, with and without `must not panic`. Both did as README.md says.
