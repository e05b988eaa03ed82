# Reviews

## 2027-01-07, of 3412e68

One bug, and no wrong answer, lost task or hang. The package was tried from another project, on four
cores.

### Bug: a sweep with a large share runs out of stack, with as few as 64 items

**Input.** A job that totals a histogram, or a grid of 256 by 256, so that a share is 512 KB:
- `Result = ()`, and `Share = H`, where `data H { bins: [Int; 65536] }`.
- `work_out` gives an `H` that has 1 in bin `item % 65536`, and 0 in the rest.
- `combine` adds two of them, bin by bin.
- The driver calls `stealing.auto_sweep(sweep, job, 64)`, on one worker or four.

**The right answer** is a total whose bins add up to 64. README.md says that "`Result` and `Share`
are any plain types", and neither it nor NOTES.md gives a sweep any limit of stack.

**What it did.** It printed `stopped: Depth`, and the program ended. The same happens with 1,000
items, with 10,000 on 64 workers, and with 50,000 in given pieces of 100. With 32 items, or 1,000 in
pieces of 100, the total is right, so a small trial passes and the real run dies.

A share of 256 KB works with 10,000 items, and so does a `Result` of 512 KB with 2,000. The build
passes, with a warning about the stack. Building with `--stack 536870912` gets around the crash.

### Known gaps, for the owner to decide

README.md or NOTES.md names each of these, and each could hurt a user.

1. **An ordinary flood fill crashes with the default backlog.** A task is a cell, and spawns each of
   its four neighbors that it's the first to mark. On one worker, a grid of 1,000 by 1,000 finishes,
   and 1,200 by 1,200 stops with `Depth`. A grid of 4,000 by 4,000 stopped in three runs of three on
   two workers, and finished on four, so a program can work on one machine and crash on another. On
   one worker, 2,000 by 2,000 needs a backlog between 200,000 and 400,000. That's a place for every
   10 to 20 tasks, which a reader of "about one generation in a thousand" wouldn't expect.
2. **Some programs that give a piece size don't carry over,** though the ticket says that they must.
   `Swept { total, report } = swept` no longer compiles. After a sweep in pieces of 3,
   `swept == Swept<Int> { total: swept.total, report: swept.report }` compiles, and is false.
3. **A picked size can leave threads idle.** With five million items, of which the first 400 take
   5 ms each, four workers took 2.0 s with the picked size, and 0.54 s in pieces of 1.
4. **So can a list that's longer than the backlog.** With 400,000 tasks of 20 microseconds and one
   of 2 s, four workers took 3.7 s if the long one was number 66,600, and 2.5 s if it was 100,000.
5. **After a cancel, the calling thread runs the later batches alone.** Eight seconds of work in 100
   batches took 7.9 s on four workers.

### What else was tried

- 128,000 random batches and sweeps on 2,600 pools, with 1 to 256 workers, capacities from 1 and
  backlogs from 0, on one, two and four cores, and with deadlines around the pool or around a batch.
  Every task and item ran once. Totals and lists matched a plain version, with a `combine` that
  depends on the order. Counts were at the edges (0, 1, 1,024, 10,000 and their neighbors), sizes
  went up to the largest Int, and bad counts were refused.
- Chains and fans of two million tasks on 1 to 256 workers, and a chain of 250,000 on a helper's
  stack. A batch that runs for 10 s past its deadline returns. Idle workers use no processor time,
  and 40,000 pools in a row added under 40 KB of memory.
- The demo, with 22 counts of stars from 1 to 65,536 on five pools each. The picture, the work and
  the energy were the same on all five. `--verify` also passes with three million stars, and with
  20,000 steps. Bad arguments exit with 2.
- Both of README.md's programs print what it says that they do.
