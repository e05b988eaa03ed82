# Reviews

## 2027-01-07, of 3412e68

One bug, and no wrong answer, lost task or hang. The package was tried from another project, on four
cores.

### Bug: a sweep with a large share runs out of stack, with as few as 64 items

**Input.** A job that totals a histogram, or a grid of 256 by 256, so that a share is 512 KB:
- `Result = ()`, and `Share = H`, where `data H { bins: [Int; 65536] }`.
- `work_out` gives an `H` that has 1 in bin `item % 65536`, and 0 in the rest.
- `combine` adds two of them, bin by bin.
- The driver calls `stealing.auto_sweep(sweep, job, 64)`, on one worker or four.

**The right answer** is a total whose bins add up to 64. README.md says that "`Result` and `Share`
are any plain types", and neither it nor NOTES.md gives a sweep any limit of stack.

**What it did.** It printed `stopped: Depth`, and the program ended. The same happens with 1,000
items, with 10,000 on 64 workers, and with 50,000 in given pieces of 100. With 32 items, or 1,000 in
pieces of 100, the total is right, so a small trial passes and the real run dies.

A share of 256 KB works with 10,000 items, and so does a `Result` of 512 KB with 2,000. The build
passes, with a warning about the stack. Building with `--stack 536870912` gets around the crash.

### Known gaps, for the owner to decide

README.md or NOTES.md names each of these, and each could hurt a user.

1. **An ordinary flood fill crashes with the default backlog.** A task is a cell, and spawns each of
   its four neighbors that it's the first to mark. On one worker, a grid of 1,000 by 1,000 finishes,
   and 1,200 by 1,200 stops with `Depth`. A grid of 4,000 by 4,000 stopped in three runs of three on
   two workers, and finished on four, so a program can work on one machine and crash on another. On
   one worker, 2,000 by 2,000 needs a backlog between 200,000 and 400,000. That's a place for every
   10 to 20 tasks, which a reader of "about one generation in a thousand" wouldn't expect.
2. **Some programs that give a piece size don't carry over,** though the ticket says that they must.
   `Swept { total, report } = swept` no longer compiles. After a sweep in pieces of 3,
   `swept == Swept<Int> { total: swept.total, report: swept.report }` compiles, and is false.
3. **A picked size can leave threads idle.** With five million items, of which the first 400 take
   5 ms each, four workers took 2.0 s with the picked size, and 0.54 s in pieces of 1.
4. **So can a list that's longer than the backlog.** With 400,000 tasks of 20 microseconds and one
   of 2 s, four workers took 3.7 s if the long one was number 66,600, and 2.5 s if it was 100,000.
5. **After a cancel, the calling thread runs the later batches alone.** Eight seconds of work in 100
   batches took 7.9 s on four workers.

### What else was tried

- 128,000 random batches and sweeps on 2,600 pools, with 1 to 256 workers, capacities from 1 and
  backlogs from 0, on one, two and four cores, and with deadlines around the pool or around a batch.
  Every task and item ran once. Totals and lists matched a plain version, with a `combine` that
  depends on the order. Counts were at the edges (0, 1, 1,024, 10,000 and their neighbors), sizes
  went up to the largest Int, and bad counts were refused.
- Chains and fans of two million tasks on 1 to 256 workers, and a chain of 250,000 on a helper's
  stack. A batch that runs for 10 s past its deadline returns. Idle workers use no processor time,
  and 40,000 pools in a row added under 40 KB of memory.
- The demo, with 22 counts of stars from 1 to 65,536 on five pools each. The picture, the work and
  the energy were the same on all five. `--verify` also passes with three million stars, and with
  20,000 steps. Bad arguments exit with 2.
- Both of README.md's programs print what it says that they do.

## 2027-01-07, of 8b8dbc3

A second review, of what the first left out. One more bug, and no wrong answer, lost task or hang.
The code hasn't changed since the first, so its bug and gaps still stand.

### Bug: a chain of 1,300 links runs out of stack, though the backlog has a place for every task

**Input.** An ordinary batch, whose job uses 64 KB of scratch space, as 8,192 Ints:

```stet
data Step { left: Int, is_link: Bool }

fn run(self, _worker: Int, step: Step, spawn: fn(Step)) {
  var scratch = [0; 8192]
  for i in 0..8192 { scratch[(i * 7 + step.left) % 8192] += 1 }
  Sum.add(scratch[step.left % 8192])  // a locked port
  if step.is_link and step.left > 0 {
    spawn(Step { left: step.left, is_link: false })
    spawn(Step { left: step.left - 1, is_link: true })
  }
}
```

The batch is `[Step { left: 1300, is_link: true }]`, on one worker with the default options.

**The right answer** is a report of 2,601 tasks, and a sum of 2,601. The backlog has 65,536 places,
and README.md says in bold that "a place for each task of your largest batch, children included, is
always enough". So does the comment on `Options`. Rule 10 of NOTES.md promises the same for "small
tasks", and doesn't say what's small, but this task is an Int and a Bool. README.md only warns about
a task's locals for when the backlog is full.

**What it did.** It printed `stopped: Depth` and exited with 101, in ten runs of ten. So did two
chains of 2,000 links on two workers, and four or eight on four. A backlog of ten million changes
nothing, and the build gives no warning. With 1,200 links it works, and so does one chain of 2,000
on four workers, so a small trial passes and the real run dies.

With 32 KB of scratch, chains of 100,000 links work. A `Task` of 32 KB with no scratch crashes too,
though there the build warns, and one of 16 KB works. Building with `--stack 268435456` gets around
the crash above.

### A gap, for the owner to decide

**Short batches get very slow when there are far more workers than cores.** On four cores,
`bench batches` took 2.0 s with 4 workers, 6.0 s with 16, 31 s with 64 and 259 s with 256, and its
checksum was the same. That's 5 ms for each batch, where README.md says that one "costs about 6
microseconds", and doesn't say that this depends on the pool. It isn't counted as a bug, since the
examples start a worker for each core. A machine with that many cores couldn't be tried.

### What else was tried

- Other types as `Task`, `Result` and `Share`: optionals that are often none, `()`, Bool, u8, i128,
  the extreme Ints, NaNs and -0, a nested variant and an array of three bytes. All matched a plain
  version, on 1, 2, 4 and 33 workers with three sizes of deque and backlog. So did a `Result` of
  4 MB on up to 256 workers. A driver may return none, and one type may be both job and driver.
- Lost wake-ups on real threads: 250,000 batches and sweeps on 2 to 32 workers, in which as many
  tasks as there are workers wait for each other. They came from a fan, a chain, the middle of a
  list and the middle of a sweep. Every thread always turned up.
- A panic in a task or an item, on the leader or a helper, or in the driver, ends the program at
  once with 101. SIGINT and SIGTERM end it in the middle of a batch. Too little memory for the
  backlog or the threads ends it with 102.
- A driver can sleep, or call `cores.map` or `cores.compute`, and pools can alternate with
  `cores.map`. It doesn't compile if a batch or a pool is started in `tasks.map` or
  `tasks.isolated`.
- A project that imports the package passes `stet run`, a test that starts a pool, `stet release`
  and `stet prove deps`. Chains of 200,000 links run in a `--dev` build, and under `ulimit -s 256`.
