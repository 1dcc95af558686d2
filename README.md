# Which Blocks Want Arenas

`arenas` reads a trace of a program's allocations, and finds the call sites that could use a simpler
allocator. It replays the trace in those allocators, and reports the heap calls saved, the extra
memory, and the blocks that spoil each pattern.

| A site fits | If, in the trace |
|-|-|
| a stack | no block is freed while a newer one from that site is live |
| a fixed pool | all its blocks have the same size |
| an arena | each block is freed before its operation ends |

It proposes the first of those that fits and saves work. A trace only shows one run, so read the
code before you change it.

## Running it

    stet build -o tmp/arenas
    tmp/arenas examples/server.trace

That prints [examples/server.report](examples/server.report), which includes:

                 heap calls  peak bytes
    as traced            22       4,840
    as proposed          10       5,436
    change              -12        +596

    new_session
      2 blocks, 4 heap calls, peak of 96 bytes
      stack  rejected: spoiled by 1 block
               line 20 frees the block from line 5 while the one from line 19 is live
      pool   PROPOSED: saves 2 heap calls, takes 96 bytes (0 extra), for blocks of 48 bytes
      arena  rejected: spoiled by 2 blocks
               line 16 ends 'request' from line 4, but the block from line 5 is live until line 20
               line 27 ends 'request' from line 18, but the block from line 19 is live until line 29

With no file, it reads standard input. On four cores, a busy server's trace of 20 million events
(640 MB) takes about 0.5 seconds from a file or 0.7 through a pipe, and 155 MB. It uses up to eight
cores, or fewer if `STET_CORES` says so. On one, that trace takes about 1.7 seconds.

- `--operation NAME` gives blocks only to operations of that name. Use it to ask whether blocks that
  outlive an inner operation, such as `parse`, would fit an arena for `request`.
- `--mid-run` is for a trace that began after the program did. It skips and counts the frees of
  unknown blocks, which are otherwise errors. The verdicts can't cover those blocks.
- `--spoilers N` lists up to N blocks for each rejected pattern, in place of 3.

It exits with 1 for a faulty trace, 2 for a bad option or an unreadable file, and 3 for lost output.

## The trace

Each line is one event. Blank lines, and lines that begin with `#`, are skipped.

    begin OPERATION
    alloc ADDRESS SIZE SITE
    realloc OLD_ADDRESS ADDRESS SIZE SITE
    free ADDRESS
    end OPERATION

A size is decimal, and an address is decimal or hex with `0x`. A label runs to the end of its line.
Operations have to nest, and a block belongs to the innermost. In C, a line can come from
`fprintf(trace, "alloc %p %zu %s:%d\n", p, size, __FILE__, __LINE__)`.

## The figures

- A heap call is an allocation or a free, and a realloc is one of each. A stack, pool or arena costs
  two calls, for its one buffer.
- What an allocator "takes" is the buffer that it needed in the replay, with blocks aligned to 16
  bytes. "Extra" compares that with the site's peak of requested bytes. The heap's own overhead isn't
  in the trace, so the real difference is likely to be smaller.
- Each site's figures are for an allocator of its own. For the totals, the sites that stay on the
  heap are replayed again together, and so are the arena's sites, which share it. Every buffer is
  held for the whole run.

## How far it's checked

There are two versions of the study. The program runs the fast one, which judges and replays each
site as the trace is read ([src/study.stet](src/study.stet) lists its stages). The plain one, in
[src/plain](src/plain), holds the whole trace in memory, and is there to check the fast one.

**The fast version's verdicts and figures are tested, not proved.** On generated traces, its results
and its refusals are compared with the plain version's, with the trace cut at random places and the
cores taking their turns in random orders.

Proved of the plain version, for every trace once it has been read, in the terms of
[src/rules.stet](src/rules.stet):

- A stack is proposed only if every observed free is last in, first out, a pool only if all sizes are
  equal, and an arena only if every block is freed before its operation ends.
- A pattern is rejected exactly when some block spoils it. Each rejection has at least one spoiler,
  which is a block of that site and really breaks the pattern in the way that's recorded.
- A replay's memory keeps what's written to it, and a stack puts each new block at or above its top.

Proved of the fast version, and only of these steps: the choice among a site's trials never picks a
rejected one, the plan has only what was chosen, and a stack puts each new block at or above its
top. The parser that both versions share can't panic, but the fast one reads most lines with a
scanner that's only tested against it.

Checked on every run: a site's own stack, pool or arena keeps a stamp for each block, and the
program stops if that isn't there when the block is freed. The shared arena's replay doesn't check
again.

Only tested in the plain version too: reading the trace into blocks and operations, the choice among
patterns that fit, the number of spoilers, the line that each one cites, and all counts of calls and
bytes. Those are compared with a slow model on generated traces. The options, the refusal of faulty
traces and the report's wording have example tests, and a script runs 4.4 million events through the
built program. `PROGRAM=tmp/arenas slow/busy_server.sh` checks the report on the busy server's
trace.
