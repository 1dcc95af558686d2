# Which Blocks Want Arenas

`arenas` is for a programmer who has to speed up an unfamiliar program. It reads a trace of that
program's allocations, and finds the call sites that could use a simpler allocator than the heap. It
tries three patterns at each site:

| A site fits | If, in the trace |
|-|-|
| a stack | no block is freed while a newer one from that site is live |
| a fixed pool | all its blocks have the same size |
| an arena | each block is freed before its operation, such as a request, ends |

It proposes the first of those that fits and saves work. It then replays the trace in the proposed
allocators, and reports the heap calls saved, the extra memory, and the blocks that spoil each
pattern. A trace only shows one run, so read the code before you change it.

## Running it

From the top of this project, build the program and run it on the example trace:

    stet build -o tmp/arenas
    tmp/arenas examples/server.trace

That prints the report in [examples/server.report](examples/server.report). If you name no file, the
program reads standard input.

### Writing a trace

Have your program write one line for each event, as in
[examples/server.trace](examples/server.trace). Blank lines, and lines that begin with `#`, are
skipped.

    begin OPERATION
    alloc ADDRESS SIZE SITE
    realloc OLD_ADDRESS ADDRESS SIZE SITE
    free ADDRESS
    end OPERATION

A size is decimal, and an address is decimal or hex with `0x`. OPERATION and SITE are labels that
you choose, and each runs to the end of its line. Operations have to nest, and a block belongs to
the innermost one that's open when it's allocated. In C, a line can come from
`fprintf(trace, "alloc %p %zu %s:%d\n", p, size, __FILE__, __LINE__)`.

In C, a realloc to size 0 may free its block and return null. So a realloc whose new address and
size are both 0 means just `free OLD_ADDRESS`, though it needs a label. Any other block at address 0
is refused, so leave failed allocations out.

If a trace is malformed or contradicts itself, the program names the first faulty line and gives no
advice.

## Reading the report

The example's report begins with the size of the trace, the totals and the plan:

    12 blocks from 5 sites, and 2 operations

                 heap calls  peak bytes
    as traced            22       4,840
    as proposed          10       5,436
    change              -12        +596

    proposed  bytes  for
    pool         96  new_session
    stack       512  format_reply
    arena       192  parse_header

Following this plan would save 12 heap calls, and take 596 more bytes. Each row of the plan is an
allocator to set up, with the size of its buffer. Each stack and pool is one site's own, while all
the sites that get an arena share one.

After the plan, each site has a section with a verdict on each pattern:

    new_session
      2 blocks, 4 heap calls, peak of 96 bytes
      stack  rejected: spoiled by 1 block
               line 20 frees the block from line 5 while the one from line 19 is live
      pool   PROPOSED: saves 2 heap calls, takes 96 bytes (0 extra), for blocks of 48 bytes
      arena  rejected: spoiled by 2 blocks
               line 16 ends 'request' from line 4, but the block from line 5 is live until line 20
               line 27 ends 'request' from line 18, but the block from line 19 is live until line 29

A pattern that's `PROPOSED` is in the plan. One that `fits` would work too, but comes after the
proposed one or saves nothing. One that's `rejected` is followed by lines of the trace that break it.

If you set up an arena where operations nest, note its top when an operation begins, and go back to
that when it ends. Emptying the whole arena at the end of an inner operation would free the outer
one's live blocks.

### The figures

- A heap call is an allocation or a free, and a realloc is one of each. A stack, a pool or an arena
  costs two calls, for its one buffer.
- What an allocator "takes" is the buffer that it needed in the replay, with blocks aligned to 16
  bytes. "Extra" compares that with the site's peak of requested bytes, or for a pool that `--split`
  adds, with its own blocks' peak. The heap's own overhead isn't in the trace, so the real difference
  is likely to be smaller.
- Each site's figures are for an allocator of its own. For the totals, the blocks that stay on the
  heap are replayed again together, and so are the sites that share the arena. Every buffer is held
  for the whole run.

### The warnings

Up to four notices may follow the report's first line, and one list may follow the plan.

**Some frees were skipped.** With `--mid-run`, the report counts the frees of unknown blocks. The
verdicts can't cover those blocks.

    Skipped 2 frees of blocks that aren't in the trace

**Some sites were ignored.** With `--ignore`, one line stands for all the sites that were left out.

    Ignored 2 sites, with 5 blocks

**Operations may not really nest.** Operations of one name that run side by side, as an event loop's
requests do, look nested in a trace. The verdicts take them to be nested, though a block may then
outlive its real operation. So the report counts the operations that begin while one of their name
is open, and cites the first. With `--operation`, it only counts those of that name.

    Found 1 operation inside another of the same name, first at line 5: use no arena unless they really nest

**The last line may be cut off.** A killed program may leave its last line unfinished. A last line
with no line feed is still read, but the report warns of it unless it's blank or a comment. If that
line is refused, the refusal has the same warning.

    Line 4 has no line feed, so it may be cut off: if it is, delete it

**Some reallocs cross allocators.** A realloc at another site spoils no pattern, but following the
plan could hand one allocator's block to another's realloc. The report lists all such reallocs, with
a row for each pair of an old site and allocator and a new one.

    These reallocs cross allocators, so each must become an allocation, a copy and a free:
      new_buffer (pool) to grow (heap): 2 blocks, first at line 2
      token (pool for 32 bytes) to token (pool for 64 bytes): 2 blocks, first at line 3
      from before the trace to append (stack): 1 block, first at line 9

- A realloc crosses from one site's stack or pool to another's. It doesn't cross between two sites on
  the heap, between two in the arena, or within a site that isn't split.
- Each pool that `--split` adds is an allocator of its own. So a realloc can cross within a split
  site, or between two sites' pools for the same size. All the sizes that a site leaves on the heap
  count together.
- With `--mid-run`, a realloc of an unknown block crosses unless its new block is on the heap.
- A row may name an ignored site, which the report does nowhere else. The totals assume that you can
  change that realloc. If you can't, leave the other site on the heap, and ignore it too to see the
  plan without it.

## Options

- `--operation NAME` gives blocks only to operations of that name. Use it to ask whether blocks that
  outlive an inner operation, such as `parse`, would fit an arena for `request`.
- `--mid-run` is for a trace that began after the program did. It skips the frees of unknown blocks,
  which are otherwise errors. An `end` without its `begin` is still an error, so start the trace at
  an outermost `begin`.
- `--spoilers N` lists up to N blocks for each rejected pattern, in place of 3.
- `--split N` adds up to N pools to the plan, each for [one size at one site](#splitting-a-site).
- `--ignore PREFIX` [leaves out the sites](#ignoring-sites) whose labels begin with PREFIX.

The program exits with 1 for a faulty trace, 2 for a bad option or an unreadable file, and 3 for lost
output. If the output's reader goes away, as with `| head`, it exits quietly with 141.

### Splitting a site

One odd size spoils a pool. With `--split N`, each exact size at a site with no proposal is a
candidate for a pool of its own, and the N that save most are added to the plan. In a tie, the one
whose first block comes earlier wins. The site keeps its three verdicts, and gets a fourth:

      split  PROPOSED: saves 6 heap calls, and leaves 1 block on the heap
               a pool for 3 blocks of 24 bytes saves 4 heap calls, takes 64 bytes (16 extra)
               a pool for 2 blocks of 100 bytes saves 2 heap calls, takes 112 bytes (12 extra)

To follow that advice:

1. Give each pool one buffer, of the bytes that it takes.
2. When that site allocates, test the size. If it's exactly a pool's, use that pool, or else the
   heap. Another run may need more blocks than the trace did, so use the heap if the pool is full.
3. Wherever one of the site's blocks may be freed, test the address. If it's inside a pool's buffer,
   give the block back to that pool, or else to the heap.
4. Test the address before a realloc too, as the heap's realloc must never get a pool's block. If
   the block stays in its pool, its size is the same, so keep it. If it enters or leaves a pool,
   allocate, copy and free.

### Ignoring sites

`--ignore PREFIX` is for sites that you can't edit, such as a library's. Give it once for each prefix:

    tmp/arenas --ignore load_ --ignore cache_ examples/server.trace

A site is ignored if its label in the trace begins with any of them, byte for byte, so case matters
and there are no wildcards. A prefix may match no site, but can't be empty. Write one that begins
with a dash as `--ignore=-x`.

An ignored site has no section and no proposal, and is no candidate for `--split`. Its blocks stay
on the heap, and still count in the report's first line and in both rows of totals. The other sites'
verdicts don't change. Its lines are still read and judged, so a fault in one refuses the trace, and
a run takes about the same time and memory.

## Limits

- Operations of one name that run side by side look nested. If the report has a "Found" line, use no
  arena unless they really nest.
- The allocator of a block from before the trace is unknown. `--mid-run` skips every free of an
  address that has no live block, so it skips a double free too.
- Proposals take no account of memory, and their buffers fit only the traced run. A site that never
  frees, or an operation that never ends, may outgrow them.
- A trace that's cut off just after a line feed looks whole.
- An address may have up to 64 bits. A size may be up to 2^56 bytes, and a trace's sizes may add up
  to 2^62. Labels have to be UTF-8.
- A file of over 256 KB is read only as far as it went when it was opened. If it shrinks meanwhile,
  it counts as unreadable.

### Time and memory

On four cores, a busy server's trace of 20 million events (640 MB) takes about 0.5 seconds from a
file or 0.7 through a pipe, and 155 MB. On one core, it takes about 1.7 seconds. The program uses up
to eight cores, or fewer if the environment variable `STET_CORES` says so. Each pair of sites that a
realloc moves a block between takes about 40 more bytes, whether or not it crosses.

The splits aren't known until the trace ends, so `--split` keeps about 30 bytes for each block and
32 for each realloc. Choosing takes about 150 more for each candidate that would save work. These
traces each have 20 million lines, and were read from a file on four cores. A pipe adds about 0.15
seconds.

| Trace | Without `--split` | `--split 10` | With every candidate |
|-|-|-|-|
| The busy server | 0.6 s, 155 MB | 0.9 s, 450 MB | 1.1 s, 455 MB |
| 2,000 sites with 5,000 sizes each | 1.1 s, 180 MB | 1.8 s, 900 MB | 6 s, 1.3 GB |
| 20 such sites, and nearly all reallocs | 1.8 s, 155 MB | 2.9 s, 1.3 GB | 18 s, 2.2 GB |

Those last two reports are slow because they're long. One has 2.7 million pools (420 MB), and the
other has a row for nearly every realloc (1.8 GB).

## What's proved and what's only tested

### Proved

The rules below are proved of the results that the report is written from, within
[the bounds that follow them](#where-the-proofs-stop). In particular, no count of bytes in the report
is proved. And for a trace of over 256 KB, as most real ones are, the rules rely on some steps that
are only tested.

The verdicts are right:

- A stack is proposed only if every observed free at its site is last in, first out, a pool only if
  all sizes are equal, and an arena only if every block is freed before its operation ends. That
  holds in each site's section and in the plan.
- A pattern is rejected exactly when some block spoils it, and the count of spoilers is exact. Each
  rejection has at least one example. Every example is a block of that site, is true in all that it
  records, and cites a line that breaks the pattern.
- A site gets a proposal just when it isn't ignored, and some pattern fits and has fewer heap calls
  than the site has now. Counting those calls is only tested.
- A pool's block size is that of all the site's blocks. The operations that are said to release an
  arena are just those that own the site's blocks.

The plan follows from them:

- Apart from the splits, the plan has just the sites' proposals. No two sites share a stack or a
  pool, and all those with an arena share it. No block is given to two of the plan's allocators.
- There are at most N splits, and none without `--split`. Each is at a site with no proposal, saves
  work, and has the exact count of that site's blocks of its size, and of their heap calls.
- The splits are listed best first. A candidate that would save work is only left out if there are N
  splits, and each saves more, or as much with a first block that's no later.
- A site is ignored just when its label begins with one of the prefixes, and then no stack, pool or
  arena in the plan takes its blocks, including a split's pool.
- Marking a site as ignored changes no site's three verdicts or their figures. That a whole run
  gives the same figures with and without `--ignore` is only tested.
- The stack, the pool and the arena that are used for replays keep the blocks that they hold apart,
  and inside their buffers. A pool only grows when it's full.

The warnings are complete and true:

- Every realloc that would move a block into or out of one of the plan's allocators, including a
  split's pool, has a warning with both its sites, even if one is ignored. So has every one that
  brings an unknown block into one, with its new site. No other realloc is warned of. Each warning
  has the exact count of its reallocs and the line of the first, and they're in the order of those
  lines.
- There's a "Found" warning just when an operation that may own blocks begins while one of its name
  is open. It has the exact count of those, and the line of the first.
- A line is said to be possibly cut off just when it's the last, has no line feed, and isn't blank or
  a comment. A refusal says so just when it's of that line.

The trace is read faithfully:

- A trace with a faulty line gets no advice, and a refusal names the first such line.
- Each free is matched to the live block at its address, and each block to its site and its operation.
- The names of sites and operations are the trace's own, and the counts of blocks, operations and
  skipped frees are exact.
- The program has a quick way to read a line and a simple one, and they agree on every line. Neither
  can crash, short of four billion different labels.

### Where the proofs stop

- **Bytes.** No peak, total or buffer size in the report is proved. The allocators that measure them
  are, but that they're given the right blocks at the right times is partly checked as the program
  runs, and otherwise tested.
- **Skipped frees.** When `--mid-run` skips a free, nothing is known of that block. So it spoils no
  pattern, and it's taken to be in none of the plan's allocators.
- **Reading.** Any pipe, or a file of up to 256 KB, is proved to be cut at line feeds, with none of
  the bytes that were read lost or repeated. The reads themselves, finding the end, skipping a
  byte-order mark and cutting a larger file into parts are only tested.
- **Sharing out the work.** A trace of over 256 KB is dealt out to the cores in pieces, unless it
  comes through a pipe to one core. Each step of the work is proved for what it's given, and the
  pieces are proved to be taken in order. That the cores hand everything on unchanged is tested, and
  partly checked as the program runs.
- **The options.** It's only tested that the command line is understood as described above.
- **The format.** The proofs take a line to mean what the simple way of reading it says. That this
  follows the format above is only tested, including that a realloc to address 0 and size 0 is a free.
- **The report.** The words that are printed are only tested. That includes the allocators' names in
  a realloc's warning.
- **Crashes.** Apart from reading a line, the proofs are about runs that don't crash. Some rely on
  the checks below, and it's only tested that no trace fails one.
- **Time.** The proofs don't say how long a run takes. Addresses and labels are looked up with
  randomly salted hashes, and it's only tested that a trace can't be written to slow that down.

### Checked on every run

The program also checks its own work. It stops, and gives no advice, unless all of these hold:

- It has taken in every piece of the input.
- Every event is judged once, and each site's events are judged in order.
- In its own records, no two live blocks are taken for one, each freed block is live, and each
  operation ends at most once.
- A site's own stack, pool or arena still holds each block when that's freed.
- A split's pool only gets blocks of its size, and still holds each one that's freed before its last
  is allocated.
- The replay of the heap leaves out as many calls as the splits' blocks have.
- The shared arena has no more live blocks when an operation ends than when it began. That's only a
  count, as this replay doesn't know which block a free is of.

### Only tested

The tests have a second, plain version of the program, which holds the whole trace in memory. Once
it has read a trace, the first two rules above are proved of it too, apart from the count of spoilers
and the cited line. Its figures are compared with a slow model in turn.

The two versions are compared on generated traces. That comparison is what checks these:

- all counts of bytes and of blocks never freed, and those of calls apart from a split's;
- the choice among patterns that fit, which examples are listed, and the usual size in a tie;
- the reason for a refusal.

The comparison is made with the trace cut at random places, with the cores taking their turns in
random orders, with reads that fail, and through the command itself, with its options.

Other tests look up each line that a report cites in its trace, work out the "Found" line and the
reallocs' rows from the trace and the printed plan, and cut a trace at each byte of its last line.
One studies each trace with and without `--ignore`, and checks that the totals as traced and the other
sites' verdicts are the same. Another checks that writing frees as reallocs to size 0 changes nothing.
The rest of the wording is tested on examples. Scripts run 4.4 million events, a million reallocs
among 500 sites, a plan of 80,000 splits, 100,000 sites with 9,000 prefixes, and 600,000 operations
inside one another through the built program.

## Working on the code

[src/study.stet](src/study.stet) lists the stages that a trace goes through, and the plain version is
in [src/plain](src/plain). Two files say what the proofs mean: [src/ledger.stet](src/ledger.stet)
turns a trace's lines into blocks, reallocs and operations, and [src/rules.stet](src/rules.stet) says
when a verdict, a split or a warning on those is right. Each rule's tests of the command have a file
in [src/command](src/command), and [NOTES.md](NOTES.md) has the rules that a change must keep.

These commands check the proofs, run the tests, and check the report on the busy server's trace:

    stet prove --thorough
    stet test --thorough --scripts
    PROGRAM=tmp/arenas slow/busy_server.sh
