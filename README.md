# Which Blocks Want Arenas

`arenas` reads a trace of a program's allocations, and finds the call sites that could use a simpler
allocator. It replays the trace in those allocators, and reports the heap calls saved, the extra
memory, and the blocks that spoil each pattern.

| A site fits | If, in the trace |
|-|-|
| a stack | no block is freed while a newer one from that site is live |
| a fixed pool | all its blocks have the same size |
| an arena | each block is freed before its operation ends |

It proposes the first of those that fits and saves work. A trace only shows one run, so read the
code before you change it.

Where operations nest, releasing an arena frees only the blocks of the operation that's ending. So
note the arena's top when an operation begins, and go back to that at its end. Emptying the whole
arena at the end of an inner operation would free the outer one's live blocks.

Operations of one name that run side by side, as an event loop's requests do, look nested in a trace.
The verdicts take them to be, though a block may then outlive its real operation. So the report
counts each operation that begins while one of its name is open, or with `--operation`, each of that
name, and cites the first:

    Found 1 operation inside another of the same name, first at line 5: use no arena unless they really nest

A realloc at another site spoils no pattern, but following the plan could hand one allocator's block
to another's realloc. The report lists all such reallocs after the plan, with a row for each old site
and allocator and each new one:

    These reallocs cross allocators, so each must become an allocation, a copy and a free:
      new_buffer (pool) to grow (heap): 2 blocks, first at line 2

Each stack and pool is one site's own, so a realloc crosses from one site's stack to another's. It
doesn't cross between two sites on the heap, between two in the arena, or within a site that isn't
split. With `--mid-run`, a realloc of an unknown block crosses unless its new block is on the heap:

      from before the trace to grow (stack): 1 block, first at line 1

## Running it

    stet build -o tmp/arenas
    tmp/arenas examples/server.trace

That prints [examples/server.report](examples/server.report), which includes:

                 heap calls  peak bytes
    as traced            22       4,840
    as proposed          10       5,436
    change              -12        +596

    new_session
      2 blocks, 4 heap calls, peak of 96 bytes
      stack  rejected: spoiled by 1 block
               line 20 frees the block from line 5 while the one from line 19 is live
      pool   PROPOSED: saves 2 heap calls, takes 96 bytes (0 extra), for blocks of 48 bytes
      arena  rejected: spoiled by 2 blocks
               line 16 ends 'request' from line 4, but the block from line 5 is live until line 20
               line 27 ends 'request' from line 18, but the block from line 19 is live until line 29

With no file, it reads standard input. On four cores, a busy server's trace of 20 million events
(640 MB) takes about 0.5 seconds from a file or 0.7 through a pipe, and 155 MB. It uses up to eight
cores, or fewer if `STET_CORES` says so. On one, that trace takes about 1.7 seconds. Each pair of
sites that a realloc moves a block between takes about 40 more bytes, whether or not it crosses.

- `--operation NAME` gives blocks only to operations of that name. Use it to ask whether blocks that
  outlive an inner operation, such as `parse`, would fit an arena for `request`.
- `--mid-run` is for a trace that began after the program did. It skips and counts the frees of
  unknown blocks, which are otherwise errors. The verdicts can't cover those blocks. An
  `end` without its `begin` is still an error, so start the trace at an outermost `begin`.
- `--spoilers N` lists up to N blocks for each rejected pattern, in place of 3.
- `--split N` adds up to N pools to the plan, each for [one size at one site](#splitting-a-site).
- `--ignore PREFIX` [leaves out the sites](#ignoring-sites) whose labels begin with PREFIX.

It exits with 1 for a faulty trace, 2 for a bad option or an unreadable file, and 3 for lost output.
If the output's reader goes away, as with `| head`, it exits quietly with 141.

## Splitting a site

One odd size spoils a pool. With `--split N`, each exact size at a site with no proposal is a
candidate for a pool of its own, and the N that save most are added to the plan. In a tie, the one
whose first block comes earlier wins. The site keeps its three verdicts, and gets a fourth:

      split  PROPOSED: saves 6 heap calls, and leaves 1 block on the heap
               a pool for 3 blocks of 24 bytes saves 4 heap calls, takes 64 bytes (16 extra)
               a pool for 2 blocks of 100 bytes saves 2 heap calls, takes 112 bytes (12 extra)

To follow that:

1. Give each pool one buffer, of the bytes that it takes.
2. When that site allocates, test the size. If it's exactly a pool's, use that pool, or else the
   heap. Another run may need more blocks than the trace did, so use the heap if the pool is full.
3. Wherever one of the site's blocks may be freed, test the address. If it's inside a pool's buffer,
   give the block back to that pool, or else to the heap.
4. Test the address before a realloc too, as the heap's realloc must never get a pool's block. If
   the block stays in its pool, its size is the same, so keep it. If it enters or leaves a pool,
   allocate, copy and free.

Each pool is an allocator of its own, so a realloc can cross within a site, or between two sites'
pools for the same size. All the sizes that a site leaves on the heap count together:

      grow (pool for 32 bytes) to grow (pool for 64 bytes): 2 blocks, first at line 3
      grow (pool for 64 bytes) to grow (heap): 2 blocks, first at line 6

The splits aren't known until the trace ends, so the option keeps about 30 bytes for each block and
32 for each realloc. Choosing takes about 150 more for each candidate that would save work. These
traces each have 20 million lines, and were read from a file on four cores. A pipe adds about 0.15
seconds.

| Trace | Without | `--split 10` | With every candidate |
|-|-|-|-|
| The busy server | 0.6 s, 155 MB | 0.9 s, 450 MB | 1.1 s, 455 MB |
| 2,000 sites with 5,000 sizes each | 1.1 s, 180 MB | 1.8 s, 900 MB | 6 s, 1.3 GB |
| 20 such sites, and nearly all reallocs | 1.8 s, 155 MB | 2.9 s, 1.3 GB | 18 s, 2.2 GB |

Those last two reports are slow because they're long. One has 2.7 million pools (420 MB), and the
other has a row for nearly every realloc (1.8 GB).

## Ignoring sites

`--ignore PREFIX` is for sites that you can't edit, such as a library's. Give it once for each prefix:

    tmp/arenas --ignore libc.so --ignore ld-linux app.trace

A site is ignored if its label in the trace begins with any of them, byte for byte, so case matters
and there are no wildcards. A prefix may match no site, but can't be empty. Write one that begins
with a dash as `--ignore=-x`.

An ignored site has no section and no proposal, and is no candidate for `--split`. Its blocks stay
on the heap, and still count in the report's first line and in both rows of totals. The other sites'
verdicts don't change. One line stands for all the ignored sites:

    Ignored 2 sites, with 5 blocks

The report only names an ignored site where a realloc crosses between it and one of the plan's
allocators:

      new_buffer (pool) to libc.so+10 (heap): 2 blocks, first at line 2

The heap's realloc must never get that pool's block, and the totals assume that you can change the
realloc. If you can't, leave the other site on the heap. Ignore it too to see the plan without it.

Ignored sites are still read and judged, so a run takes about the same time and memory.

## The trace

Each line is one event. Blank lines, and lines that begin with `#`, are skipped.

    begin OPERATION
    alloc ADDRESS SIZE SITE
    realloc OLD_ADDRESS ADDRESS SIZE SITE
    free ADDRESS
    end OPERATION

A size is decimal, and an address is decimal or hex with `0x`. A label runs to the end of its line.
Operations have to nest, and a block belongs to the innermost. In C, a line can come from
`fprintf(trace, "alloc %p %zu %s:%d\n", p, size, __FILE__, __LINE__)`.

In C, a realloc to size 0 may free its block and return null. So a realloc whose new address and size
are both 0 means just `free OLD_ADDRESS`, though it needs a label. Any other block at address 0 is
refused, so leave failed allocations out.

A killed program may leave its last line unfinished. A last line with no line feed is still read, but
unless it's blank or a comment, the report warns of it. So does a refusal of that line.

    Line 4 has no line feed, so it may be cut off: if it is, delete it

## The figures

- A heap call is an allocation or a free, and a realloc is one of each. A stack, pool or arena costs
  two calls, for its one buffer.
- What an allocator "takes" is the buffer that it needed in the replay, with blocks aligned to 16
  bytes. "Extra" compares that with the site's peak of requested bytes, or for a split's pool, with
  its own blocks' peak. The heap's own overhead isn't in the trace, so the real difference is likely
  to be smaller.
- Each site's figures are for an allocator of its own. For the totals, the blocks that stay on the
  heap are replayed again together, and so are the arena's sites, which share it. Every buffer is
  held for the whole run.

## Limits

- Operations of one name that run side by side look nested. If the report has a "Found" line, use no
  arena unless they really nest.
- The allocator of a block from before the trace is unknown. `--mid-run` skips every free of an
  address that has no live block, so it skips a double free too.
- Proposals take no account of memory, and their buffers fit only the traced run. A site that never
  frees, or an operation that never ends, may outgrow them.
- A trace that's cut off just after a line feed looks whole.

## How far it's checked

The program judges and replays each site as the trace is read ([src/study.stet](src/study.stet)
lists its stages). A plain version, in [src/plain](src/plain), holds the whole trace in memory, and
is there for tests to compare with. Two files say what the proofs mean:
[src/ledger.stet](src/ledger.stet) turns a trace's lines into blocks, reallocs and operations, and
[src/rules.stet](src/rules.stet) says when a verdict, a split or a warning on those is right.

### Proved, of the code that runs

These rules are proved of the results that the report is written from. For a trace of over 256 KB,
as most real ones are, they rely on some steps that are [only tested](#where-the-proofs-stop).

- A stack is proposed only if every observed free at its site is last in, first out, a pool only if
  all sizes are equal, and an arena only if every block is freed before its operation ends. That
  holds in each site's section and in the plan.
- A pattern is rejected exactly when some block spoils it, and the count of spoilers is exact. Each
  rejection has at least one example. Every example is a block of that site, is true in all that it
  records, and cites a line that breaks the pattern.
- A site gets a proposal just when it isn't ignored, and some pattern fits and has fewer heap calls
  than the site has now. Counting those calls is only tested.
- A pool's block size is that of all the site's blocks. The operations that are said to release an
  arena are just those that own the site's blocks.
- A site is ignored just when its label begins with one of the prefixes, and then no stack, pool or
  arena in the plan takes its blocks, including a split's pool.
- Marking a site as ignored changes no site's three verdicts or their figures. That a whole run
  gives the same figures with and without `--ignore` is only tested.
- Apart from the splits, the plan has just the sites' proposals. No two sites share a stack or a
  pool, and all those with an arena share it. No block is given to two of the plan's allocators.
- There are at most N splits, and none without `--split`. Each is at a site with no proposal, saves
  work, and has the exact count of that site's blocks of its size, and of their heap calls.
- The splits are listed best first. A candidate that would save work is only left out if there are N
  splits, and each saves more, or as much with a first block that's no later.
- Every realloc that would move a block into or out of one of the plan's allocators, including a
  split's pool, has a warning with both its sites, even if one is ignored. So has every one that
  brings an unknown block into one, with its new site. No other realloc is warned of. Each warning
  has the exact count of its reallocs and the line of the first, and they're in the order of those
  lines.
- There's a "Found" warning just when an operation that may own blocks begins while one of its name
  is open. It has the exact count of those, and the line of the first.
- The names of sites and operations are the trace's own, and the counts of blocks, operations and
  skipped frees are exact.
- Each free is matched to the live block at its address, and each block to its site and its operation.
- A trace with a faulty line gets no advice, and a refusal names the first such line.
- A line is said to be possibly cut off just when it's the last, has no line feed, and isn't blank or
  a comment. A refusal says so just when it's of that line.
- The fast line reader (the scanner) reads every line as the simple one (the parser) does. Neither
  can crash, short of four billion different labels.
- The stack, the pool and the arena that are used for replays keep the blocks that they hold apart,
  and inside their buffers. A pool only grows when it's full.

The first two of those are also proved of the plain version, once its trace has been read, apart from
the count and the cited line.

### Where the proofs stop

- **Bytes.** No peak, total or buffer size in the report is proved. The allocators are, but that
  they're given the right blocks at the right times is partly checked as it runs, and otherwise
  tested.
- **Skipped frees.** When `--mid-run` skips a free, nothing is known of that block. So it spoils no
  pattern, and it's taken to be in none of the plan's allocators.
- **Reading.** Any pipe, or a file of up to 256 KB, is proved to be cut at line feeds, with none of
  the bytes that were read lost or repeated. The reads themselves, finding the end, skipping a
  byte-order mark and cutting a larger file into parts are only tested.
- **Sharing out the work.** A trace of over 256 KB is dealt out to the cores in pieces, unless it
  comes through a pipe to one core. Each stage is proved for what it's given, and the pieces are
  proved to be matched in order. That the cores hand everything on unchanged is tested, and partly
  checked as it runs.
- **The options.** That the command line is turned into the right settings is only tested.
- **The format.** The proofs take a line to mean what the parser says. That it follows the format
  above is only tested, including that a realloc to address 0 and size 0 is a free.
- **The report.** The words that are printed are only tested. That includes the allocators' names in
  a realloc's warning.
- **Crashes.** Apart from the scanner's and the parser's, the proofs are about runs that don't
  crash. Some rely on the checks below, and it's only tested that no trace fails one.
- **Time.** The proofs don't say how long a run takes. The tables of addresses and labels have
  randomly salted hashes, and it's only tested that a trace can't be written to crowd them.

### Checked on every run

The program stops, and gives no advice, unless:

- every piece of the input has been matched when the cores stop;
- the judge gets each run of events once and in turn, each site's events in order, and as many
  events as were matched;
- each new block's number is free, each freed one is live, and each operation ends at most once;
- a site's own stack, pool or arena still holds each block when that's freed;
- a split's pool only gets blocks of its size, and still holds each one that's freed before its last
  is allocated;
- the heap's replay leaves out as many calls as the splits' blocks have;
- the shared arena has no more live blocks when an operation ends than when it began. That's only a
  count, as this replay doesn't know which block a free is of.

### Only tested

These are compared with the plain version on generated traces: all counts of bytes and of blocks
never freed, those of calls apart from a split's, the choice among patterns that fit, which examples
are listed, the usual size in a tie, and the reason for a refusal. That's done with the trace cut at
random places (the one `tested claim`), with the cores taking their turns in random orders, with
reads that fail, and through the command itself, with its options. The plain version's figures are
compared with a slow model in turn.

Other tests look up each line that a report cites in its trace, work out the "Found" line and the
reallocs' rows from the trace and the printed plan, and cut a trace at each byte of its last line.
One studies each trace with and without `--ignore`, and checks that the totals as traced and the other
sites' findings are the same. Another checks that writing frees as reallocs to size 0 changes nothing.
The rest of the wording has example tests. Scripts run 4.4 million events, a million reallocs among
500 sites, a plan of 80,000 splits, 100,000 sites with 9,000 prefixes, and 600,000 operations inside
one another through the built program.
`PROGRAM=tmp/arenas slow/busy_server.sh` checks the report on the busy server's trace.
