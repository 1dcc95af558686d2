# Reviews

## 2027-01-08, at 3cb3e0c

**No bug found.** These were tried on the built program:

- About 28,000 random traces of 5 to 600,000 lines, against a separate model written in Python. Whole
  reports were compared, apart from spacing, from a file and a pipe, with `STET_CORES` from 1 to 8
  and every option. They had ties, sizes from 0 to near 2^56, thousands of sites, nested operations,
  labels that look like events, CR LF, tabs and byte-order marks. None differed.
- The limits on addresses, sizes and their sum, odd options and prefixes (commas, tabs, half a
  character), two faults in one large trace, and each position of a line against the 256 KB cuts.
- A file that's shrunk, appended to, replaced or linked to, standard input that's partly read, a
  pipe that pauses for two minutes or comes a few bytes at a time, a full disk, signals, the same
  trace twice, and a report piped back in.
- Eighteen large shapes, such as 2 million sites, operations nested 2 million deep, 4 million live
  blocks of different sizes and a line of 200 MB. None took over 3 seconds or about 2 GB.

### For the owner to decide

Each of these is what README.md or NOTES.md says will happen, but could hurt a user. In the traces,
` / ` stands for a line feed.

1. **A trace that's cut off inside its last line can get wrong advice, with no warning.** A traced
   program that's killed with output still buffered leaves such a trace. Take
   `alloc 1 8 app.c:12 / alloc 2 8 app.c:12 / free 1 / alloc 3 99 app.c:12`, where nothing is
   proposed. Cut off its last character and line feed, and the report proposes a pool of 8-byte
   blocks for `app.c:12`, which has just asked for 99. It also lists a site `app.c:1` that doesn't
   exist, and exits with 0. Should a last line with no line feed get a warning?
2. **The plan may need an edit to a site that's ignored** (the open question in NOTES.md). With
   `--ignore libc`, `alloc 1 16 new_buffer / realloc 1 2 64 libc.so+10 / alloc 1 16 new_buffer /
   free 1 / free 2` gets a stack for `new_buffer`, and totals that save 2 calls. The report warns of
   the realloc, but that's in code which can't be changed, so the saving can't be had. The ticket
   complains of just such totals. Should that site stay on the heap?
3. **`--mid-run` hides a double free.** `alloc 1 8 a / free 1 / free 1 / alloc 1 8 a / free 1` gets a
   stack, and "Skipped 1 free of blocks that aren't in the trace". Line 3 can't be freeing a block
   from before the trace, as line 1 was given that address. So either the program frees twice or
   the trace has lost an allocation, and rule 6 refuses a trace that contradicts itself. But one of
   the given examples expects a realloc from such an address to be skipped. Should the report count
   these apart?
4. **An arena is proposed however much memory it takes.** Put 100,000 rounds of
   `alloc 1 4096 a / alloc 2 8000 a / free 1 / free 2` between `begin main` and `end main`. The plan
   takes the peak from 12,096 bytes to 1,209,600,000. The figure is printed, but the site can't be
   split, as it has a proposal, though two pools would save nearly as many calls in 12,096 bytes.
5. **An arena is proposed for an operation that's never seen to end.**
   `begin main / alloc 1 8 a / alloc 2 9 a / free 1 / free 2` gets one that's "released at the end of
   'main'". Nothing says that the trace has no such end, so in a longer run the arena may outgrow
   its 32 bytes without limit.

## 2027-01-08, second review, at c3c8392

**No bug found.** This looked where the first review didn't, also on the built program:

- Real traces of CPython (with SQLite and nested operations), Perl, GCC and awk, 3.6 million lines in
  all. A separate script followed each printed plan in buffers of the printed sizes, with and without
  `--split`, `--ignore` and `--operation`. Every buffer was just large enough, no stack or arena was
  misused, and the totals and the realloc warnings were exact.
- A file of 4.5 GB and 322 million lines whose peaks were known beforehand (8 s and 2.3 GB, or 14 s
  and 7.7 GB with `--split`), and a pipe of 4.3 billion lines, whose cited lines were right.
- 10,000 runs, ten at a time, with `STET_CORES` from 2 to 32, of good and faulty traces. None hung,
  or differed from the run on one core.
- A named pipe whose writer comes late, non-blocking input and output, a terminal, a socket, one
  that's reset, closed streams, a fault after which the writer stalls, and low limits on the process.
- Shapes that might take quadratic time, such as 20 million operations inside one, a label of 200 KB
  among 100,000 short ones, 3 million operation names and 2 million listed spoilers. None took over
  2 seconds.

### For the owner to decide

These follow on from the five above.

6. **Concurrent operations with the same name are read as nested, with no warning.** Take
   `begin request / alloc 1 8 a / alloc 2 9 a / free 1 / begin request / end request / free 2 /
   end request`. If line 6 ends the first request, as it may in an event loop, the block from line 3
   outlives it. Yet an arena is proposed. NOTES.md says that overlapping operations are refused, but
   that only happens if their names differ. The format can't tell this from recursion. Should the
   report say when an operation begins inside one of its own name?
7. **With `--mid-run`, a realloc can bring a heap block to a stack with no warning.**
   `realloc 9 1 32 grow / realloc 1 1 64 grow / free 1` gets a stack for `grow`, and only "Skipped 1
   free". Following that hands the stack a block that it never gave out. Put `alloc 9 8 b` first, and
   the crossing is listed. README.md names this gap. Should such a realloc get a row of its own?
8. **`realloc(p, 0)` gets the trace refused, with advice that doesn't help.** In glibc it frees the
   block and returns null. `alloc 0x10 8 a / realloc 0x10 (nil) 0 a / alloc 0x10 8 a / free 0x10` is
   refused with "leave failed allocations out". Leave that line out, and it's refused again, as the
   block is "still live". The line has to be written as a `free`, which nothing says. Should it count
   as one?
9. **A site that never frees is proposed a stack.** `alloc 1 8 a / alloc 2 9 a / alloc 3 70 a` gets
   one of 112 bytes, and 10 of the 165 stacks for CPython are like that. If such a site leaks or caches,
   a longer run overflows the buffer. Its section says "never freed", but its row in the plan doesn't.
10. **Splits are chosen by calls alone, like the arena in 4.** For awk appending to 3,000 strings,
    `--split 50` takes the peak from 4.3 MB to 13 MB, and `--split 100000` takes it to 18.6 GB. The
    figures are printed, and right. Should there be a limit on the extra memory?
