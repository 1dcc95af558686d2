# Reviews

## 2027-01-08, at 3cb3e0c

**No bug found.** These were tried on the built program:

- About 28,000 random traces of 5 to 600,000 lines, against a separate model written in Python. Whole
  reports were compared, apart from spacing, from a file and a pipe, with `STET_CORES` from 1 to 8
  and every option. They had ties, sizes from 0 to near 2^56, thousands of sites, nested operations,
  labels that look like events, CR LF, tabs and byte-order marks. None differed.
- The limits on addresses, sizes and their sum, odd options and prefixes (commas, tabs, half a
  character), two faults in one large trace, and each position of a line against the 256 KB cuts.
- A file that's shrunk, appended to, replaced or linked to, standard input that's partly read, a
  pipe that pauses for two minutes or comes a few bytes at a time, a full disk, signals, the same
  trace twice, and a report piped back in.
- Eighteen large shapes, such as 2 million sites, operations nested 2 million deep, 4 million live
  blocks of different sizes and a line of 200 MB. None took over 3 seconds or about 2 GB.

### For the owner to decide

Each of these is what README.md or NOTES.md says will happen, but could hurt a user. In the traces,
` / ` stands for a line feed.

1. **A trace that's cut off inside its last line can get wrong advice, with no warning.** A traced
   program that's killed with output still buffered leaves such a trace. Take
   `alloc 1 8 app.c:12 / alloc 2 8 app.c:12 / free 1 / alloc 3 99 app.c:12`, where nothing is
   proposed. Cut off its last character and line feed, and the report proposes a pool of 8-byte
   blocks for `app.c:12`, which has just asked for 99. It also lists a site `app.c:1` that doesn't
   exist, and exits with 0. Should a last line with no line feed get a warning?
2. **The plan may need an edit to a site that's ignored** (the open question in NOTES.md). With
   `--ignore libc`, `alloc 1 16 new_buffer / realloc 1 2 64 libc.so+10 / alloc 1 16 new_buffer /
   free 1 / free 2` gets a stack for `new_buffer`, and totals that save 2 calls. The report warns of
   the realloc, but that's in code which can't be changed, so the saving can't be had. The ticket
   complains of just such totals. Should that site stay on the heap?
3. **`--mid-run` hides a double free.** `alloc 1 8 a / free 1 / free 1 / alloc 1 8 a / free 1` gets a
   stack, and "Skipped 1 free of blocks that aren't in the trace". Line 3 can't be freeing a block
   from before the trace, as line 1 was given that address. So either the program frees twice or
   the trace has lost an allocation, and rule 6 refuses a trace that contradicts itself. But one of
   the given examples expects a realloc from such an address to be skipped. Should the report count
   these apart?
4. **An arena is proposed however much memory it takes.** Put 100,000 rounds of
   `alloc 1 4096 a / alloc 2 8000 a / free 1 / free 2` between `begin main` and `end main`. The plan
   takes the peak from 12,096 bytes to 1,209,600,000. The figure is printed, but the site can't be
   split, as it has a proposal, though two pools would save nearly as many calls in 12,096 bytes.
5. **An arena is proposed for an operation that's never seen to end.**
   `begin main / alloc 1 8 a / alloc 2 9 a / free 1 / free 2` gets one that's "released at the end of
   'main'". Nothing says that the trace has no such end, so in a longer run the arena may outgrow
   its 32 bytes without limit.
