# Notes

## Open questions
None.

## Rules that must always hold
1. I'm never told to use a stack where a block was freed while a newer one from its site was live.
2. I'm never told to use an arena where a block outlives its operation, or has none.
3. I'm never told to use a pool for blocks that differ in size.
4. Every rejected pattern points me to a line of my trace that really breaks it, and a pattern that
   nothing breaks is never rejected.
5. Every byte total is measured by replaying my trace, in allocators that never give the same memory
   to two live blocks.
6. A trace that's malformed or contradicts itself is refused at the faulty line, and gets no advice.
7. If following the plan would have a realloc in my trace move a block from one allocator to
   another, the report names both sites and both allocators. That includes `--split`'s pools, and
   the sites that `--ignore` leaves out.
8. Every such warning is true: its count is exact, and its line is the first realloc that moves a
   block from that site and allocator, or from before the trace, to the other.
9. Each block of my trace has exactly one allocator under the plan, and a split's pool holds only
   its own site's blocks of its one size.
10. No candidate that `--split` leaves out would save more than one that it chooses.
11. The plan never puts an ignored site's block in a stack, a pool or the arena.
12. Ignoring a site changes neither the totals as traced, nor any other site's three verdicts and
    their figures.
13. If an operation that can own blocks begins inside one of its name, the report says so.
14. Every realloc that brings an unknown block into one of the plan's allocators is listed.

## Other rules
- A block belongs to the innermost operation that's open when it's allocated, or with `--operation`,
  the innermost of that name. Operations have to nest, and a trace where two of different names
  overlap is refused. Those of one name are always read as nested.
- Each site has a stack of its own, and a site that frees nothing fits one.
- Nested operations share one arena, which goes back to where it was when an operation began. The
  report names three that release it, and counts the rest.
- A pattern is proposed however much memory it takes.
- `--mid-run` refuses an `end` without its `begin`.
- A last line with no line feed is warned of even if it ends in a carriage return.
- Freeing address 0 or `(nil)` does nothing, and a realloc from it is an allocation. Allocating at it
  is an error. A realloc to address 0 and size 0 is just a free, but its label has to be UTF-8 too.
- A realloc frees the old block first, so only a stack's top block can be reallocated. The new block
  belongs to the realloc's site and operation. That it's at another site spoils no pattern.
- `--split N` takes its candidates from the sites that have no proposal and aren't ignored: one for
  each exact size, including 0. A candidate saves its blocks' heap calls less two, and has to save at
  least one. In a tie, the one whose first block comes earlier wins.
- `--split` refuses a number of 2^63 or more as out of range, as `--spoilers` does.
- A split's pools come first in the plan, best first, and are in the same order under their site.
  The site keeps its three verdicts and their figures. If nothing is split, the option changes
  nothing.
- Under the plan, a block is in its site's own stack or pool, a split's pool, the shared arena or
  the heap. A realloc crosses when its old block and its new one have different ones, even within a
  site. One from address 0 has no old block, and doesn't cross. One whose free `--mid-run` skips
  crosses unless its new block is on the heap.
- Reallocs that cross are listed after the plan, with one row for each old site and allocator and
  new site and allocator, in the order of their first lines. All the sizes that a split site leaves
  on the heap count together. All rows are listed, whatever `--spoilers` says.
- `--ignore` compares a prefix with the label's bytes in the trace, before the report replaces any
  control characters. A prefix may end inside a character. An empty one is a bad option.
- The report's opening lines go in this order: the first, "Skipped", "Ignored", "Found", "Line".
- The "Ignored" line counts each site once, and is left out if no site is ignored.
- A realloc's warning names an ignored site, and the plan keeps the other site's allocator.
- An ignored site's lines are checked like any others, so a fault in one refuses the trace.
- A trace may stop inside an operation. A block of that operation that's still live spoils an arena,
  as nothing shows that it dies in time.
- A pool's spoilers are the blocks that differ from the commonest size, which in a tie is the first.
- Spoilers are listed oldest block first, and sites are listed with the most heap calls first.
- A size may be up to 2^56 bytes, and a trace's sizes may add up to 2^62, so that no total overflows.
- Labels have to be UTF-8, and the report replaces their control characters.
- `--operation` with a name that the trace doesn't have is an error.
- A file of over 256 KB is read only as far as it went when it was opened. If it shrinks meanwhile,
  it counts as unreadable.
