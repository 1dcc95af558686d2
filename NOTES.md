# Notes

## Open questions
None.

## Rules that must always hold
1. I'm never told to use a stack where a block was freed while a newer one from its site was live.
2. I'm never told to use an arena where a block outlives its operation, or has none. If an operation
   that can own blocks begins inside one of its name, and so may not really nest, the report says so.
3. I'm never told to use a pool for blocks that differ in size, or that come from different sites.
4. Every rejected pattern points me to a line of my trace that really breaks it, and a pattern that
   nothing breaks is never rejected.
5. Every byte total is measured by replaying my trace, in allocators that never give the same memory
   to two live blocks.
6. A trace that's malformed or contradicts itself is refused at the faulty line, and gets no advice.
7. Each block of my trace has exactly one allocator under the plan.
8. The report lists just the reallocs that would move a block from one allocator to another under
   the plan, or bring an unknown block into one of the plan's. Each row names the sites and the
   allocators, even a split's pool or an ignored site, and has the exact count and the first line.
9. No candidate that `--split` leaves out would save more than one that it chooses.
10. An ignored site's blocks stay on the heap. Ignoring it changes neither the totals as traced, nor
    any other site's three verdicts and their figures.

## Other rules
Reading a trace:
- Freeing address 0 or `(nil)` does nothing. A realloc from it is just an allocation, so it never
  crosses allocators.
- The label of a realloc to size 0 makes no site, but has to be UTF-8 like any other.
- A last line with no line feed is warned of even if it ends in a carriage return.

Verdicts:
- A realloc frees the old block first, so only a stack's top block can be reallocated. The new block
  belongs to the realloc's site and operation.
- A pool's spoilers are the blocks that differ from the commonest size, which in a tie is the first.
- A trace may stop inside an operation. A block of that operation that's still live spoils an arena,
  as nothing shows that it dies in time.

Options:
- `--operation` with a name that the trace doesn't have is an error.
- `--split` and `--spoilers` refuse a number of 2^63 or more as out of range.
- A candidate for `--split` may be for blocks of 0 bytes, and has to save at least one heap call.
- `--ignore` compares a prefix with the label before the report replaces any control characters. A
  prefix may end inside a character.

The report:
- Its opening lines go in this order: the first, "Skipped", "Ignored", "Found", "Line".
- The "Ignored" line counts each site once, and is left out if no site is ignored.
- The splits' pools come first in the plan, best first, and are in the same order under their site.
- The rows of reallocs are in the order of their first lines. All are listed, whatever `--spoilers`
  says.
- Sites are listed with the most heap calls first, and spoilers with the oldest block first.
- It names three of the operations that release a site's arena, and counts the rest.
- It replaces the control characters in labels.
