# Notes

## Open questions
- **Which operation is a block's, when operations nest?** We take the innermost one that's open when
  the block is allocated, as that's the strictest reading. `--operation` lets the user choose an
  outer one.
- **May operations overlap without nesting,** as on several threads? We refuse such a trace. Nothing
  in it says which operation a block belongs to, and a wrong guess could propose an unsafe arena.
- **Last in, first out among which blocks?** Among those of one call site, which gets a stack of its
  own. We don't look for sites that could share one.
- **Does a site that frees nothing fit a stack?** Yes, as no observed free is out of order. The
  report says how many of a site's blocks were never freed.
- **Should a realloc at another site spoil a pattern?** Here it doesn't, as it counts as a free. So
  a site can get a pool of 16-byte blocks though another site grows them, and that realloc has to be
  rewritten as an allocation, a copy and a free. The report could reject that, or warn of it.
- **Should `--mid-run` accept a trace that starts inside an operation?** We refuse its `end`. If
  that were skipped, the blocks before it would have no operation, and spoil their sites' arenas.
- **Is a last line with no line feed whole?** We take it to be. If the traced program was killed in
  the middle of a label, that makes a site of its own. The line could be refused or dropped instead.
- **Should nested operations each have an arena?** We plan one for all of them, which goes back to
  where it was when an operation began. The report names three that release it, and counts the rest.
- **Is there a limit to the extra memory that's worth it?** We propose a pattern however much it
  takes, and show the amount.

## Rules that must always hold
1. I'm never told to use a stack where a block was freed while a newer one from its site was live.
2. I'm never told to use an arena where a block outlives its operation, or has none.
3. I'm never told to use a pool where the blocks differ in size.
4. Every rejected pattern points me to a line of my trace that really breaks it, and a pattern that
   nothing breaks is never rejected.
5. Every byte total is measured by replaying my trace, in allocators that never give the same memory
   to two live blocks.
6. A trace that's malformed or contradicts itself is refused at the faulty line, and gets no advice.

## Other rules
- Freeing address 0 or `(nil)` does nothing, and a realloc from it is an allocation. Allocating at it
  is an error.
- A realloc frees the old block first, so only a stack's top block can be reallocated. The new block
  belongs to the realloc's site and operation.
- A trace may stop inside an operation. A block of that operation that's still live spoils an arena,
  as nothing shows that it dies in time.
- A pool's spoilers are the blocks that differ from the commonest size, which in a tie is the first.
- Spoilers are listed oldest block first, and sites are listed with the most heap calls first.
- A size may be up to 2^56 bytes, and a trace's sizes may add up to 2^62, so that no total overflows.
- Labels have to be UTF-8, and the report replaces their control characters.
- `--operation` with a name that the trace doesn't have is an error.
- A file of over 256 KB is read only as far as it went when it was opened. If it shrinks meanwhile,
  it counts as unreadable.
