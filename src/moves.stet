// Counts the reallocs that move a block from one source to another. Which of those cross allocators
// isn't known until the plan is made, so every route that's taken has a tally.
import ./results { Crossing, Finding, Line, Pattern, Proposal, Route, Source, Split }
import ./rules { Realloc, crosses, is_plan_for, is_tally, warns_of }

pub data Tally { count: Int, first_at: Line }

// The routes are in the order of their first reallocs.
pub type Moves = Map<Route, Tally>

pub spec fn are_moves_of(moves: Moves, reallocs: [Realloc]) -> Bool {
  opaque
  entries = moves.entry_list()
  (every realloc in reallocs {
    realloc.route.from == realloc.route.to or moves.has(realloc.route)
  })
    and every at, entry in entries {
      entry.key.from != entry.key.to
        and is_tally(entry.key, entry.value.count, entry.value.first_at, reallocs)
        and every earlier in 0..at { entries[earlier].value.first_at < entry.value.first_at }
    }
}

pub inline fn add(edit moves: Moves, realloc: Realloc, earlier: ProofOnly<List<Realloc>>) {
  proved require are_moves_of(moves, earlier)
  proved require every other in earlier { other.line < realloc.line }
  claim are_moves_of(moves, earlier + [realloc])

  Realloc { route, line, .. } = realloc
  if route.from == route.to { return }
  moves.get_or_insert(route, Tally { count: 0, first_at: line }).count += 1
}

// Counts reallocs that were kept whole, now that the splits are known.
pub fn of_reallocs(reallocs: [Realloc], site_count: Size, splits: [Split]) -> Moves {
  var sources = Map<(u32, Size), Source>(), moves: Moves = Map()
  for at, split in splits { sources[(split.site, split.size)] = u32(site_count + at) }
  for realloc in reallocs {
    Route { from, to } = realloc.route
    route = Route {
      from: sources.get((from, realloc.old_size)) else from,
      to: sources.get((to, realloc.new_size)) else to,
    }

    add(edit moves, Realloc { ..realloc, route }, proof_only([]))
  }

  moves
}

// The kind of allocator that a source's blocks have, or none for the heap.
fn pattern_of(source: Source, findings: [Finding]) -> Pattern? {
  if source < findings.size { findings[source].proposal } else { :pool }
}

// Whether two different sources with these patterns have the same allocator.
fn are_together(one: Pattern?, other: Pattern?) -> Bool {
  one == other and (one is none or one == :arena)
}

pub fn crossings(
  moves: Moves,
  findings: [Finding],
  plan: ProofOnly<List<Proposal>>,
  reallocs: ProofOnly<List<Realloc>>,
) -> List<Crossing> {
  proved require are_moves_of(moves, reallocs) and is_plan_for(plan, findings)
  claim warns_of(result, reallocs, plan)

  spec entries = moves.entry_list()
  var found = List<Crossing>()
  for at in 0..moves.size {
    invariant every entry in entries[..at] {
      if crosses(entry.key, plan) {
        any crossing in found { crossing.route == entry.key }
      }
    }

    invariant every row, crossing in found {
      crosses(crossing.route, plan)
        and is_tally(crossing.route, crossing.count, crossing.first_at, reallocs)
        and (every earlier in 0..row { found[earlier].first_at < crossing.first_at })
        and every later in at..entries.size { crossing.first_at < entries[later].value.first_at }
    }

    (route, tally) = (moves.key_at(at), moves.value_at(at))
    (from, to) = (pattern_of(route.from, findings), pattern_of(route.to, findings))
    if not are_together(from, to) {
      found.push(Crossing { route, count: tally.count, first_at: tally.first_at })
    }
  }

  found
}
