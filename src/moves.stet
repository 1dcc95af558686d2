// Counts the reallocs that move a block from one source to another. Which of those cross allocators
// isn't known until the plan is made, so every route that's taken is counted.
import ./results {
  Crossing, Finding, Line, Pattern, Proposal, Route, Settings, Source, Split, before_trace,
}
import ./rules {
  Realloc, are_separate, crosses, have_sources, holds, is_plan_for, is_traffic, rerouted, source_of,
  warns_of,
}

// How many reallocs take a route, and where the first is.
pub data Traffic { count: Int, first_at: Line }

// The routes are in the order of their first reallocs.
pub type Moves = Map<Route, Traffic>

spec fn are_moves_of(moves: Moves, reallocs: [Realloc]) -> Bool {
  opaque
  entries = moves.entry_list()
  (every realloc in reallocs {
    realloc.route.from == realloc.route.to or moves.has(realloc.route)
  })
    and every at, entry in entries {
      entry.key.from != entry.key.to
        and is_traffic(entry.key, entry.value.count, entry.value.first_at, reallocs)
        and every earlier in 0..at { entries[earlier].value.first_at < entry.value.first_at }
    }
}

spec fn are_in_order(reallocs: [Realloc]) -> Bool {
  every at, realloc in reallocs {
    every earlier in 0..at { reallocs[earlier].line < realloc.line }
  }
}

pub spec fn have_known_sites(reallocs: [Realloc], site_count: Int) -> Bool {
  every realloc in reallocs {
    (realloc.route.from.number < site_count or realloc.route.from == before_trace)
      and realloc.route.to.number < site_count
  }
}

inline fn count(edit moves: Moves, realloc: Realloc, earlier: ProofOnly<List<Realloc>>) {
  proved require are_moves_of(moves, earlier)
  proved require every other in earlier { other.line < realloc.line }
  claim are_moves_of(moves, earlier + [realloc])

  Realloc { route, line, .. } = realloc
  if route.from == route.to { return }
  moves.get_or_insert(route, Traffic { count: 0, first_at: line }).count += 1
}

// Returns each split's source, by its site and its size.
fn sources_of(splits: [Split], site_count: Size) -> Map<(u32, Size), Source> {
  require site_count + splits.size <= before_trace.number
  claim every site: u32 {
    every size: Size {
      (result.get((site, size))?.number else site)
        == source_of(site, size, site_count, splits).number
    }
  }

  var sources = Map<(u32, Size), Source>()
  for at, split in splits {
    invariant every site: u32 {
      every size: Size {
        if splits[..at].find_where(one => holds(one, site, size)) is some(found) {
          sources.get((site, size))?.number == site_count + found
        } else {
          not sources.has((site, size))
        }
      }
    }

    _ = sources.get_or_insert((split.site, split.size), Source.of_split(at, site_count))
  }

  sources
}

// Counts reallocs that were kept whole, now that the splits are known.
fn of_reallocs(reallocs: [Realloc], site_count: Size, splits: [Split]) -> Moves {
  spec routed = reallocs.map(realloc => rerouted(realloc, site_count, splits))
  proved require are_in_order(reallocs)
  claim have_sources(splits, site_count) and are_moves_of(result, routed)

  sources = sources_of(splits, site_count)
  var moves: Moves = Map()
  for at, realloc in reallocs {
    invariant are_moves_of(moves, routed[..at])

    Route { from, to } = realloc.route
    route = Route {
      from: sources.get((from.number, realloc.old_size)) else from,
      to: sources.get((to.number, realloc.new_size)) else to,
    }

    count(edit moves, Realloc { ..realloc, route }, proof_only(routed[..at]))
  }

  moves
}

// The kind of allocator that a source's blocks have, or none if it's the heap or unknown.
fn pattern_of(source: Source, findings: [Finding]) -> Pattern? {
  match source.origin(findings.size) {
    :before_trace => none
    :site(site) => findings[site].proposal
    :split(_) => :pool
  }
}

// Whether two different sources with these patterns have the same allocator.
fn are_together(one: Pattern?, other: Pattern?) -> Bool {
  one == other and (one is none or one == :arena)
}

spec fn is_apart(route: Route, findings: [Finding]) -> Bool {
  opaque
  (from, to) = (findings.get(route.from.number), findings.get(route.to.number))
  if route.from == before_trace { return to is none or to?.proposal is not none }
  route.from != route.to
    and not (from is some(one) and to is some(other) and are_together(one.proposal, other.proposal))
}

fn crossings_among(
  moves: Moves,
  findings: [Finding],
  plan: ProofOnly<List<Proposal>>,
  splits: ProofOnly<List<Split>>,
  reallocs: ProofOnly<List<Realloc>>,
) -> List<Crossing> {
  spec routed = reallocs.map(realloc => rerouted(realloc, findings.size, splits))
  require findings.size <= before_trace.number
  proved require are_moves_of(moves, routed) and have_known_sites(reallocs, findings.size)
  proved require is_plan_for(plan, findings)
    and are_separate(splits, findings)
    and (splits.is_empty() or have_sources(splits, findings.size))
  claim warns_of(result, reallocs, findings.size, plan, splits)

  prove every at, realloc in reallocs {
    crosses(realloc, plan, splits) == is_apart(routed[at].route, findings)
  }

  spec entries = moves.entry_list()
  var found = List<Crossing>()
  for at in 0..moves.size {
    invariant every entry in entries[..at] {
      if is_apart(entry.key, findings) {
        any crossing in found { crossing.route == entry.key }
      }
    }

    invariant every row, crossing in found {
      is_apart(crossing.route, findings)
        and is_traffic(crossing.route, crossing.count, crossing.first_at, routed)
        and (every earlier in 0..row { found[earlier].first_at < crossing.first_at })
        and every later in at..entries.size { crossing.first_at < entries[later].value.first_at }
    }

    (route, traffic) = (moves.key_at(at), moves.value_at(at))
    (from, to) = (pattern_of(route.from, findings), pattern_of(route.to, findings))
    if not are_together(from, to) {
      found.push(Crossing { route, count: traffic.count, first_at: traffic.first_at })
    }
  }

  found
}

// What's kept of a trace's reallocs until the plan is made. They're counted as they come, which
// takes no memory for each. But if sites may be split, their routes aren't known yet.
pub type ReallocLog = counted(Moves) | whole(List<Realloc>)

pub spec fn ReallocLog.has_just(self, reallocs: [Realloc]) -> Bool {
  opaque
  match self {
    :counted(moves) => are_moves_of(moves, reallocs)
    :whole(kept) => kept == reallocs and are_in_order(reallocs)
  }
}

pub spec fn ReallocLog.suits(self, settings: Settings) -> Bool {
  (self is :counted(_)) == (settings.max_splits is none)
}

pub fn ReallocLog.new(settings: Settings) -> ReallocLog {
  claim result.has_just([]) and result.suits(settings)

  if settings.max_splits is none { :counted(Map()) } else { :whole([]) }
}

pub inline fn ReallocLog.add(edit self, realloc: Realloc, earlier: ProofOnly<List<Realloc>>) {
  proved require @has_just(earlier) and every other in earlier { other.line < realloc.line }
  claim @has_just(earlier + [realloc]) and (self is :counted(_)) == (old self is :counted(_))

  match edit self {
    :counted(moves) => count(edit moves, realloc, earlier)
    :whole(kept) => kept.push(realloc)
  }
}

// Returns the routes whose reallocs cross between the allocators of the plan and its splits.
pub fn ReallocLog.into_crossings(
  take self,
  findings: [Finding],
  plan: ProofOnly<List<Proposal>>,
  splits: [Split],
  reallocs: ProofOnly<List<Realloc>>,
) -> List<Crossing> {
  proved require @has_just(reallocs) and have_known_sites(reallocs, findings.size)
  proved require is_plan_for(plan, findings) and are_separate(splits, findings)
  proved require self is :whole(_) or splits.is_empty()
  claim warns_of(result, reallocs, findings.size, plan, splits)

  moves = match take self {
    :counted(counted) => counted
    :whole(kept) => of_reallocs(kept, findings.size, splits)
  }

  crossings_among(moves, findings, plan, proof_only(splits), reallocs)
}
