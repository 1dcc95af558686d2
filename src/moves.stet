// Counts the reallocs that move a block from one site to another. Which of those cross allocators
// isn't known until the plan is made, so every route that's taken has a tally.
import ./results { Crossing, Line, Pattern, Route }

pub data Tally { count: Int, first_at: Line }

// The routes are in the order of their first reallocs.
pub type Moves = Map<Route, Tally>

pub inline fn add(edit moves: Moves, route: Route, line: Line) {
  if route.from == route.to { return }
  moves.get_or_insert(route, Tally { count: 0, first_at: line }).count += 1
}

// Whether two different sites with these proposals have the same allocator.
fn are_together(one: Pattern?, other: Pattern?) -> Bool {
  one == other and (one is none or one == :arena)
}

pub fn crossings(moves: Moves, proposals: [Pattern?]) -> List<Crossing> {
  moves.filter_map((route, tally) => {
    if are_together(proposals[route.from], proposals[route.to]) { return none }
    Crossing { route, count: tally.count, first_at: tally.first_at }
  })
}
