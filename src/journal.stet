// Keeps every block of a trace, for `--split`. Which sites may be split isn't known until the end,
// and nor is which of their sizes get pools.
import ./events { Event, Run }
import ./results { Line, unseen }

pub data Life { size: Size, allocated_at: Line, freed_at: Line = unseen }

// Where a block is kept.
data Place { site: u32? = none, index: Size = 0 }

pub type Journal {
  pub readonly sites: List<List<Life>> = [],  // Each one's blocks, oldest first.
  places: List<Place> = [],                   // For each number, the latest block that had it.
}

pub fn Journal.new() -> Journal { Journal {} }

inline fn Journal.add_event(edit self, event: Event, lines_before: Size) {
  line = lines_before + event.line
  edit lives = @sites[event.site]
  edit place = @places[event.block]
  if event.signed_size >= 0 {
    place = Place { site: event.site, index: lives.size }
    lives.push(Life { size: event.signed_size, allocated_at: line })
  } else {
    if place.site != event.site { panic("a freed block is its site's") }
    lives[place.index].freed_at = line
  }
}

pub fn Journal.add(edit self, run: Run) {
  @sites.grow_to(run.site_limit, [])
  @places.grow_to(run.block_limit, Place {})
  for event in run.events[..run.count] { @add_event(event, run.lines_before) }
}
