// Keeps every block of a trace, for `--split`. Which sites may be split isn't known until the end,
// and nor is which of their sizes get pools.
import ./events { Event, Run }
import ./results { Line, unseen }
import ./rules { Block }
import ./story { DatedEvent, past_in }

pub data Life { size: Size, allocated_at: Line, freed_at: Line = unseen }

pub spec fn are_lives_of(lives: [Life], blocks: [Block]) -> Bool {
  lives.size == blocks.size and every at, block in blocks {
    lives[at]
      == Life { size: block.size, allocated_at: block.allocated_at, freed_at: block.freed_at }
  }
}

// Where a block is kept.
data Place { site: u32? = none, index: Size = 0 }

pub type Journal {
  pub readonly sites: List<List<Life>> = [],  // Each one's blocks, oldest first.
  places: List<Place> = [],                   // For each number, the latest block that had it.
  pub readonly events: ProofOnly<List<DatedEvent>> = proof_only([]),
}
  claim every site: Size {
    are_lives_of(@sites.get(site) else [], past_in(@events, site).blocks)
  }
  claim every number: u32 {
    if @places.get(number) is some(place) and place.site is some(site) {
      past_in(@events, site).index_of(number) == place.index
    }
  }

pub spec fn Journal.blocks_by_site(self, site_count: Int) -> [List<Block>] {
  range_list(0, site_count).map(site => past_in(@events, site).blocks)
}

pub fn Journal.new() -> Journal { Journal {} }

inline fn Journal.add_event(edit self, event: Event, lines_before: Size) {
  claim @events == old @events + [DatedEvent { event, lines_before }]

  line = lines_before + event.line
  edit lives = @sites[event.site]
  edit place = @places[event.block]
  if event.signed_size >= 0 {
    place = Place { site: event.site, index: lives.size }
    lives.push(Life { size: event.signed_size, allocated_at: line })
  } else {
    if place.site != event.site { panic("a freed block is its site's") }
    lives[place.index].freed_at = line
  }

  @events = proof_only(@events + [DatedEvent { event, lines_before }])
}

pub fn Journal.add(edit self, run: Run) {
  claim @events
    == old @events + run.events.first_items(run.count)
      .map(event => DatedEvent { event, lines_before: run.lines_before })

  @sites.grow_to(run.site_limit, [])
  @places.grow_to(run.block_limit, Place {})
  for event in run.events[..run.count] { @add_event(event, run.lines_before) }
}
