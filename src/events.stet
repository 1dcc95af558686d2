// A run of a trace's events, with each free matched to its block. The later stages of a study can
// take these to be consistent.

// Operations are numbered from 1, and this owns the blocks that none of them does.
pub const no_operation: u32 = 0

// A block's size. For a free, every bit is flipped, which makes it negative.
pub type SignedSize = Int where ~(1 << 56) <= it <= 1 << 56

// An allocation or a free. A realloc is one of each, on the same line.
pub data Event {
  signed_size: SignedSize = 0,
  site: u32 = 0,
  block: u32 = 0,
  line: u32 = 0,              // This counts on from the run's `lines_before`.
  owner: u32 = no_operation,  // The innermost open operation, of those that may own blocks.
}

// Where an operation that may own blocks begins or ends.
pub data Mark { operation: u32, name: u32, is_end: Bool, line: u32, events_before: Size }

// Sites are dealt out by their numbers to this many shares, which can be judged at the same time.
pub const share_count = 2

// Where a site's events are, once they're sorted.
pub data Group { site: u32, start: u32, count: u32 }

// The sorted events have this many spare ones after them, so that a loop can look ahead.
pub const events_ahead = 12

pub data Run {
  lines_before: Size = 0,
  line_count: Size = 0,
  // The list is used again for later runs, so only its first `count` events are this one's.
  events: List<Event> = [],
  count: Size = 0,
  marks: List<Mark> = [],
  site_limit: Size = 0,  // Every site's number is below this.
  block_limit: Size = 0,
  // The same events again, once they've been sorted by site.
  by_site: List<Event> = [],
  groups: [List<Group>; share_count] = [[]; share_count],
}

pub inline fn Run.add(edit self, event: Event) {
  @events[@count] = event
  @count += 1
}

pub spec fn of_site(events: [Event], site: Int) -> [Event] {
  events.filter(event => event.site == site)
}

pub spec fn Run.events_of(self, site: Int) -> [Event] { of_site(@events.first_items(@count), site) }

// Each site that has events has one group, in its own share, and that has just those, in order.
pub spec fn Run.is_sorted(self) -> Bool {
  (every share, groups in @groups {
    every at, group in groups {
      group.site % share_count == share
        and group.start + group.count <= @by_site.size
        and @by_site[group.start..group.start + group.count] == @events_of(group.site)
        and every earlier in 0..at { groups[earlier].site != group.site }
    }
  })
    and every site: u32 {
      @events_of(site).is_empty() or any group in @groups[site % share_count] { group.site == site }
    }
}
