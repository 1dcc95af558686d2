// A run of a trace's events, with each free matched to its block. The later stages of a study can
// take these to be consistent.

// Operations are numbered from 1, and this owns the blocks that none of them does.
pub const no_operation: u32 = 0

// A block's size. For a free, every bit is flipped, which makes it negative.
pub type SignedSize = Int where ~(1 << 56) <= it <= 1 << 56

// An allocation or a free. A realloc is one of each, on the same line.
pub data Event {
  signed_size: SignedSize = 0,
  site: u32 = 0,
  block: u32 = 0,
  line: u32 = 0,              // This counts on from the run's `lines_before`.
  owner: u32 = no_operation,  // The innermost open operation, of those that may own blocks.
}

// Where an operation that may own blocks begins or ends.
pub data Mark { operation: u32, name: u32, is_end: Bool, line: u32, events_before: Size }

// Sites are dealt out by their numbers to this many shares, which can be judged at the same time.
pub const share_count = 2

// Where a site's events are, once they're sorted.
pub data Group { site: u32, start: u32, count: u32 }

// The sorted events have this many spare ones after them, so that a loop can look ahead.
pub const lookahead = 12

pub data Run {
  lines_before: Size = 0,
  line_count: Size = 0,
  // The list is used again for later runs, so only its first `count` events are this one's.
  events: List<Event> = [],
  count: Size = 0,
  marks: List<Mark> = [],
  site_limit: Size = 0,  // Every site's number is below this.
  block_limit: Size = 0,
  // The same events again, once they've been sorted by site.
  by_site: List<Event> = [],
  groups: [List<Group>; share_count] = [[]; share_count],
}

pub inline fn Run.add(edit self, event: Event) {
  @events[@count] = event
  @count += 1
}

// Sorts runs by site, which lets a site's events be judged together, with its state at hand and its
// branches predictable. `counts` has a zero for each site, between calls.
pub type Sorter { counts: List<u32> = [], sites: List<u32> = [] }

pub fn Sorter.new() -> Sorter { Sorter {} }

// A share's groups are in the order of their first events, and each one's events stay in order.
pub fn Sorter.sort(edit self, edit run: Run) {
  @counts.grow_to(run.site_limit, 0)
  @sites.grow_to(run.site_limit + 1, 0)
  run.by_site.grow_to(run.count + lookahead, Event {})
  events = run.events[..run.count]
  edit counts = @counts[..]
  edit sites = @sites[..]
  edit by_site = run.by_site[..]

  var site_count = 0
  for event in events {
    count = counts[event.site]
    counts[event.site] = count + 1
    sites[site_count] = event.site
    site_count += Int(count == 0)
  }

  for edit groups in run.groups { groups.clear() }
  for site in sites[..site_count] {
    run.groups[site % share_count].push(Group { site, start: 0, count: counts[site] })
  }

  var start: u32 = 0
  for edit groups in run.groups {
    for edit group in groups {
      (group.start, counts[group.site]) = (start, start)
      start += group.count
    }
  }

  for event in events {
    at = counts[event.site]
    by_site[at] = event
    counts[event.site] = at + 1
  }

  for site in sites[..site_count] { counts[site] = 0 }
}
