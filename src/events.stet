// A run of a trace's events, with each free matched to its block. The later stages of a study can
// take these to be consistent.
import ./results { Line }

// Operations are numbered from 1, and this owns the blocks that none of them does.
pub const no_operation: u32 = 0

// An allocation or a free. A realloc is one of each, on the same line.
pub data Event {
  // The block's size. For a free, every bit is flipped, which makes it negative.
  signed_size: Int = 0,
  site: u32 = 0,
  block: u32 = 0,
  line: u32 = 0,              // This counts on from the run's `lines_before`.
  owner: u32 = no_operation,  // The innermost open operation, of those that may own blocks.
}

// Where an operation that may own blocks begins or ends.
pub data Mark { operation: u32, name: u32, is_end: Bool, line: u32, events_before: Size }

pub data Group { site: u32, start: u32, end: u32 }

pub data Run {
  lines_before: Line = 0,
  line_count: Int = 0,
  // The list is used again for later runs, so only its first `count` events are this one's.
  events: List<Event> = [],
  count: Size = 0,
  marks: List<Mark> = [],
  site_limit: Size = 0,  // Every site's number is below this.
  block_limit: Size = 0,
  // The same events again, once they've been sorted by site.
  by_site: List<Event> = [],
  groups: List<Group> = [],
}

pub inline fn Run.add(edit self, event: Event) {
  @events[@count] = event
  @count += 1
}

// Sorts runs by site, which lets a site's events be judged together, with its state at hand and its
// branches predictable. `counts` has a zero for each site, between calls.
pub type Sorter { counts: List<u32> = [], sites: List<u32> = [] }

pub fn Sorter.new() -> Sorter { Sorter {} }

// The groups are in the order of their first events, and each one's events stay in order.
pub fn Sorter.sort(edit self, edit run: Run) {
  @counts.grow_to(run.site_limit, 0)
  @sites.grow_to(run.site_limit + 1, 0)
  run.by_site.grow_to(run.count, Event {})
  events = run.events[..run.count]
  edit counts = @counts[..]
  edit sites = @sites[..]
  edit by_site = run.by_site[..]

  var site_count = 0
  for event in events {
    count = counts[event.site]
    counts[event.site] = count + 1
    sites[site_count] = event.site
    site_count += Int(count == 0)
  }

  run.groups.clear()
  var start: u32 = 0
  for site in sites[..site_count] {
    end = start + replace(edit counts[site], start)
    run.groups.push(Group { site, start, end })
    start = end
  }

  for event in events {
    at = counts[event.site]
    by_site[at] = event
    counts[event.site] = at + 1
  }

  for site in sites[..site_count] { counts[site] = 0 }
}
