// Sorts runs by site, which lets a site's events be judged together, with its state at hand and its
// branches predictable.
import ./events { Event, Group, Run, events_ahead, of_site, share_count }

pub type Sorter { counts: List<u32> = [], sites: List<u32> = [] }
  claim every count in @counts { count == 0 }

pub fn Sorter.new() -> Sorter { Sorter {} }

// The list has each site whose count isn't 0, once.
spec fn lists_sites(sites: [u32], counts: [u32]) -> Bool {
  (every at, site in sites {
    site < counts.size and counts[site] > 0 and every earlier in 0..at { sites[earlier] != site }
  })
    and every site, count in counts {
      count == 0 or any listed in sites { listed == site }
    }
}

spec fn are_counts_of(counts: [u32], events: [Event]) -> Bool {
  (every event in events { event.site < counts.size })
    and every site, count in counts { count == of_site(events, site).size }
}

// Counts each site's events, lists the sites as they come, and returns how many there are.
inline fn count_sites(events: [Event], edit counts: [u32], edit sites: [u32]) -> Size {
  proved require every count in counts { count == 0 }
  claim are_counts_of(counts, events)
    and result <= sites.size
    and lists_sites(sites[..result], counts)

  var site_count: Size = 0
  for event in events {
    count = counts[event.site]
    counts[event.site] = count + 1
    sites[site_count] = event.site
    site_count += Int(count == 0)
  }

  site_count
}

type Groups = [List<Group>; share_count]

// The groups are of different sites of this share, and have their counts.
spec fn are_groups_of(groups: [Group], share: Int, counts: [u32]) -> Bool {
  every at, group in groups {
    group.site % share_count == share
      and group.site < counts.size
      and group.count == counts[group.site]
      and group.count > 0
      and every earlier in 0..at { groups[earlier].site != group.site }
  }
}

spec fn has_group(shares: Groups, site: Int) -> Bool {
  site >= 0 and any group in shares[site % share_count] { group.site == site }
}

inline fn make_groups(sites: [u32], counts: [u32], edit shares: Groups) {
  proved require lists_sites(sites, counts)
  claim every share, groups in shares { are_groups_of(groups, share, counts) }
  claim every site in sites { has_group(shares, site) }

  for edit groups in shares { groups.clear() }
  for at, site in sites {
    invariant every share, groups in shares {
      are_groups_of(groups, share, counts) and every group in groups { sites[..at].has(group.site) }
    }

    shares[site % share_count].push(Group { site, start: 0, count: counts[site] })
  }
}

// The sites that are placed have rooms that end by `end`, and don't overlap.
spec fn are_apart(starts: [u32], counts: [u32], placed: SpecSet<Int>, end: Int) -> Bool {
  starts.size == counts.size and every site in 0..counts.size {
    if placed.has(site) {
      counts[site] > 0 and starts[site] + counts[site] <= end and every other in 0..counts.size {
        other == site
          or not placed.has(other)
          or starts[other] + counts[other] <= starts[site]
          or starts[site] + counts[site] <= starts[other]
      }
    } else {
      starts[site] == counts[site]
    }
  }
}

// Gives each group its start, which also takes the place of its site's count. A share's groups lie
// together.
inline fn place_groups(edit shares: Groups, edit starts: [u32]) {
  spec counts = old starts
  proved require every share, groups in shares { are_groups_of(groups, share, counts) }
  proved require every site, count in counts { count == 0 or has_group(shares, site) }
  claim are_rooms(starts, counts)
  claim every share, groups in shares {
    are_groups_of(groups, share, counts)
      and every group in groups { group.start == starts[group.site] }
  }

  claim every site, count in counts { count == 0 or has_group(shares, site) }

  var start: u32 = 0
  spec var placed = SpecSet<Int>()
  for share in 0..share_count {
    for at in 0..shares[share].size {
      invariant are_apart(starts, counts, placed, start)
        and is_placed_to(share, at, shares, old shares, starts, placed)

      edit group = shares[share][at]
      (group.start, starts[group.site]) = (start, start)
      start += group.count
      spec placed = placed.with_key(group.site)
    }
  }
}

// Only the groups before this one have been placed.
spec fn is_placed_to(
  share: Int,
  at: Int,
  shares: Groups,
  before: Groups,
  starts: [u32],
  placed: SpecSet<Int>,
) -> Bool {
  every number, groups in shares {
    groups.size == before[number].size and every index, group in groups {
      is_done = number < share or (number == share and index < at)
      group.site == before[number][index].site
        and group.count == before[number][index].count
        and placed.has(group.site) == is_done
        and (not is_done or starts.get(group.site) == group.start)
    }
  }
}

// The sites that have events have rooms that don't overlap.
spec fn are_rooms(starts: [u32], counts: [u32]) -> Bool {
  starts.size == counts.size and every site, count in counts {
    if count == 0 {
      starts[site] == 0
    } else {
      every other in 0..counts.size {
        other == site
          or counts[other] == 0
          or starts[other] + counts[other] <= starts[site]
          or starts[site] + count <= starts[other]
      }
    }
  }
}

// Each site's room has its events from `starts` up to `ends`.
spec fn are_filled(by_site: [Event], starts: [u32], ends: [u32], events: [Event]) -> Bool {
  ends.size == starts.size and every site, start in starts {
    own = of_site(events, site)
    ends[site] == start + own.size and every at, event in own { by_site.get(start + at) == event }
  }
}

inline fn deal_out(
  events: [Event],
  edit ends: [u32],
  edit by_site: [Event],
  counts: ProofOnly<List<u32>>,
) {
  proved require are_counts_of(counts, events) and are_rooms(ends, counts)
  claim are_filled(by_site, old ends, ends, events)

  for done, event in events {
    // Each room has its site's events so far, and can't run over into the next.
    invariant are_filled(by_site, old ends, ends, events[..done])

    prove every site in 0..counts.size {
      of_site(events[..done], site).size + Int(site == event.site) <= counts[site]
    }

    at = ends[event.site]
    by_site[at] = event
    ends[event.site] = at + 1
  }
}

// A share's groups are in the order of their first events.
pub fn Sorter.sort(edit self, edit run: Run) {
  claim run.is_sorted()
  claim run == Run { ..old run, by_site: run.by_site, groups: run.groups }

  @counts.grow_to(run.site_limit, 0)
  @sites.grow_to(run.site_limit + 1, 0)
  run.by_site.grow_to(run.count + events_ahead, Event {})
  events = run.events[..run.count]
  site_count = count_sites(events, edit @counts, edit @sites)
  sites = @sites[..site_count]
  spec counts = @counts
  make_groups(sites, @counts, edit run.groups)
  place_groups(edit run.groups, edit @counts)
  deal_out(events, edit @counts, edit run.by_site, proof_only(counts))
  for site in sites { @counts[site] = 0 }
}
