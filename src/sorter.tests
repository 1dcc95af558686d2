type Site = u32 where it < 5

test "a run is sorted into a group for each site that it has" (runs: List<List<Site>>) {
  var sorter = Sorter.new(), run = Run { site_limit: 5 }
  for sites in runs {
    run.events = List.filled_by(sites.size, line => Event { site: sites[line], line: u32(line) })
    run.count = sites.size
    sorter.sort(edit run)
    for share, groups in run.groups {
      events = run.events.filter(event => event.site % share_count == share)
      expect groups.map(group => (group.site, copy run.by_site[group.start..][..group.count]))
        == events.group_by(event => event.site).map((site, of_site) => (site, of_site))
    }
  }
}
