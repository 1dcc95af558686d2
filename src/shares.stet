// Judges a share of the sites, a run at a time.
import ./chains { LiveBlock }
import ./events { Group, Run, events_ahead, share_count }
import ./matcher { Outline }
import ./owners { Owners }
import ./past { Ends, Past }
import ./results { Finding, MaxExamples, Operation, unseen }
import ./rules { is_right, names_its_owners, sums_up }
import ./sites { Site, has_live_blocks, ignores_later_ends, stays_up_to_date }

const past_every_number = 1 << 32

// The sites whose numbers leave `share` when they're divided by the count of shares.
pub type Share {
  pub readonly share: Int where 0 <= it < share_count,
  is_finished: Bool = false,
  max_examples: MaxExamples,
  sites: List<Site> = [],
  blocks: List<LiveBlock> = [],
  owners: Owners = Owners.new(),
}
  claim every site in @sites { site.is_judged() }
  claim if @is_finished {
    every site in @sites { site.has_counted(@owners, past_every_number) }
  } else {
    are_up_to_date(@sites, @share, @blocks, @owners)
  }

spec fn are_up_to_date(sites: [Site], share: Int, blocks: [LiveBlock], owners: Owners) -> Bool {
  (every index, site in sites {
    site.chain.site == index * share_count + share
      and site.is_up_to_date(blocks, owners)
      and site.moment <= 2 * owners.lines + 1
  })
    and every number in 1..blocks.size {
      site = blocks[number].site
      blocks[number].allocated_at == unseen
        or (site % share_count == share and site / share_count < sites.size)
    }
}

// What the share has been told of one of its sites, and of the operations.
pub spec fn Share.past(self, site: Int) -> Past {
  if @sites.get(site / share_count) is some(known) { known.past } else { Past.new() }
}

pub spec fn Share.ends(self) -> Ends { @owners.ends }

// How many of the trace's lines it has had.
pub fn Share.lines(self) -> Size { @owners.lines }

pub fn Share.new(share: Int, max_examples: MaxExamples) -> Share { Share { share, max_examples } }

fn Share.start_run(edit self, run: Run) {
  proved require not @is_finished

  @blocks.grow_to(run.block_limit, LiveBlock {})
  @owners.add(run)
  prove every site in @sites { site.is_up_to_date(@blocks, @owners) } by {
    // Neither the run's marks nor the new room change what a site has found.
    ignores_later_ends(site, old @blocks, old @owners, @owners)
    stays_up_to_date(site, old @blocks, @blocks, @owners)
  }
}

fn Share.add_site(edit self, first_size: Size) {
  @sites.push(Site.new(u32(@sites.size * share_count + @share), first_size, @max_examples))
}

inline fn Share.add_group(edit self, group: Group, run: Run) {
  proved require not @is_finished
  claim not @is_finished and identical(@owners, old @owners) and @share == old @share
  claim every site: u32 {
    if site / share_count == group.site / share_count {
      @past(site) == (old self).past(site)
        .after(run.by_site[group.start..group.start + group.count], @owners.lines_before)
    } else {
      @past(site) == (old self).past(site)
    }
  }

  index = group.site / share_count
  if index == @sites.size { @add_site(run.by_site[group.start].signed_size) }
  events = run.by_site[group.start..][..group.count + events_ahead]
  spec before = @blocks
  @sites[index].add(events, group.count, edit @blocks, @owners)
  prove every other, site in @sites { site.is_up_to_date(@blocks, @owners) } by {
    if other != index { stays_up_to_date(site, before, @blocks, @owners) }
  }
}

// Takes the next run, once that has been sorted.
pub simd fn Share.add(edit self, run: Run) {
  require not @is_finished
  claim @share == old @share
    and identical(@ends(), (old self).ends().after(run.marks, run.lines_before))
  claim if run.is_sorted() {
    every site: u32 {
      if site % share_count == @share {
        @past(site) == (old self).past(site).after(run.events_of(site), run.lines_before)
      }
    }
  }

  @start_run(run)
  groups = run.groups[@share]
  for number, group in groups {
    invariant if run.is_sorted() {
      every site: u32 {
        if site % share_count == @share {
          @past(site)
            == if any done in groups[..number] { done.site == site } {
              (old self).past(site).after(run.events_of(site), run.lines_before)
            } else {
              (old self).past(site)
            }
        }
      }
    }

    if groups.get(number + 1) is some(next) { @sites.prefetch(next.site / share_count) }
    @add_group(group, run)
  }
}

// Counts the blocks that were never freed, once the trace has ended.
pub fn Share.finish(edit self) {
  require not @is_finished
  claim @share == old @share and identical(@ends(), (old self).ends())
  claim every site: u32 { @past(site) == (old self).past(site) }

  blocks = @blocks.take()
  for number in 1..blocks.size {
    invariant @sites.size == old @sites.size and every index, site in @sites {
      site.chain.site == index * share_count + @share
        and site.past == (old @sites)[index].past
        and site.is_judged()
        and site.has_counted(@owners, number)
        and has_live_blocks(blocks, site.chain.site, site.past)
    }

    block = blocks[number]
    if block.allocated_at == unseen { continue }
    @sites[block.site / share_count].count_leak(block, u32(number), blocks, @owners)
  }

  @is_finished = true
}

// The finding is right for the blocks that the share was told of. For an arena, it also has to have
// been told where their operations end.
pub spec fn Share.vouches_for(self, finding: Finding, site: Int, operations: [Operation]) -> Bool {
  blocks = @past(site).blocks
  site % share_count == @share
    and (finding.proposal is none or finding.trials[Int(finding.proposal else :stack)] is :fits(_))
    and sums_up(finding, blocks)
    and is_right(finding.trials[0], :stack, blocks, operations)
    and is_right(finding.trials[1], :pool, blocks, operations)
    and if @ends().agree_with(operations, blocks) {
      is_right(finding.trials[2], :arena, blocks, operations)
        and names_its_owners(finding, blocks, operations)
    }
}

pub fn Share.finding(self, site: Int, outline: Outline) -> Finding {
  require site % share_count == @share and @is_finished
  claim @vouches_for(result, site, outline.operations) and result.label == outline.site_labels[site]
  claim not result.is_ignored

  @sites[site / share_count].finding(outline.site_labels[site], outline.operations)
}
