// Studies a trace as it's read. Its text goes through these stages:
//
// 1. A scanner reads lines into batches.
// 2. The matcher checks them, and gathers their events into runs.
// 3. Each run is added to the history, and sorted by site.
// 4. Each share of the sites is judged, and replayed in the allocators that it fits.
//
// At the end, any ignored sites lose their proposals. The plan is made from the sites' findings,
// and replayed from the history. It also settles which of the reallocs that the matcher has counted
// cross allocators. With `--split`, stage 3 also keeps a journal of the blocks, from which the
// splits are chosen and replayed.
//
// The proofs follow the same stages. A text's lines are statements (reading.stet), which add up to
// a ledger of blocks and operations (ledger.stet). The matcher's events tell the same story
// (story.stet), each site is judged on its own part of that (past.stet), and rules.stet says when a
// verdict is right.
import parallel
import ./batch { Batch }
import ./events { Run, share_count }
import ./history { History }
import ./ignoring
import ./journal { Journal }
import ./ledger { Ledger }
import ./matcher { Matcher, Outline }
import ./moves
import ./past { Ends, Past }
import ./reading { cut_line_in, statements_in }
import ./reentries
import ./results {
  Cost, Error, Finding, Pattern, Proposal, Results, Settings, Split, calls_per_buffer,
}
import ./rules { is_plan_for, is_right_about }
import ./scanner { Scanner }
import ./shares { Share }
import ./sorter { Sorter }
import ./splits
import ./story { Story, ends_in, past_in, run_follows_on }

// How much is handled at a time. This changes only the speed, and tests make it small.
pub data Pace {
  lone_bytes: Size = 1 << 18,  // A trace of up to this size isn't worth starting other cores for.
  part_bytes: Size = 1 << 18,
  run_lines: Size = 15_000,
  section_events: Size = 100_000,
}

pub data Recorder { history: History, journal: Journal?, sorter: Sorter = Sorter.new() }

spec fn Recorder.has_had(self, told: Story) -> Bool {
  if @journal is some(journal) { journal.events == told.events }
}

pub fn Recorder.add(edit self, edit run: Run) {
  claim run.is_sorted() and run == Run { ..old run, by_site: run.by_site, groups: run.groups }
  claim every told: Story {
    if (old self).has_had(told) { @has_had(told.with_run(run)) }
  }

  @history.add(run)
  if edit @journal is some(journal) { journal.add(run) }
  @sorter.sort(edit run)
}

// The stages that have to see the whole trace in order.
pub data Stages {
  pace: Pace,
  matcher: Matcher,
  run: Run = Run {},  // The one that the matcher is adding to.
  recorder: Recorder,
  shares: List<Share>,
} where shares.size == share_count and every number, share in shares { share.share == number }

// What a site's share has been told of it, or will have been once the run ends.
spec fn Stages.past(self, site: u32) -> Past {
  past = @shares[site % share_count].past(site)
  if @run.line_count == 0 { past } else { past.after(@run.events_of(site), @run.lines_before) }
}

spec fn Stages.ends(self, share: Int) -> Ends {
  require 0 <= share < share_count

  ends = @shares[share].ends()
  if @run.line_count == 0 { ends } else { ends.after(@run.marks, @run.lines_before) }
}

// Each site's verdicts and its advice are right for the blocks that its events describe. For an
// arena, the marks also have to agree with the matcher's list of operations.
pub spec fn Stages.vouches_for(self, results: Results) -> Bool {
  every site: u32 {
    blocks = @past(site).blocks
    every pattern: Pattern {
      if pattern != :arena or @ends(site % share_count).agree_with(@matcher.operations, blocks) {
        is_right_about(results, site, pattern, blocks, @matcher.operations)
      }
    }
  }
}

// The journal and each share have had just the runs that the matcher has ended, and `run` is the
// one that it's on.
pub spec fn Stages.is_in_step(self) -> Bool {
  told = if @run.line_count == 0 { @matcher.story } else { @matcher.earlier }
  (@run.line_count == 0 or @matcher.is_adding_to(@run))
    and @recorder.has_had(told)
    and (every share in @shares { identical(share.ends(), ends_in(told.marks)) })
    and every site: u32 {
      @shares[site % share_count].past(site) == past_in(told.events, site)
    }
}

// It's in step, and has had every label that the scanner has met.
pub spec fn Stages.keeps_up_with(self, scanner: Scanner) -> Bool {
  @is_in_step()
    and @matcher.sites.known(scanner.number) == scanner.sites.all
    and @matcher.names.known(scanner.number) == scanner.names.all
}

pub fn Stages.new(settings: Settings, pace: Pace = Pace {}) -> Stages {
  claim result.matcher.sites.by_scanner.is_empty() and result.matcher.names.by_scanner.is_empty()
  claim result.is_in_step() and identical(result.matcher.ledger, Ledger { settings })
  claim result.matcher.cut_line is none

  Stages {
    pace,
    matcher: Matcher.new(settings),
    recorder: Recorder {
      history: History.new(pace.section_events),
      journal: settings.max_splits.map(_ => Journal.new()),
    },
    shares: List.filled_by(share_count, share => Share.new(share, settings.max_examples)),
  }
}

// Takes the trace's next lines through every stage, on this core. `batch` is only for scratch.
pub fn Stages.add(edit self, text: [u8], edit scanner: Scanner, edit batch: Batch) {
  spec ledger = old @matcher.ledger
  proved require @keeps_up_with(scanner)
  claim if succeeds {
    @keeps_up_with(scanner) and identical(@matcher.ledger, ledger.after(statements_in(text)))
  }

  claim if fails Error(error) { ledger.is_first_fault(error.line, statements_in(text)) }
  claim if succeeds {
    @matcher.cut_line
      == if cut_line_in(text) is some(line) { ledger.lines + line } else { old @matcher.cut_line }
  }

  claim if fails Error(error) {
    error.may_be_cut_off == (cut_line_in(text) == error.line - ledger.lines)
  }

  scanner.scan(text, edit batch)
  @matcher.add(batch, edit @run)
  if @run.line_count >= @pace.run_lines { @end_run() }
}

fn Stages.end_run(edit self) {
  claim @run.line_count == 0 and identical(@matcher, old @matcher)
  claim every site: u32 { @past(site) == (old self).past(site) }
  claim every share in 0..share_count { identical(@ends(share), (old self).ends(share)) }
  claim if (old self).is_in_step() { @is_in_step() }

  if @run.line_count == 0 { return }
  proof run_follows_on(@matcher.earlier, @run)
  @recorder.add(edit @run)
  for edit share in @shares { share.add(@run) }
  @run.line_count = 0
}

// Each stack and pool serves one site, so its trial was its replay. The other proposals share an
// arena, as they would in a real program.
fn plan_for(findings: [Finding], arena_bytes: Int) -> List<Proposal> {
  claim is_plan_for(result, findings)

  var plan = List<Proposal>(), arena_sites = List<Int>()
  for site, finding in findings {
    invariant every proposal in plan {
      proposal.pattern != :arena
        and proposal.sites.size == 1
        and 0 <= proposal.sites[0] < site
        and findings[proposal.sites[0]].proposal == proposal.pattern
    }

    pattern = finding.proposal else continue
    :fits(cost) = finding.trials[Int(pattern)] else panic("a proposed pattern fits")
    match pattern {
      :stack | :pool => plan.push(Proposal { pattern, sites: [site], bytes: cost.peak_bytes })
      :arena => arena_sites.push(site)
    }
  }

  if not arena_sites.is_empty() {
    plan.push(Proposal { pattern: :arena, sites: arena_sites, bytes: arena_bytes })
  }

  plan
}

fn findings_of(take shares: List<Share>, outline: Outline) -> List<Finding> {
  proved require shares.size == share_count
  claim result.size == outline.site_labels.size
  claim every site: u32 {
    if result.get(site) is some(finding) {
      finding.label == outline.site_labels[site]
        and not finding.is_ignored
        and (old shares)[site % share_count].vouches_for(finding, site, outline.operations)
    }
  }

  shares.parallel_each((_, edit share) => share.finish())
  parallel.filled_by(
    outline.site_labels.size,
    site => shares[site % share_count].finding(site, outline),
  )
}

pub fn Stages.finish(take self) -> Results {
  spec was_in_step = (old self).is_in_step()
  claim (old self).vouches_for(result) and result.cut_line == old @matcher.cut_line
  claim if was_in_step { (old @matcher.ledger).bears_out(result) }

  @end_run()
  if @shares.any(share => share.lines() != @matcher.lines) {
    panic("every share has had every run")
  }

  (event_count, max_splits) = (@matcher.event_count, @matcher.settings.max_splits)
  ignored_prefixes = copy @matcher.settings.ignored_prefixes
  owner_name = copy @matcher.settings.owner_name
  journal = @recorder.journal.take()
  spec (ledger, shares) = (@matcher.ledger, @shares)
  var outline = (take @matcher).finish()
  prove if was_in_step {
    every site: u32 {
      blocks = ledger.account(site).blocks
      shares[site % share_count].past(site).blocks == blocks
        and shares[site % share_count].ends().agree_with(ledger.operations, blocks)
    }
  }

  var findings = findings_of(take @shares, outline)
  ignoring.mark_sites(edit findings, ignored_prefixes)
  heap_calls = findings.sum(finding => finding.on_heap.heap_calls)
  if heap_calls != event_count { panic("every event has been judged") }
  var chosen = List<Split>()
  if max_splits is some(limit) {
    kept = (take journal) else panic("a study that splits has a journal")
    prove if was_in_step {
      kept.blocks_by_site(findings.size) == ledger.blocks_by_site()
    }

    chosen =
      splits.best(kept.sites, findings, limit, proof_only(kept.blocks_by_site(findings.size)))
  }

  peaks = @recorder.history.replay(findings.map(finding => finding.proposal), chosen)
  plan = plan_for(findings, peaks.arena)
  crossings = (take outline.reallocs).into_crossings(
    findings,
    proof_only(plan),
    chosen,
    proof_only(ledger.reallocs),
  )
  calls_left =
    findings.sum(finding => if finding.proposal is none { finding.on_heap.heap_calls } else { 0 })
  calls_saved = chosen.sum(split => split.on_heap.heap_calls - calls_per_buffer)
  Results {
    before: Cost { heap_calls, peak_bytes: @recorder.history.heap.peak_bytes },
    after: Cost {
      heap_calls: calls_left + calls_per_buffer * plan.size - calls_saved,
      peak_bytes: peaks.heap
        + plan.sum(proposal => proposal.bytes)
        + chosen.sum(split => split.bytes),
    },
    findings,
    plan,
    splits: chosen,
    crossings,
    operations: outline.operations.size,
    reentries: reentries.find(outline.operations, outline.operation_names, owner_name),
    operation_names: take outline.operation_names,
    skipped_frees: outline.skipped_frees,
    cut_line: outline.cut_line,
  }
}
