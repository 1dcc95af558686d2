// Studies a trace as it's read. Its text goes through these stages:
//
// 1. A scanner reads lines into batches.
// 2. The matcher checks them, and gathers their events into runs.
// 3. Each run is added to the history, and sorted by site.
// 4. Each share of the sites is judged, and replayed in the allocators that it fits.
//
// At the end, each site gets its finding, and any that's ignored loses its proposal. The plan is
// made from the findings and replayed from the history (planning.stet), and it settles which of the
// matcher's reallocs cross allocators (moves.stet). With `--split`, stage 3 also keeps a journal of
// the blocks, from which the plan's splits are chosen and replayed.
//
// The proofs follow the same stages. A text's lines are statements (reading.stet), which add up to
// a ledger of blocks and operations (ledger.stet). The matcher's events tell the same story
// (story.stet), each site is judged on its own part of that (past.stet), and rules.stet says when a
// verdict is right.
import parallel
import ./batch { Batch }
import ./events { Run, share_count }
import ./history { History }
import ./ignoring
import ./journal { Journal }
import ./ledger { Ledger }
import ./matcher { Matcher, Outline }
import ./past { Ends, Past }
import ./planning
import ./reading { passage_in }
import ./reentries
import ./results { Cost, Error, Finding, Pattern, Results, Settings }
import ./rules { begins_with_any, is_right_about }
import ./scanner { Scanner }
import ./shares { Share }
import ./sorter { Sorter }
import ./story { Story, ends_in, past_in, run_follows_on }

// How much is handled at a time. This changes only the speed, and tests make it small.
pub data Pace {
  lone_bytes: Size = 1 << 18,  // A trace of up to this size isn't worth starting other cores for.
  part_bytes: Size = 1 << 18,
  run_lines: Size = 15_000,
  section_events: Size = 100_000,
}

pub data Recorder { history: History, journal: Journal?, sorter: Sorter = Sorter.new() }

spec fn Recorder.has_had(self, told: Story) -> Bool {
  if @journal is some(journal) { journal.events == told.events }
}

pub fn Recorder.add(edit self, edit run: Run) {
  claim run.is_sorted() and run == Run { ..old run, by_site: run.by_site, groups: run.groups }
  claim every told: Story {
    if (old self).has_had(told) { @has_had(told.with_run(run)) }
  }

  @history.add(run)
  if edit @journal is some(journal) { journal.add(run) }
  @sorter.sort(edit run)
}

// The stages that have to see the whole trace in order.
pub data Stages {
  pace: Pace,
  matcher: Matcher,
  run: Run = Run {},  // The one that the matcher is adding to.
  recorder: Recorder,
  shares: List<Share>,
} where shares.size == share_count and every number, share in shares { share.share == number }

// What a site's share has been told of it, or will have been once the run ends.
spec fn Stages.past(self, site: u32) -> Past {
  past = @shares[site % share_count].past(site)
  if @run.line_count == 0 { past } else { past.after(@run.events_of(site), @run.lines_before) }
}

spec fn Stages.ends(self, share: Int) -> Ends {
  require 0 <= share < share_count

  ends = @shares[share].ends()
  if @run.line_count == 0 { ends } else { ends.after(@run.marks, @run.lines_before) }
}

// What's right in the results even if the stages aren't in step. The cut-off line is the ledger's,
// and each site's verdicts and its advice are right for the blocks that its events describe. For an
// arena, the marks also have to agree with the matcher's list of operations.
pub spec fn Stages.vouches_for(self, results: Results) -> Bool {
  results.cut_line == @matcher.ledger.cut_line and every site: u32 {
    blocks = @past(site).blocks
    every pattern: Pattern {
      if pattern != :arena or @ends(site % share_count).agree_with(@matcher.operations, blocks) {
        is_right_about(results, site, pattern, blocks, @matcher.operations)
      }
    }
  }
}

// The journal and each share have had just the runs that the matcher has ended, and `run` is the
// one that it's on.
pub spec fn Stages.is_in_step(self) -> Bool {
  told = if @run.line_count == 0 { @matcher.story } else { @matcher.earlier }
  (@run.line_count == 0 or @matcher.is_adding_to(@run))
    and @recorder.has_had(told)
    and (every share in @shares { identical(share.ends(), ends_in(told.marks)) })
    and every site: u32 {
      @shares[site % share_count].past(site) == past_in(told.events, site)
    }
}

// It's in step, and has had every label that the scanner has met.
pub spec fn Stages.keeps_up_with(self, scanner: Scanner) -> Bool {
  @is_in_step()
    and @matcher.sites.known(scanner.number) == scanner.sites.all
    and @matcher.names.known(scanner.number) == scanner.names.all
}

pub fn Stages.new(settings: Settings, pace: Pace = Pace {}) -> Stages {
  claim result.matcher.sites.by_scanner.is_empty() and result.matcher.names.by_scanner.is_empty()
  claim result.is_in_step() and identical(result.matcher.ledger, Ledger { settings })

  Stages {
    pace,
    matcher: Matcher.new(settings),
    recorder: Recorder {
      history: History.new(pace.section_events),
      journal: settings.max_splits.map(_ => Journal.new()),
    },
    shares: List.filled_by(share_count, share => Share.new(share, settings.max_examples)),
  }
}

// Takes the trace's next lines through every stage, on this core. `batch` is only for scratch.
pub fn Stages.add(edit self, text: [u8], edit scanner: Scanner, edit batch: Batch) {
  spec ledger = old @matcher.ledger
  proved require @keeps_up_with(scanner)
  claim if succeeds {
    @keeps_up_with(scanner) and identical(@matcher.ledger, ledger.after_reading(passage_in(text)))
  }

  claim if fails Error(error) { ledger.refuses(passage_in(text), error) }

  scanner.scan(text, edit batch)
  @matcher.add(batch, edit @run)
  if @run.line_count >= @pace.run_lines { @end_run() }
}

fn Stages.end_run(edit self) {
  claim @run.line_count == 0 and identical(@matcher, old @matcher)
  claim every site: u32 { @past(site) == (old self).past(site) }
  claim every share in 0..share_count { identical(@ends(share), (old self).ends(share)) }
  claim if (old self).is_in_step() { @is_in_step() }

  if @run.line_count == 0 { return }
  proof run_follows_on(@matcher.earlier, @run)
  @recorder.add(edit @run)
  for edit share in @shares { share.add(@run) }
  @run.line_count = 0
}

// Gives each site its verdicts, and its proposal unless it's ignored.
fn findings_of(take shares: List<Share>, outline: Outline) -> List<Finding> {
  proved require shares.size == share_count
  claim result.size == outline.site_labels.size
  claim every site: u32 {
    if result.get(site) is some(finding) {
      finding.label == outline.site_labels[site]
        and finding.is_ignored
          == begins_with_any(finding.label.bytes, outline.settings.ignored_prefixes)
        and (old shares)[site % share_count].vouches_for(finding, site, outline.operations)
    }
  }

  if shares.any(share => share.lines() != outline.lines) { panic("every share has had every run") }
  shares.parallel_each((_, edit share) => share.finish())
  var findings = parallel.filled_by(
    outline.site_labels.size,
    site => shares[site % share_count].finding(site, outline),
  )

  if findings.sum(finding => finding.on_heap.heap_calls) != outline.event_count {
    panic("every event has been judged")
  }

  ignoring.mark_sites(edit findings, outline.settings.ignored_prefixes)
  findings
}

// Once the last run has ended, each step needs only the values that it's passed.
pub fn Stages.finish(take self) -> Results {
  spec was_in_step = (old self).is_in_step()
  claim (old self).vouches_for(result)
  claim if was_in_step { (old @matcher.ledger).bears_out(result) }

  @end_run()
  spec (ledger, shares) = (@matcher.ledger, @shares)
  Recorder { history, journal, .. } = take @recorder
  var outline = (take @matcher).finish()
  prove if was_in_step {
    every site: u32 {
      blocks = ledger.account(site).blocks
      shares[site % share_count].past(site).blocks == blocks
        and shares[site % share_count].ends().agree_with(ledger.operations, blocks)
    }
  }

  findings = findings_of(take @shares, outline)
  prove if was_in_step and journal is some(kept) {
    kept.blocks_by_site(findings.size) == ledger.blocks_by_site()
  }

  plan = planning.make(findings, history, journal, outline.settings.max_splits)
  crossings = (take outline.reallocs).into_crossings(
    findings,
    proof_only(plan.proposals),
    plan.splits,
    proof_only(ledger.reallocs),
  )

  Results {
    findings,
    before: Cost { heap_calls: outline.event_count, peak_bytes: history.heap.peak_bytes },
    after: plan.cost,
    plan: take plan.proposals,
    splits: take plan.splits,
    crossings,
    operations: outline.operations.size,
    reentries: reentries.find(
      outline.operations, outline.operation_names, outline.settings.owner_name,
    ),
    operation_names: take outline.operation_names,
    skipped_frees: outline.skipped_frees,
    cut_line: outline.cut_line,
  }
}
