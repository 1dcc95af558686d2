// The plain way to study a trace: hold all of it in memory, and go over it once for each question.
// The program doesn't run this. It's what the fast study is checked against.
import ../results {
  Example, Finding, Offense, Pattern, Proposal, Reentries, Results, Settings, Trial, unseen,
}
import ./patterns { Spoiler }
import ./study
import ./trace as traces { Site, Trace }

fn example_of(spoiler: Spoiler) -> Example {
  block = spoiler.block
  offense: Offense = match spoiler.reason {
    :freed_early(newer) => :freed_early(block.freed_at, newer.allocated_at)
    :odd_size(usual) => :odd_size(block.size, usual)
    :no_operation => :no_operation
    :outlives(operation) => :outlives(operation, block.freed_at)
    :unfinished(operation) => :unfinished(operation)
  }

  Example { allocated_at: block.allocated_at, offense }
}

fn trial_of(trial: study.Trial) -> Trial {
  if trial.cost is some(cost) { return :fits(cost) }
  :rejected(trial.verdict.spoiler_count, trial.verdict.examples.map(spoiler => example_of(spoiler)))
}

fn owner_names(trace: Trace, site: Site) -> List<u32> {
  var names = Set<u32>()
  for block in site.blocks {
    if block.operation is some(number) { names.add(trace.operations[number].name) }
  }

  names.keys()
}

fn finding_of(trace: Trace, finding: study.Finding) -> Finding {
  site = trace.sites[finding.site]
  Finding {
    label: site.label,
    blocks: site.blocks.size,
    never_freed: site.blocks.count(block => block.freed_at == unseen),
    first_size: site.blocks[0].size,
    on_heap: finding.on_heap,
    trials: [
      trial_of(finding.trial(:stack)),
      trial_of(finding.trial(:pool)),
      trial_of(finding.trial(:arena)),
    ],
    released_by: if finding.trial(:arena).verdict.fits() { owner_names(trace, site) } else { [] },
    proposal: finding.proposal,
    is_ignored: finding.is_ignored,
  }
}

pub fn of_trace(trace: Trace, settings: Settings) -> Results {
  found =
    study.run(trace, settings.max_examples, settings.max_splits else 0, settings.ignored_prefixes)
  Results {
    findings: found.findings.map(finding => finding_of(trace, finding)),
    operations: trace.operations.size,
    operation_names: trace.operation_names,
    skipped_frees: trace.skipped_frees,
    reentries: trace.reentries.first()
      .map(first_at => Reentries { count: trace.reentries.size, first_at }),
    cut_line: trace.cut_line,
    before: found.before,
    plan: List.filled_by(found.plan.size, number => Proposal {
      pattern: found.plan[number].pattern,
      sites: found.plan[number].sites,
      bytes: found.after.buffers[number].peak_bytes,
    }),
    splits: found.splits,
    after: found.after.total,
    crossings: found.crossings,
  }
}

pub fn of_text(text: [u8], settings: Settings) -> Results {
  of_trace(traces.of_text(text, settings), settings)
}
