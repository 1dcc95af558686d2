// Makes the plan from the sites' findings, and measures what it would cost.
import ./history { History }
import ./journal { Journal }
import ./results { Cost, Finding, MaxSplits, Proposal, Split, calls_per_buffer }
import ./rules { are_best_splits, is_plan_for }
import ./splits

pub data Plan { proposals: List<Proposal>, splits: List<Split>, cost: Cost }

fn splits_for(findings: [Finding], take journal: Journal?, max_splits: MaxSplits?) -> List<Split> {
  limit = max_splits else return []
  kept = (take journal) else panic("a study that splits has a journal")
  splits.best(kept.sites, findings, limit, proof_only(kept.blocks_by_site(findings.size)))
}

// Each stack and pool serves one site, so its trial was its replay. The other proposals share an
// arena, as they would in a real program.
fn proposals_for(findings: [Finding], arena_bytes: Int) -> List<Proposal> {
  claim is_plan_for(result, findings)

  var plan = List<Proposal>(), arena_sites = List<Int>()
  for site, finding in findings {
    invariant every proposal in plan {
      proposal.pattern != :arena
        and proposal.sites.size == 1
        and 0 <= proposal.sites[0] < site
        and findings[proposal.sites[0]].proposal == proposal.pattern
    }

    pattern = finding.proposal else continue
    :fits(cost) = finding.trials[Int(pattern)] else panic("a proposed pattern fits")
    match pattern {
      :stack | :pool => plan.push(Proposal { pattern, sites: [site], bytes: cost.peak_bytes })
      :arena => arena_sites.push(site)
    }
  }

  if not arena_sites.is_empty() {
    plan.push(Proposal { pattern: :arena, sites: arena_sites, bytes: arena_bytes })
  }

  plan
}

fn cost_of(findings: [Finding], proposals: [Proposal], chosen: [Split], heap_bytes: Int) -> Cost {
  calls_left =
    findings.sum(finding => if finding.proposal is none { finding.on_heap.heap_calls } else { 0 })
  calls_saved = chosen.sum(split => split.on_heap.heap_calls - calls_per_buffer)
  buffer_bytes = proposals.sum(proposal => proposal.bytes) + chosen.sum(split => split.bytes)
  Cost {
    heap_calls: calls_left + calls_per_buffer * proposals.size - calls_saved,
    peak_bytes: heap_bytes + buffer_bytes,
  }
}

// The splits decide which blocks the replay leaves on the heap, and the replay gives the shared
// arena its size.
pub fn make(
  findings: [Finding],
  history: History,
  take journal: Journal?,
  max_splits: MaxSplits?,
) -> Plan {
  claim is_plan_for(result.proposals, findings)
  claim if max_splits is some(limit) {
    old journal is some(kept)
      and are_best_splits(result.splits, limit, findings, kept.blocks_by_site(findings.size))
  } else {
    result.splits.is_empty()
  }

  chosen = splits_for(findings, journal, max_splits)
  peaks = history.replay(findings.map(finding => finding.proposal), chosen)
  proposals = proposals_for(findings, peaks.arena)
  cost = cost_of(findings, proposals, chosen, peaks.heap)
  Plan { proposals, splits: chosen, cost }
}
