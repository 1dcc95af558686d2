// Puts together what the stages of a study have found, and replays its plan.
import parallel
import ./history { History }
import ./matcher { Outline }
import ./results { Cost, Finding, Proposal, Results, calls_per_buffer }
import ./sites { Share, share_count }

// Each stack and pool serves one site, so its trial was its replay. The other proposals share an
// arena, as they would in a real program.
fn plan_for(findings: [Finding], arena_bytes: Int) -> List<Proposal> {
  claim every proposal in result {
    every site in proposal.sites {
      0 <= site < findings.size and findings[site].proposal == proposal.pattern
    }
  }

  var plan = List<Proposal>(), arena_sites = List<Int>()
  for site, finding in findings {
    pattern = finding.proposal else continue
    :fits(cost) = finding.trials[Int(pattern)] else panic("a proposed pattern fits")
    match pattern {
      :stack | :pool => plan.push(Proposal { pattern, sites: [site], bytes: cost.peak_bytes })
      :arena => arena_sites.push(site)
    }
  }

  if not arena_sites.is_empty() {
    plan.push(Proposal { pattern: :arena, sites: arena_sites, bytes: arena_bytes })
  }

  plan
}

fn findings_of(take shares: List<Share>, outline: Outline) -> List<Finding> {
  var found = List.filled(share_count, List<Finding>())
  parallel.each_index(share_count, share => { found[share] = shares[share].finish(outline) })
  for edit of_share in found { of_share.reverse() }
  List.filled_by(outline.site_labels.size, site => {
    found[site % share_count].pop() else panic("each site is in its share")
  })
}

pub fn finish(take outline: Outline, take shares: List<Share>, history: History) -> Results {
  findings = findings_of(shares, outline)
  peaks = history.replay(findings.map(finding => finding.proposal))
  plan = plan_for(findings, peaks.arena)
  calls_left =
    findings.sum(finding => if finding.proposal is none { finding.on_heap.heap_calls } else { 0 })
  Results {
    before: Cost {
      heap_calls: findings.sum(finding => finding.on_heap.heap_calls),
      peak_bytes: peaks.traced_heap,
    },
    after: Cost {
      heap_calls: calls_left + calls_per_buffer * plan.size,
      peak_bytes: peaks.planned_heap + plan.sum(proposal => proposal.bytes),
    },
    findings,
    plan,
    operations: outline.operations.size,
    operation_names: take outline.operation_names,
    skipped_frees: outline.skipped_frees,
  }
}
