// Keeps the sites that `--ignore` names out of the plan. That's done once every site has been
// judged, so it can't change a verdict.
import ./results { Finding }
import ./rules { begins_with_any }

// Marks each site whose label begins with one of the prefixes, and withdraws its proposal.
pub fn mark_sites(edit findings: [Finding], prefixes: [List<u8>]) {
  claim findings.size == old findings.size and every site, judged in old findings {
    findings[site]
      == if begins_with_any(judged.label.bytes, prefixes) {
        Finding { ..judged, is_ignored: true, proposal: none }
      } else {
        judged
      }
  }

  // A script may give thousands of prefixes, so a label is only looked up once for each length.
  known = Set.of(prefixes)
  lengths = Set.of(prefixes.map(prefix => prefix.size))
  for edit finding in findings {
    if lengths.any(length => known.has(finding.label.bytes.first_items(length))) {
      (finding.is_ignored, finding.proposal) = (true, none)
    }
  }
}
