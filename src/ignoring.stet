// Keeps the sites that `--ignore` names out of the plan. That's done once every site has been
// judged, so it can't change a verdict.
import ./results { Finding }

// Marks each site whose label begins with one of the prefixes, and withdraws its proposal.
pub fn mark_sites(edit findings: [Finding], prefixes: [List<u8>]) {
  for edit finding in findings {
    if prefixes.any(prefix => finding.label.bytes.starts_with(prefix)) {
      (finding.is_ignored, finding.proposal) = (true, none)
    }
  }
}
