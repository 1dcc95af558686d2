// Compares whole studies with the plain version. `of_text`'s tested claim is only tried on the
// calls that this file makes, so such tests belong here.
import random { Rng }
import ./helpers { any_lines, any_mid_run_lines, any_prefixes, any_settings, any_trace }
import ./results { Error, Pattern, Source, before_trace }

// Studies a trace in small pieces, runs and sections, so that many of their ends are crossed.
fn study_in_pieces(edit rng: Rng, text: [u8], settings: Settings) -> Results {
  longest = 1 << rng.below(16)
  cuts = List.filled_by(rng.below(200), _ => u16(rng.below(longest)))
  of_text(text, settings, cuts, Pace { run_lines: rng.below(300), section_events: rng.below(200) })
}

fn compare(edit rng: Rng, text: [u8], settings: Settings) -> Results {
  found = study_in_pieces(edit rng, text, settings)
  expect found == summary.of_text(text, settings)
  found
}

test "the results or the fault are those of the plain study" (seed: u64) {
  var rng = random.new(seed)
  (text, settings) = (any_trace(edit rng, rng.below(1000)), any_settings(edit rng))
  _ = compare(edit rng, text, settings) catch e {
    expect summary.of_text(text, settings) fails Error(plain) and plain == e
  }
}

test "generated traces have every proposal, and sites with none" {
  var rng = random.new(1), proposed = Set<Pattern?>()
  for _ in 0..30 {
    text = any_lines(edit rng, 300).join("\n")
    proposed.extend(compare(edit rng, text, Settings {}).findings.map(finding => finding.proposal))
  }

  expect proposed.size == 4
}

test "reallocs cross between all kinds of allocator, but not within the heap or the arena" {
  var rng = random.new(1), kinds = Set<(Pattern?, Pattern?)>()
  for _ in 0..100 {
    text = any_lines(edit rng, 500).join("\n")
    found = compare(edit rng, text, Settings {})
    for crossing in found.crossings {
      (from, to) = (crossing.route.from.number, crossing.route.to.number)
      kinds.add((found.findings[from].proposal, found.findings[to].proposal))
    }
  }

  expect kinds.size == 14 and not kinds.has((none, none)) and not kinds.has((:arena, :arena))
}

fn kind_of(source: Source, found: Results) -> Text {
  match source.origin(found.findings.size) {
    :before_trace => "unknown"
    :site(site) => found.findings[site].proposal?.name else "heap"
    :split(_) => "split"
  }
}

test "reallocs cross between a split's pool and every kind of allocator" {
  var rng = random.new(1), kinds = Set<(Text, Text)>()
  for _ in 0..100 {
    text = any_lines(edit rng, 500).join("\n")
    found = compare(edit rng, text, Settings { max_splits: 5 })
    for crossing in found.crossings {
      kinds.add((kind_of(crossing.route.from, found), kind_of(crossing.route.to, found)))
    }
  }

  expect kinds.count(((from, to)) => from == "split" or to == "split") == 9
}

test "blocks from before the trace cross to every kind of allocator but the heap" {
  var rng = random.new(1), kinds = Set<Text>()
  for _ in 0..100 {
    text = any_mid_run_lines(edit rng, 500).join("\n")
    settings = Settings { ..any_settings(edit rng), skips_unknown_frees: true }
    found = compare(edit rng, text, settings)
    for crossing in found.crossings {
      if crossing.route.from == before_trace { kinds.add(kind_of(crossing.route.to, found)) }
    }
  }

  expect kinds.keys().sorted() == ["arena", "pool", "split", "stack"]
}

// Writes some frees as reallocs to size 0, at a new site or at one that the trace may have.
fn with_reallocs_to_nothing(edit rng: Rng, lines: [Text]) -> List<Text> {
  lines.map(line => {
    ["free", address] = line.words().list() else return line
    if rng.chance(0.5) { return line }
    to = ["0", "0x0", "(nil)", "0x0000000000000000"][rng.below(4)]
    "realloc {address} {to} 0 {["shrink", "src/db/t.c:0"][rng.below(2)]}"
  })
}

test "a trace means the same if its frees are written as reallocs to size 0" (seed: u64) {
  var rng = random.new(seed)
  (steps, settings) = (rng.below(300), any_settings(edit rng))
  lines = if settings.skips_unknown_frees {
    any_mid_run_lines(edit rng, steps)
  } else {
    any_lines(edit rng, steps)
  }

  rewritten = with_reallocs_to_nothing(edit rng, lines)
  expect compare(edit rng, rewritten.join("\n"), settings)
    == summary.of_text(lines.join("\n"), settings)
}

// Returns the kinds of allocator that the ignored sites would have had.
fn check_ignoring(seed: u64) -> Set<Text> {
  var rng = random.new(seed)
  text = any_lines(edit rng, 300).join("\n")
  settings = Settings { max_splits: if rng.chance(0.5) { 1 + rng.below(5) } else { none } }
  usual = study_in_pieces(edit rng, text, settings)
  found = compare(edit rng, text, Settings { ..settings, ignored_prefixes: any_prefixes(edit rng) })
  expect found.before == usual.before and found.findings.size == usual.findings.size

  var kinds = Set<Text>()
  for site, finding in found.findings {
    if not finding.is_ignored {
      expect finding == usual.findings[site]
      continue
    }

    expect not found.plan.any(proposal => proposal.sites.has(site))
    expect not found.splits.any(split => split.site == site)
    kinds.add(
      if usual.splits.any(split => split.site == site) {
        "split"
      } else {
        kind_of(Source.of_site(u32(site)), usual)
      }
    )
  }

  if kinds.is_empty() { expect found == usual }
  kinds
}

test "an ignored site isn't in the plan, and changes no other site's finding" (seed: u64) {
  _ = check_ignoring(seed)
}

test "the ignored sites of generated traces would have had every kind of allocator" {
  var kinds = Set<Text>()
  for seed in 0..40 { kinds.add_all(check_ignoring(u64(seed))) }
  expect kinds.size == 5
}

test "sizes on each side of the largest that the history's codes hold" {
  var rng = random.new(each(1, 2, 3, 4)), text = ""
  for bits in [12, 13, 20, 21, 28, 29, 36, 37, 44, 45, 52, 53] {
    for site in 0..3 {
      text.add("begin x\n")
      for less in 0..3 { text.add("alloc {less + 1} {(1 << bits) - less} s{site}\n") }
      frees = "free 1\nfree 2\nfree 3\n"
      text.add(if site == 0 { "{frees}end x\n" } else { "end x\n{frees}" })
    }
  }

  _ = compare(edit rng, each(text, "{text}alloc 1 {1 << 56} s1\nalloc 2 8 s3\n"), Settings {})
  expect compare(edit rng, text.repeat(2), Settings { max_splits: 50 }).splits.size == 50
}

test "an arena that more than 64 names release, with more sizes than are counted at once" {
  var rng = random.new(1), text = ""
  for operation in 0..1700 {
    text.add("begin name {operation % 70}\n")
    for block in 1..=10 { text.add("alloc 0x{block} {rng.below(300)} site\n") }
    for block in 1..=10 { text.add("free 0x{block}\n") }
    text.add("end name {operation % 70}\n")
  }

  expect compare(edit rng, text, Settings {}).findings[0].released_by.size == 70
}

test "a trace is refused for too many bytes, and for a site that isn't UTF-8" {
  var rng = random.new(1)
  huge = "alloc 1 {1 << 56} a\nfree 1\n".repeat(65)
  expect compare(edit rng, huge, Settings {}) fails Error {
    line: 129,
    problem: :too_many_bytes,
    ..,
  }

  expect compare(edit rng, concat(["alloc 1 8 ", [u8(0xff)]]), Settings {}) fails Error {
    line: 1,
    problem: :malformed(:label_not_utf8),
    ..,
  }
}
