import random { Rng }
import ./batch { Batch }
import ./events { Run, Sorter }
import ./helpers { any_lines, any_pieces, any_settings }
import ./matcher { Matcher }
import ./plain/summary
import ./results { Pattern, Settings }
import ./scanner { Scanner }

// Studies a trace in small runs and sections, so that many of their boundaries are crossed.
fn compare(edit rng: Rng, text: [u8], settings: Settings) -> Results {
  var scanner = Scanner.new(0), matcher = Matcher.new(settings), sorter = Sorter.new()
  var history = History.new(rng.below(200)), batch = Batch {}, run = Run {}
  var shares = List.filled_by(share_count, share => Share.new(share, settings.max_examples))
  for piece in any_pieces(edit rng, text) {
    scanner.scan(piece, edit batch)
    matcher.start(edit run)
    matcher.add(batch, edit run)
    history.add(run)
    sorter.sort(edit run)
    for edit share in shares { share.add(run) }
  }

  found = finish(matcher.finish(), shares, history)
  expect found == summary.of_text(text, settings)
  found
}

test "the results are those of the plain study" (seed: u64) {
  var rng = random.new(seed)
  (text, settings) = (any_lines(edit rng, rng.below(1000)).join("\n"), any_settings(edit rng))
  _ = compare(edit rng, text, settings)
}

test "such traces have every proposal, and sites with none" {
  var rng = random.new(1), proposed = Set<Pattern?>()
  for _ in 0..30 {
    text = any_lines(edit rng, 300).join("\n")
    proposed.extend(compare(edit rng, text, Settings {}).findings.map(finding => finding.proposal))
  }

  expect proposed.size == 4
}

test "sizes on each side of the largest that a code holds, as sites are added" {
  var rng = random.new(1), text = ""
  for site in 0..9 {
    for bits in 18..=22 {
      text.add("begin x\n")
      for less in 0..3 { text.add("alloc {less + 1} {(1 << bits) - less} s{site}\n") }
      text.add(
        if site % 2 == 0 {
          "free 1\nfree 2\nfree 3\nend x\n"
        } else {
          "end x\nfree 1\nfree 2\nfree 3\n"
        }
      )
    }
  }

  _ = compare(edit rng, text, Settings {})
}
