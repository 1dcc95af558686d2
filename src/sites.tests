import random
import ./batch { Batch }
import ./events { Sorter }
import ./helpers { any_lines, any_pieces, any_settings }
import ./matcher { Matcher }
import ./plain/summary
import ./scanner { Scanner }

test "each share's findings are those of the plain study" (seed: u64) {
  var rng = random.new(seed)
  (text, settings) = (any_lines(edit rng, rng.below(1000)).join("\n"), any_settings(edit rng))
  var scanner = Scanner.new(0), matcher = Matcher.new(settings), sorter = Sorter.new()
  var batch = Batch {}, run = Run {}
  var shares = List.filled_by(share_count, share => Share.new(share, settings.max_examples))
  for piece in any_pieces(edit rng, text) {
    scanner.scan(piece, edit batch)
    matcher.start(edit run)
    matcher.add(batch, edit run)
    sorter.sort(edit run)
    for edit share in shares { share.add(run) }
  }

  outline = matcher.finish()
  var found = List<List<Finding>>()
  for edit share in shares { found.push(share.finish(outline)) }
  expected = summary.of_text(text, settings).findings
  expect found.sum(findings => findings.size) == expected.size
  for site, finding in expected {
    expect found[site % share_count][site / share_count] == finding
  }
}
