// Takes a trace that's in memory through the study's stages, on one core and with no ports. Only
// tests call this. The program's own driver is pipeline.stet.
import ./batch { Batch }
import ./ledger { Ledger }
import ./plain/summary
import ./reading { passage_in, piece_follows_on }
import ./results { Error, Results, Settings }
import ./scanner { Scanner }
import ./study { Pace, Stages }

// Studies a trace that's given in pieces, which end at the first line feed after each of `cuts`.
pub fn of_text(text: [u8], settings: Settings, cuts: [u16], pace: Pace) -> Results {
  tested claim same as summary.of_text

  of_pieces(text, settings, cuts, pace)
}

// Tests would work out these claims too if they were `of_text`'s, and have time for fewer traces.
fn of_pieces(text: [u8], settings: Settings, cuts: [u16], pace: Pace) -> Results {
  spec empty = Ledger { settings }

  // A trace gets results that are right for it, or else is refused at its first faulty line.
  claim if succeeds { empty.after_reading(passage_in(text)).bears_out(result) }
  claim if fails Error(error) { empty.refuses(passage_in(text), error) }

  var stages = Stages.new(settings, pace), scanner = Scanner.new(0), batch = Batch {}, at = 0
  for cut in cuts {
    invariant stages.keeps_up_with(scanner)
      and identical(stages.matcher.ledger, empty.after_reading(passage_in(text[..at])))

    near = min(at + cut, text.size)
    end = min(near + text[near..].find_or_end('\n') + 1, text.size)
    proof piece_follows_on(empty, text, at, end)
    stages.add(text[at..end], edit scanner, edit batch)
    at = end
  }

  proof piece_follows_on(empty, text, at, text.size)
  stages.add(text[at..], edit scanner, edit batch)
  stages.finish()
}
