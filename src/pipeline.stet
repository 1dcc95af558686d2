// Reads a trace, and studies it on several cores.
import cores
import tasks
import ./batch { Batch }
import ./input { Input, Parts, Piece, Stream }
import ./ledger { Ledger }
import ./reading { passage_in, piece_follows_on }
import ./results { Error, Results, Settings }
import ./scanner { Scanner }
import ./schedule { Job, Scanned, Schedule }
import ./study { Pace, Stages }

// With more than this, the others would only wait for the matcher.
const max_cores = 8

locked port Jobs = Schedule

// Reads a piece of the file's parts, or else of the schedule's stream. A stream that fails isn't
// given back, so no more of it is read.
fn read_piece(parts: read Parts?, number: Int, changed: tasks.Notify, edit piece: Piece) {
  if parts is some(file) { return file.read(number, edit piece) }
  var stream = Jobs.borrow_stream() else panic("a core that's to read the stream has it to itself")
  stream.read(edit piece)
  Jobs.return_stream(stream)
  changed.wake_all()
}

fn work(core: Int, parts: read Parts?, changed: tasks.Notify) {
  var scanner = Scanner.new(1 + core), piece = Piece.new()
  loop {
    :ok(next) = changed.wait_for_item(() => Jobs.next_job(core)) else return
    var job = next
    match edit job {
      :scan(scanned) => {
        read_piece(parts, scanned.number, changed, edit piece)
        scanner.scan(piece.text(), edit scanned.batch)
      } catch failure {
        scanned.failure = failure
      }
      :matching(scanned, matcher, run) => {
        if scanned.failure is some(failure) { fail failure }
        matcher.add(scanned.batch, edit run)
      }
      :record(run, recorder) => recorder.add(edit run)
      :judge(run, share, _) => share.add(run)
      :stop => return
    }

    Jobs.finish_job(job)
    changed.wake_all()
  }
}

fn share_out(take schedule: Schedule, core_count: Int, parts: read Parts?) -> Stages {
  cores.use_huge_pages()
  changed = tasks.Notify.new()
  with Jobs = take schedule {
    cores.each(core_count, core => work(core, parts, changed))
    Jobs.take_stages()
  }
}

// Studies a stream on this core, until it ends or has given more than `max_bytes`.
fn study_alone(edit stream: Stream, settings: Settings, pace: Pace, max_bytes: Int) -> Stages {
  spec empty = Ledger { settings }
  proved require stream.is_intact() and stream.given.is_empty()

  // The stages have had just the lines that were read, or else one of those is at fault.
  claim if succeeds {
    stream.is_intact()
      and result.is_in_step()
      and identical(result.matcher.ledger, empty.after_reading(passage_in(stream.given)))
  }

  claim if fails Error(error) { empty.refuses(passage_in(stream.given), error) }

  var stages = Stages.new(settings, pace)
  var piece = Piece.new(), scanner = Scanner.new(0), batch = Batch {}
  while not stream.has_ended and stream.bytes_read <= max_bytes {
    invariant stream.is_intact()
      and stages.keeps_up_with(scanner)
      and identical(stages.matcher.ledger, empty.after_reading(passage_in(stream.given)))

    spec from = stream.given.size
    stream.read(edit piece)
    proof piece_follows_on(empty, stream.given, from, stream.given.size)
    stages.add(piece.text(), edit scanner, edit batch)
  }

  stages
}

// Studies the file, or standard input if there's no path.
pub fn run(path: Path?, settings: Settings, available_cores: Int, pace: Pace = Pace {}) -> Results {
  claim if succeeds {
    any Stages.finish(stages) returned _ { stages.vouches_for(result) }
  }

  // The results are right for the lines that the matcher took. On several cores, this takes it that
  // the schedule hands each run on as it is. That each comes once and in turn is checked as it
  // runs.
  claim if succeeds {
    (any share_out returned stages { not stages.is_in_step() })
      or any Stages.finish(stages) returned _ { stages.matcher.ledger.bears_out(result) }
  }

  // Unless the work was shared out, those are the lines that `study_alone` read.
  claim if succeeds and share_out never called {
    any study_alone returned stages { stages.matcher.ledger.bears_out(result) }
  }

  claim before Stages.new(used, _) { used == settings }

  core_count = min(available_cores, max_cores)
  stages = match take input.open(path, pace.lone_bytes, pace.part_bytes) {
    :parts(parts) => {
      schedule = Schedule.new(core_count, Stages.new(settings, pace), parts.count(), none)
      share_out(schedule, core_count, parts)
    }
    :stream(opened) => {
      var stream = opened
      lone_bytes = if core_count == 1 { Int.max_value() } else { pace.lone_bytes }
      begun = study_alone(edit stream, settings, pace, lone_bytes)
      if stream.has_ended { return begun.finish() }
      share_out(Schedule.new(core_count, begun, none, stream), core_count, none)
    }
  }

  stages.finish()
}
