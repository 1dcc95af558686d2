// Reads a trace, and studies it on several cores.
import cores
import tasks
import ./batch { Batch }
import ./input { Input, Parts, Piece, Stream }
import ./results { Results, Settings }
import ./scanner { Scanner }
import ./schedule { Job, Scanned, Schedule }
import ./study { Pace, Stages }

// With more than this, the others would only wait for the matcher.
const max_cores = 8

locked port Jobs = Schedule

// Reads a piece of the file's parts, or else of the schedule's stream. A stream that fails isn't
// given back, so no more of it is read.
fn read_piece(parts: read Parts?, number: Int, changed: tasks.Notify, edit piece: Piece) {
  if parts is some(file) { return file.read(number, edit piece) }
  var stream = Jobs.borrow_stream() else panic("a core that's to read the stream has it to itself")
  stream.read(edit piece)
  Jobs.return_stream(stream)
  changed.wake_all()
}

fn work(core: Int, parts: read Parts?, changed: tasks.Notify) {
  var scanner = Scanner.new(1 + core), piece = Piece.new()
  loop {
    :ok(next) = changed.wait_for_item(() => Jobs.next_job(core)) else return
    var job = next
    match edit job {
      :scan(scanned) => {
        read_piece(parts, scanned.number, changed, edit piece)
        scanner.scan(piece.text(), edit scanned.batch)
      } catch failure {
        scanned.failure = failure
      }
      :matching(scanned, matcher, run) => {
        if scanned.failure is some(failure) { fail failure }
        matcher.add(scanned.batch, edit run)
      }
      :record(run, recorder) => recorder.add(edit run)
      :judge(run, share, _) => share.add(run)
      :stop => return
    }

    Jobs.finish_job(job)
    changed.wake_all()
  }
}

fn share_out(take schedule: Schedule, core_count: Int, parts: read Parts?) -> Stages {
  cores.use_huge_pages()
  changed = tasks.Notify.new()
  with Jobs = take schedule {
    cores.each(core_count, core => work(core, parts, changed))
    Jobs.take_stages()
  }
}

// Studies the file, or standard input if there's no path.
pub fn run(path: Path?, settings: Settings, available_cores: Int, pace: Pace = Pace {}) -> Results {
  claim if succeeds {
    any Stages.finish(stages) returned _ { stages.vouches_for(result) }
  }

  // The results are right for the lines that the matcher took. On several cores, this takes it that
  // the schedule hands each run on as it is. That each comes once and in turn is checked as it
  // runs.
  claim if succeeds {
    (any share_out returned stages { not stages.is_in_step() })
      or any Stages.finish(stages) returned _ { stages.matcher.ledger.bears_out(result) }
  }

  core_count = min(available_cores, max_cores)
  var stages = Stages.new(settings, pace)
  match take input.open(path, pace.lone_bytes, pace.part_bytes) {
    :parts(parts) => {
      stages = share_out(Schedule.new(core_count, stages, parts.count(), none), core_count, parts)
    }
    :stream(opened) => {
      var stream = opened, piece = Piece.new(), scanner = Scanner.new(0), batch = Batch {}
      while not stream.has_ended and (stream.bytes_read <= pace.lone_bytes or core_count == 1) {
        stream.read(edit piece)
        stages.add(piece.text(), edit scanner, edit batch)
      }

      if not stream.has_ended {
        stages = share_out(Schedule.new(core_count, stages, none, stream), core_count, none)
      }
    }
  }

  stages.finish()
}
