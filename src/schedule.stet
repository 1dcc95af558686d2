// Deals a study's work out to the cores. Any core may read and scan, while each later stage keeps
// to one core, where its state is in the cache. Batches and runs go through every stage in order.
import io
import ./batch { Batch }
import ./events { Run, share_count }
import ./input { Stream }
import ./matcher { Matcher }
import ./shares { Share }
import ./study { Pace, Recorder, Stages }

// The input's `number`th piece. If it couldn't be read, that's only reported in its turn.
pub data Scanned { number: Int, batch: Batch, failure: io.Error? = none }

// A job takes all that it works on, and is handed back with that when it's done.
pub type Job =
  | scan(Scanned)
  | matching(Scanned, Matcher, Run)
  | record(Run, Recorder)
  | judge(Run, Share, Int)
  | stop

// How far the earlier stages may get ahead of the later ones.
const batches_per_core = 3
const runs_under_way = 8

pub port type Schedule {
  cores: Int where it > 0,
  pace: Pace,
  piece_count: Int?,  // For a stream, this is only known once it has ended.
  stream: Stream?,
  reading_core: Int? = none,  // The one that has the stream.
  pieces_taken: Int = 0,
  pieces_matched: Int = 0,
  spare_batches: List<Batch>,
  scanned: List<Scanned> = [],
  matcher: Matcher?,
  run: Run?,  // The one that the matcher is adding to.
  spare_runs: List<Run>,
  runs_left: Int = 0,  // Those that the matcher has filled, and some share hasn't seen.
  to_record: Deque<Run> = Deque(),
  recorder: Recorder?,
  to_judge: List<Deque<Run>> = List.filled_by(share_count, _ => Deque()),
  shares: List<Share?>,
}

// The input has either a count of pieces or a stream.
pub fn Schedule.new(
  cores: Int,
  take stages: Stages,
  piece_count: Int?,
  take stream: Stream?,
) -> Schedule {
  Stages { pace, matcher, run, recorder, shares } = take stages
  var slots = List<Share?>()
  for share in take shares { slots.push(share) }
  Schedule {
    cores,
    pace,
    piece_count,
    stream,
    spare_batches: List.filled(batches_per_core * cores, Batch {}),
    matcher,
    run,
    spare_runs: List.filled(runs_under_way, Run {}),
    recorder,
    shares: slots,
  }
}

// A core that has the stream may be waiting for its writer, so others stand in for it.
fn Schedule.may_run(self, stage: Int, core: Int) -> Bool {
  stage % @cores == core or stage % @cores == @reading_core
}

fn Schedule.is_done(self) -> Bool { @piece_count == @pieces_matched and @runs_left == 0 }

fn Schedule.matching_job(edit self) -> Job? {
  if @matcher is none { return none }
  at = try @scanned.find_where(scanned => scanned.number == @pieces_matched)
  run = try (@run.take() else @spare_runs.pop())
  :matching(@scanned.swap_remove(at), try @matcher.take(), run)
}

// Returns none if the core has to wait. The last stage that has work comes first.
pub fn Schedule.next_job(edit self, core: Int) -> Job? {
  // Each piece is given out once, is matched in its turn, and has been by the time that a core
  // stops.
  claim if result is some(:scan(scanned)) {
    scanned.number == old @pieces_taken and @pieces_taken == scanned.number + 1
  } else {
    @pieces_taken == old @pieces_taken
  }

  claim if result is some(:matching(scanned, _, _)) {
    scanned.number == @pieces_matched and @matcher is none
  }

  claim if result is some(:stop) { @piece_count == @pieces_matched and @runs_left == 0 }

  if @is_done() { return :stop }
  for share in reverse 0..share_count {
    if @may_run(2 + share, core)
        and not @to_judge[share].is_empty()
        and @shares[share] is not none {
      return :judge(try @to_judge[share].pop_front(), try @shares[share].take(), share)
    }
  }

  if @may_run(1, core) and not @to_record.is_empty() and @recorder is not none {
    return :record(try @to_record.pop_front(), try @recorder.take())
  }

  if @may_run(0, core) and @matching_job() is some(job) { return job }
  if @piece_count == @pieces_taken or @reading_core is not none { return none }
  batch = try @spare_batches.pop()
  if @stream is not none { @reading_core = core }
  @pieces_taken += 1
  :scan(Scanned { number: @pieces_taken - 1, batch })
}

// A core that's given a piece of a stream to scan borrows the stream, just while it reads that.
pub fn Schedule.borrow_stream(edit self) -> Stream? { @stream.take() }

pub fn Schedule.return_stream(edit self, take stream: Stream) {
  if stream.has_ended { @piece_count = @pieces_taken }
  (@stream, @reading_core) = (stream, none)
}

pub fn Schedule.finish_job(edit self, take job: Job) {
  claim @pieces_matched == old @pieces_matched + Int(old job is :matching(_, _, _))

  match take job {
    :scan(scanned) => @scanned.push(scanned)
    :matching(scanned, matcher, run) => {
      @spare_batches.push(take scanned.batch)
      (@matcher, @pieces_matched) = (matcher, @pieces_matched + 1)
      if run.line_count < @pace.run_lines {
        @run = run
      } else {
        @to_record.push_back(run)
        @runs_left += 1
      }
    }
    :record(run, recorder) => {
      @recorder = recorder
      @to_judge[0].push_back(run)
    }
    :judge(run, judged, share) => {
      @shares[share] = judged
      if share + 1 < share_count { return @to_judge[share + 1].push_back(run) }
      @spare_runs.push(Run { ..run, line_count: 0 })
      @runs_left -= 1
    }
    :stop => {}
  }
}

// Gives the stages back, once every core has been told to stop.
pub fn Schedule.take_stages(edit self) -> Stages {
  // However the cores came to stop, no study is finished from just part of its input.
  claim @piece_count == @pieces_matched and @runs_left == 0

  if not @is_done() { panic("the cores stop only at the input's end") }
  (some(matcher), some(recorder)) =
    (@matcher.take(), @recorder.take()) else panic("no job is under way")
  var shares = List<Share>()
  for edit share in @shares { shares.push(share.take() else panic("no job is under way")) }
  Stages { pace: @pace, matcher, run: @run.take() else Run {}, recorder, shares }
}
