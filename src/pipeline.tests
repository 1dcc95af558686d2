import io
import random { Rng }
import system { FakeDisk, FakeStdin }
import ./helpers { any_settings, any_trace }
import ./plain/summary
import ./results { Error }

with Fs, Disk, FileInfo, FileControl = FakeDisk.new(), Stdin = FakeStdin.new("")

type Outcome = found(Results) | refused(Error)

fn outcome(study: fn() -> Results fails Error | io.Error) -> Outcome {
  :found(study() catch Error(e) { return :refused(e) })
}

fn any_pace(edit rng: Rng) -> Pace {
  Pace {
    lone_bytes: rng.below(200),
    part_bytes: 20 + rng.below(400),
    run_lines: rng.below(30),
    section_events: rng.below(30),
  }
}

// Offers the trace as a file and on standard input, and picks one of those.
fn any_source(edit rng: Rng, text: [u8], pace: Pace) -> Path? {
  Fs.files["in"] = copy text
  for at in 0..text.size by pace.part_bytes {
    Stdin.after(1ms * (at / 1000), text[at..].first_items(pace.part_bytes))
  }

  if rng.chance(0.5) { "in" } else { none }
}

test "cores that take their turns in any order give the plain study's results" (seed: u64) {
  var rng = random.new(seed)
  (text, settings) = (any_trace(edit rng, rng.below(150)), any_settings(edit rng))
  (core_count, pace) = (1 + rng.below(6), any_pace(edit rng))
  path = any_source(edit rng, text, pace)
  found = simulate(only: [], () => outcome(() => run(path, settings, core_count, pace)))
  expect found == outcome(() => summary.of_text(text, settings))
}

const quick = Pace { lone_bytes: 0, part_bytes: 20, run_lines: 1 }

test "a fault is reported though the writer has stalled" {
  Stdin.stays_open = true
  for address in 1..=30 { Stdin.after(1ms * address, "alloc {address} 8 a\n") }
  Stdin.after(30ms, "free 31\n")
  core_count = each(1..=4)
  expect simulate(only: [], () => outcome(() => run(none, Settings {}, core_count, quick)))
    == :refused(Error { line: 31, problem: :unknown_free })
}

test "standard input that can't be read gives no results" {
  Stdin.read_into.answer_next(:failed(:is_folder))
  expect run(none, Settings {}, 2) fails io.Error { path: "standard input", reason: :is_folder, .. }
}

test "a read that fails gives no results, but an earlier line's fault comes first" {
  is_faulty = each(false, true)
  Fs.files["in"] = concat([if is_faulty { "free 1\n" } else { "" }, "# a comment\n".repeat(100)])
  :parts(parts) = input.open("in", 0, 20) else panic("a file can be cut into parts")
  Fs.files["in"].truncate(800)
  schedule = Schedule.new(3, Stages.new(Settings {}, quick), parts.count(), none)
  if is_faulty {
    expect share_out(schedule, 3, parts) fails Error { line: 1, .. }
  } else {
    expect share_out(schedule, 3, parts) fails io.Error { reason: :changed, .. }
  }
}

test "whichever reads fail, a study is of the whole trace or gives nothing" (seed: u64) {
  var rng = random.new(seed)
  (text, settings) = (any_trace(edit rng, rng.below(60)), any_settings(edit rng))
  (core_count, pace) = (1 + rng.below(6), any_pace(edit rng))
  path = any_source(edit rng, text, pace)
  found = simulate(() => outcome(() => run(path, settings, core_count, pace))) catch io.Error(_) {
    return
  }

  expect found == outcome(() => summary.of_text(text, settings))
}
