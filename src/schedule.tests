import sim
import tasks
import ./results { Settings }

// Does some of the jobs for an input of two empty pieces, and then asks for the stages.
fn stop_after(jobs: Int) {
  var schedule = Schedule.new(1, Stages.new(Settings {}), 2, none)
  for _ in 0..jobs {
    job = schedule.next_job(0) else panic("a lone core never waits")
    schedule.finish_job(job)
  }

  _ = schedule.take_stages()
}

test "cores that stop before the input's end give no results" {
  expect stop_after(4) succeeds
  sim.allow_panics(1)
  jobs = each(0..4)
  expect tasks.isolated(() => stop_after(jobs)) fails tasks.StopReport(_)
}
