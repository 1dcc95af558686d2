// Whole studies are compared with the plain version in test_driver.tests.
import sim
import tasks

test "a study that has lost its last run, or one of its events, gives no results" {
  var stages = Stages.new(Settings {}), scanner = Scanner.new(0), batch = Batch {}
  stages.add("alloc 1 8 a", edit scanner, edit batch)
  stages.end_run()
  stages.add("alloc 2 9 a", edit scanner, edit batch)
  if each(true, false) { stages.run = Run {} } else { stages.run.count -= 1 }
  sim.allow_panics(1)
  expect tasks.isolated(() => (copy stages).finish()) fails tasks.StopReport(_)
}
