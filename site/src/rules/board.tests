import ./advice
import ./model
import ./samples { Sketch }

test "a board has the plan's flags, bill and safe starts, as its jobs are moved" (
  sketch: Sketch,
  week: u8?,
) {
  var plan = sketch.plan()
  calendar = plan.settings.calendar()
  from: Week = Int(week else 0) % calendar.weeks()
  var board = Board(plan, calendar, from)
  for at, job in copy plan.jobs {
    found = advice.openings(plan, calendar, job).map(opening => opening.start)
    board.lift(at)
    starts = board.safe_starts(at)
    expect starts == found.filter(start => start >= from and job.start >= from)
    start = starts.get(at * 7) else job.start
    board.put(at, start)
    plan.put_job(Job { ..job, start })
  }

  expected = model.of(plan)
  expect board.scaffolding() == expected.bill(0, expected.weeks()).scaffolding()
  for at, job in plan.jobs {
    expect board.is_flagged(at) == not expected.problems(job).is_empty()
  }
}
