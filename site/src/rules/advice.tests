import ./costs
import ./model
import ./samples { Sketch, small_plan }
import ./schedule

fn openings_of(plan: Plan, id: Int) -> List<Opening> {
  openings(plan, plan.settings.calendar(), plan.job(id) else panic("no such job"))
}

test "a mortar job's openings keep its curing in season, and its level free" {
  // Portal is at work beneath it from week 38, and Louvers has the same level in weeks 70 to 73.
  starts = openings_of(small_plan(), 1).map(opening => Int(opening.start))
  expect starts == List.filled_by(20, i => 13 + i) + List.filled_by(12, i => 74 + i)
}

test "the cheapest opening shares another job's scaffold" {
  expect cheapest(openings_of(small_plan(), 3), 70) == Opening { start: 30, extra_cost: -12_600 }
}

test "a job that's longer than the season has no opening" {
  var plan = small_plan()
  plan.put_job(Job {
    id: 1,
    name: "",
    trade: :repointing,
    bay: :choir,
    level: 1,
    start: 13,
    weeks: 27,
  })

  expect openings_of(plan, 1) == []
}

test "ties go to the smaller move, or to the cheaper one" {
  found = [
    Opening { start: 5, extra_cost: 0 },
    Opening { start: 18, extra_cost: 9 },
    Opening { start: 22, extra_cost: 8 },
    Opening { start: 30, extra_cost: 0 },
  ]
  expect cheapest(found, 20)?.start == 30
  expect nearest(found, 20)?.start == 22
}

fn total(plan: Plan) -> Int {
  calendar = plan.settings.calendar()
  costs.of(plan, calendar, schedule.derive(plan, calendar)).total()
}

test "taking the advice changes the bill by what it said, and flags no other job" (sketch: Sketch) {
  before = sketch.plan()
  calendar = before.settings.calendar()
  job = before.jobs.first() else return
  opening = cheapest(openings(before, calendar, job), job.start) else return
  var after = copy before
  after.put_job(Job { ..job, start: opening.start })
  expect total(after) == total(before) + opening.extra_cost
  for other in before.jobs[1..] {
    expect problems_of(after, calendar, other).size <= problems_of(before, calendar, other).size
  }
}

test "the openings are just the starts that the model finds no fault with" (sketch: Sketch) {
  plan = sketch.plan()
  job = plan.jobs.last() else return
  expected = model.of(plan)
  var starts = List<Int>()
  for start in 0..expected.weeks() {
    if job.is_pinned { break }
    moved = Job { ..job, start }
    if expected.has_room_for(moved) and expected.problems(moved).is_empty() { starts.push(start) }
  }

  expect openings_of(plan, job.id).map(opening => Int(opening.start)) == starts
}

test "any opening changes the bill by what it said" (sketch: Sketch, which: u16) {
  before = sketch.plan()
  job = before.jobs.last() else return
  found = openings_of(before, job.id)
  opening = found.get(Int(which) % max(found.size, 1)) else return
  var after = copy before
  after.put_job(Job { ..job, start: opening.start })
  expect total(after) == total(before) + opening.extra_cost
}
