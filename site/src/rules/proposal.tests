import ./model { Model }
import ./building { Bay }
import ./plan { Settings }
import ./samples { Crowd, Sketch }

// The model's count of flagged jobs, and its total.
fn standing(plan: Plan) -> (Int, Int) {
  expected = model.of(plan)
  bill = expected.bill(0, expected.weeks())
  (
    plan.jobs.count(job => not expected.problems(job).is_empty()),
    bill.stonework + bill.erection + bill.rent + bill.removal,
  )
}

// Checks what's proposed, or that nothing is, against the model.
fn check(before: Plan, from: Week, found: Proposal?) {
  var after = copy before
  if found is some(proposal) {
    var listed = copy before
    for move in proposal.moves { listed.put_job(Job { ..move.job, start: move.start }) }
    proposal.accept_in(edit after)
    expect after == listed and standing(after) < standing(before)
    expect standing(after) == (proposal.still_flagged.size, proposal.new_total)
    expect standing(before).1 == proposal.old_total
  }

  (was, now) = (model.of(before), model.of(after))
  for i, job in after.jobs {
    (flags, is_free) = (now.problems(job), not job.is_pinned and before.jobs[i].start >= from)
    expect flags.all(flag => was.problems(before.jobs[i]).has(flag))
    if job.start != before.jobs[i].start { expect is_free and job.start >= from and flags == [] }
    if not is_free { continue }
    for opening in openings(after, after.settings.calendar(), job) {
      expect opening.start < from or (flags == [] and opening.extra_cost >= 0)
    }
  }
}

test "a proposal keeps every rule, and leaves no job with a better start" (
  sketch: Sketch,
  week: u16?,
) {
  set_time_limit(120s)
  plan = sketch.plan()
  from: Week = Int(week else 0) % plan.settings.weeks()
  check(plan, from, propose(plan, plan.settings.calendar(), from, effort: 500))
}

test "a proposal isn't accepted in a plan that has changed" {
  var plan = samples.small_plan()
  found = propose(plan, plan.settings.calendar(), 0) else panic("the small plan can be bettered")
  plan.remove_closure(6)
  expect found.accept_in(edit plan) fails OutOfDate {}
  expect plan.jobs == samples.small_plan().jobs and plan.closures == []
}

test "nothing is proposed for an empty plan" {
  expect propose(Plan(), Plan().settings.calendar(), 0) is none
}

fn starts_proposed(plan: Plan) -> List<Week> {
  found = propose(plan, plan.settings.calendar(), 0)
  check(plan, 0, found)
  found?.moves.map(move => move.start) else []
}

test "jobs that wait for one another slip together, even at a price, unless the last is pinned" {
  var plan = samples.overrun_plan()
  expect standing(plan) == (2, 77_200)
  expect starts_proposed(plan) == [20, 32, 36]
  plan.put_job(Job { ..plan.jobs[3], is_pinned: true })
  expect starts_proposed(plan) == []
}

test "a long chain slips through every bay, when there's just one way for it to fit" {
  set_time_limit(120s)
  var plan = Plan(settings: Settings { years: 6, teams: 1 })
  for id in 1..=30 {
    // The first job has overrun by a week, and the last is a week after the one before it.
    plan.put_job(Job {
      id,
      name: "Job {id}",
      trade: :cleaning,
      bay: Bay.all[id % 6],
      level: 1 + id % 3,
      start: 4 * id + Int(id == 30),
      weeks: 4 + Int(id == 1),
      is_pinned: id is 1 | 30,
    })

    if id > 1 { plan.set_awaited(id, [id - 1]) }
  }

  expect starts_proposed(plan).map(start => Int(start)) == List.filled_by(28, i => 4 * (i + 2) + 1)
}

test "a job isn't moved for nothing" {
  var plan = samples.overrun_plan()
  plan.put_job(Job {
    id: 5,
    name: "Vane",
    trade: :leadwork,
    bay: :tower,
    level: 6,
    start: 75,
    weeks: 2,
  })

  expect starts_proposed(plan) == [20, 32, 36]
}

test "sixty jobs are cleared of their flags, however they lie, and the same way each time" {
  set_time_limit(240s)
  plan = samples.large_plan(each(Crowd.all))
  found = propose(plan, plan.settings.calendar(), 0)
  check(plan, 0, found)
  expect found?.still_flagged == []
  expect found?.moves == propose(plan, plan.settings.calendar(), 0)?.moves
}
