import ./model { Model }
import ./samples { Sketch }

// The model's count of flagged jobs, and its total.
fn standing(plan: Plan) -> (Int, Int) {
  expected = model.of(plan)
  bill = expected.bill(0, expected.weeks())
  (
    plan.jobs.count(job => not expected.problems(job).is_empty()),
    bill.stonework + bill.erection + bill.rent + bill.removal,
  )
}

// Checks what's proposed, or that nothing is, against the model.
fn check(before: Plan, from: Week, found: Proposal?) {
  var after = copy before
  if found is some(proposal) {
    var listed = copy before
    for move in proposal.moves { listed.put_job(Job { ..move.job, start: move.start }) }
    proposal.accept_in(edit after)
    expect after == listed and standing(after) < standing(before)
    expect standing(after) == (proposal.still_flagged.size, proposal.new_total)
    expect standing(before).1 == proposal.old_total
  }

  (was, now) = (model.of(before), model.of(after))
  for i, job in after.jobs {
    (flags, is_free) = (now.problems(job), not job.is_pinned and before.jobs[i].start >= from)
    expect flags.all(flag => was.problems(before.jobs[i]).has(flag))
    if job.start != before.jobs[i].start { expect is_free and job.start >= from and flags == [] }
    if not is_free { continue }
    for opening in openings(after, after.settings.calendar(), job) {
      expect opening.start < from or (flags == [] and opening.extra_cost >= 0)
    }
  }
}

test "a proposal keeps every rule, and leaves no job with a better start" (
  sketch: Sketch,
  week: u16?,
) {
  set_time_limit(120s)
  plan = sketch.plan()
  from: Week = Int(week else 0) % plan.settings.weeks()
  check(plan, from, propose(plan, plan.settings.calendar(), from))
}

test "a proposal isn't accepted in a plan that has changed" {
  var plan = samples.small_plan()
  found = propose(plan, plan.settings.calendar(), 0) else panic("the small plan can be bettered")
  plan.remove_closure(6)
  expect found.accept_in(edit plan) fails OutOfDate {}
  expect plan.jobs == samples.small_plan().jobs and plan.closures == []
}

test "nothing is proposed for an empty plan" {
  expect propose(Plan(), Plan().settings.calendar(), 0) is none
}
