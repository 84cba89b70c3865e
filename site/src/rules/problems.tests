import ./building { Bay, Level }
import ./model
import ./samples { Sketch }
import ./work { Closure, Week, Weeks }

fn cleaning(id: Int, bay: Bay, start: Week, weeks: Weeks) -> Job {
  Job { id, name: "Job {id}", trade: :cleaning, bay, level: 2, start, weeks }
}

fn problems_among(jobs: [Job], closures: [Closure] = []) -> List<List<Problem>> {
  var plan = Plan()
  for job in jobs { plan.put_job(job) }
  for closure in closures { plan.put_closure(closure) }
  jobs.map(job => problems_of(plan, plan.settings.calendar(), job))
}

test "curing that runs into winter is flagged" {
  late = Job { ..cleaning(1, :apse, 34, 6), trade: :repointing }
  expect problems_among([late]) == [[:frost]]
  expect problems_among([Job { ..late, start: 33 }]) == [[]]
}

test "a closure is met from the week of erection to the week of removal, in its own bays" {
  week = each(17..27)
  feast = Closure { id: 9, name: "Feast", bays: [:apse], start: week, weeks: 1 }
  found = problems_among([cleaning(1, :apse, 20, 4), cleaning(2, :choir, 20, 4)], closures: [feast])
  expect found == [if 19 <= week <= 24 { [:closed("Feast")] } else { [] }, []]
}

test "a job is in a closure's way if its own level is ticked, or one beneath it" {
  level: Level = each(1..=6)
  feast = Closure { id: 9, name: "Feast", bays: [:apse], start: 21, weeks: 1, levels: [6, level] }
  expect problems_among([cleaning(1, :apse, 20, 4)], closures: [feast])
    == [if level <= 2 { [:closed("Feast")] } else { [] }]
}

test "a level isn't free until its mortar has cured" {
  pointing = Job { ..cleaning(1, :apse, 20, 4), trade: :repointing }
  expect problems_among([pointing, cleaning(2, :apse, 27, 2)])
    == [[:shared_level("Job 2")], [:shared_level("Job 1")]]
  expect problems_among([pointing, cleaning(2, :apse, 28, 2)]) == [[], []]
  expect problems_among([pointing, Job { ..cleaning(2, :apse, 27, 2), level: 1 }]) == [[], []]
}

test "jobs at two levels of a bay are flagged while both are worked on, and not while one cures" {
  pointing = Job { ..cleaning(1, :apse, 20, 4), trade: :repointing }
  start = each(17..26)
  found = problems_among([pointing, Job { ..cleaning(2, :apse, start, 2), level: 1 }])
  flagged: List<List<Problem>> = [[:overhead("Job 2", false)], [:overhead("Job 1", true)]]
  expect found == if 19 <= start <= 23 { flagged } else { [[], []] }
  expect problems_among([pointing, Job { ..cleaning(2, :choir, start, 2), level: 1 }]) == [[], []]
}

test "a job that waits, in any bay, may start in the week after the curing ends" {
  var plan = Plan()
  plan.put_job(Job { ..cleaning(1, :apse, 20, 4), trade: :repointing })
  (start, weeks) = each((2, 26), (27, 1), (28, 0))
  plan.put_job(cleaning(2, :choir, start, 2))

  // A file that was edited by hand can have a link twice.
  plan.set_awaited(2, [1, 1])
  flagged: List<List<Problem>> = [
    [:too_late_for("Job 2", weeks)],
    [:too_soon_after("Job 1", weeks)],
  ]
  expect plan.jobs.map(job => problems_of(plan, plan.settings.calendar(), job))
    == if weeks > 0 { flagged } else { [[], []] }
}

test "two teams can't do three jobs in the same week" {
  (long, early) = (cleaning(1, :apse, 20, 10), cleaning(2, :choir, 20, 4))
  expect problems_among([long, early, cleaning(3, :tower, 24, 4)]) == [[], [], []]
  expect problems_among([long, early, cleaning(3, :tower, 23, 4)])
    == [[:no_team], [:no_team], [:no_team]]
}

test "a job that's only curing doesn't hold a team" {
  pointing = Job { ..cleaning(1, :apse, 20, 4), trade: :repointing }
  expect problems_among([pointing, cleaning(2, :choir, 24, 4), cleaning(3, :tower, 24, 4)])
    == [[], [], []]
}

test "every job's flags agree with the model" (sketch: Sketch) {
  plan = sketch.plan()
  (calendar, expected) = (plan.settings.calendar(), model.of(plan))
  for job in plan.jobs {
    expect problems_of(plan, calendar, job) == expected.problems(job)
  }
}
