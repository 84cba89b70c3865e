// What's wrong with a job where it stands. A problem is flagged, and never stops an edit, since a
// foreman has to pass through bad plans on the way to a good one.
import ./calendar { Calendar }
import ./order { Link }
import ./plan { Plan }
import ./teams { has_a_team, lacks_team }
import ./work { Job }

pub type Problem =
  | frost
  | closed(closure: Text)
  | shared_level(job: Text)
  | no_team
  | overhead(job: Text, is_above: Bool)
  | too_soon_after(job: Text, weeks: Int)
  | too_late_for(job: Text, weeks: Int)

// `job` stands in for the plan's job of the same id, so it can be a move that hasn't been made yet.
pub fn problems_of(plan: Plan, calendar: Calendar, job: Job) -> List<Problem> {
  require job.fits(calendar.weeks())
  claim result.has(:frost) == not job.is_in_season(calendar)

  claim every closure in plan.closures {
    if job.is_in_the_way_of(closure) { result.has(:closed(closure.name)) }
  }

  // Nothing else is flagged as a closure.
  claim every problem in result {
    if problem is :closed(name) {
      any closure in plan.closures { closure.name == name and job.is_in_the_way_of(closure) }
    }
  }

  claim result.has(:no_team) == lacks_team(plan, job)

  // Each clash with another job is flagged, and nothing else is flagged as one.
  claim every other in plan.jobs {
    flags_shared_level(result, job, other)
      and flags_overhead(result, job, other)
      and flags_order(result, plan, job, other)
  }

  claim every problem in result {
    if problem is not :frost | :closed(_) | :no_team {
      any other in plan.jobs { is_true_of(problem, plan, job, other) }
    }
  }

  frost: List<Problem> = if job.is_in_season(calendar) { [] } else { [:frost] }
  closed = plan.closures
    .filter(closure => job.is_in_the_way_of(closure))
    .map(closure => Problem.closed(closure.name))

  no_team: List<Problem> = if has_a_team(plan, job) { [] } else { [:no_team] }
  frost
    + closed
    + shared_levels(plan, job)
    + no_team
    + work_overhead(plan, job)
    + broken_order(plan, job)
}

pub fn flagged_jobs(plan: Plan, calendar: Calendar) -> List<Job> {
  plan.jobs.filter(job => not problems_of(plan, calendar, job).is_empty())
}

// Whether a problem that names another job says what's so of this one.
spec fn is_true_of(problem: Problem, plan: Plan, job: Job, other: Job) -> Bool {
  match problem {
    :shared_level(name) => name == other.name and shares_level(job, other)
    :overhead(name, is_above) =>
      name == other.name and is_overhead(job, other) and is_above == (other.level > job.level)
    :too_soon_after(name, weeks) =>
      name == other.name and weeks > 0 and weeks == weeks_too_soon(plan, job, other)
    :too_late_for(name, weeks) =>
      name == other.name and weeks > 0 and weeks == weeks_too_soon(plan, other, job)
    else => false
  }
}

// Two jobs on one level

pub spec fn shares_level(job: Job, other: Job) -> Bool {
  other.id != job.id
    and other.bay == job.bay
    and other.level == job.level
    and other.stay().overlaps(job.stay())
}

spec fn flags_shared_level(problems: [Problem], job: Job, other: Job) -> Bool {
  if shares_level(job, other) { problems.has(:shared_level(other.name)) }
}

fn shared_levels(plan: Plan, job: Job) -> List<Problem> {
  claim every other in plan.jobs { flags_shared_level(result, job, other) }
  claim every problem in result {
    any other in plan.jobs { is_true_of(problem, plan, job, other) }
  }

  plan.jobs
    .filter(other => {
      other.bay == job.bay
        and other.level == job.level
        and other.id != job.id
        and other.stay().overlaps(job.stay())
    })
    .map(other => Problem.shared_level(other.name))
}

// Work overhead

// Whether one team would be at work above the other. Curing doesn't count.
pub spec fn is_overhead(job: Job, other: Job) -> Bool {
  other.id != job.id
    and other.bay == job.bay
    and other.level != job.level
    and other.work().overlaps(job.work())
}

spec fn flags_overhead(problems: [Problem], job: Job, other: Job) -> Bool {
  if is_overhead(job, other) { problems.has(:overhead(other.name, other.level > job.level)) }
}

fn work_overhead(plan: Plan, job: Job) -> List<Problem> {
  claim every other in plan.jobs { flags_overhead(result, job, other) }
  claim every problem in result {
    any other in plan.jobs { is_true_of(problem, plan, job, other) }
  }

  plan.jobs
    .filter(other => {
      other.bay == job.bay
        and other.level != job.level
        and other.id != job.id
        and other.work().overlaps(job.work())
    })
    .map(other => Problem.overhead(other.name, other.level > job.level))
}

// Jobs out of order

// How many weeks too soon a job starts, if it waits for the other's work and curing to end.
pub spec fn weeks_too_soon(plan: Plan, job: Job, other: Job) -> Int {
  if not plan.links.has(Link { job: job.id, waits_for: other.id }) { return 0 }
  other.start
    + other.weeks
    + (if other.trade.uses_mortar { Int(other.cure_weeks) } else { 0 })
    - job.start
}

pub spec fn is_out_of_order(plan: Plan, job: Job, other: Job) -> Bool {
  weeks_too_soon(plan, job, other) > 0 or weeks_too_soon(plan, other, job) > 0
}

spec fn flags_order(problems: [Problem], plan: Plan, job: Job, other: Job) -> Bool {
  (too_soon, too_late) = (weeks_too_soon(plan, job, other), weeks_too_soon(plan, other, job))
  (if too_soon > 0 { problems.has(:too_soon_after(other.name, too_soon)) })
    and (if too_late > 0 { problems.has(:too_late_for(other.name, too_late)) })
}

fn broken_order(plan: Plan, job: Job) -> List<Problem> {
  claim every other in plan.jobs { flags_order(result, plan, job, other) }
  claim every problem in result {
    any other in plan.jobs { is_true_of(problem, plan, job, other) }
  }

  (awaited, waiting) = (plan.awaited_by(job.id), plan.waiting_for(job.id))
  if awaited.is_empty() and waiting.is_empty() { return [] }
  too_soon = plan.jobs
    .filter(other => awaited.has(other.id) and job.start < other.stay().to)
    .map(other => Problem.too_soon_after(other.name, other.stay().to - job.start))
  too_late = plan.jobs
    .filter(other => waiting.has(other.id) and other.start < job.stay().to)
    .map(other => Problem.too_late_for(other.name, job.stay().to - other.start))

  too_soon + too_late
}
