// What's wrong with a job where it stands. A problem is flagged, and never stops an edit, since a
// foreman has to pass through bad plans on the way to a good one.
import ./calendar { Calendar }
import ./order { Link }
import ./plan { Plan }
import ./work { Job }

pub type Problem =
  | frost
  | closed(closure: Text)
  | shared_level(job: Text)
  | no_team
  | overhead(job: Text, is_above: Bool)
  | too_soon_after(job: Text, weeks: Int)
  | too_late_for(job: Text, weeks: Int)

// How many teams the jobs need in a week.
pub fn teams_at_work(jobs: [Job], week: Int) -> Int { jobs.count(job => job.work().has(week)) }

pub spec fn shares_level(job: Job, other: Job) -> Bool {
  other.id != job.id
    and other.bay == job.bay
    and other.level == job.level
    and other.stay().overlaps(job.stay())
}

// Whether one team would be at work above the other. Curing doesn't count.
pub spec fn is_overhead(job: Job, other: Job) -> Bool {
  other.id != job.id
    and other.bay == job.bay
    and other.level != job.level
    and other.work().overlaps(job.work())
}

// How many weeks too soon a job starts, if it waits for the other's work and curing to end.
pub spec fn weeks_too_soon(plan: Plan, job: Job, other: Job) -> Int {
  if not plan.links.has(Link { job: job.id, waits_for: other.id }) { return 0 }
  other.start
    + other.weeks
    + (if other.trade.uses_mortar { Int(other.cure_weeks) } else { 0 })
    - job.start
}

pub spec fn is_out_of_order(plan: Plan, job: Job, other: Job) -> Bool {
  weeks_too_soon(plan, job, other) > 0 or weeks_too_soon(plan, other, job) > 0
}

// Whether the other jobs have every team in some week of this one's work.
pub spec fn lacks_team(plan: Plan, job: Job) -> Bool {
  any week in job.start..job.start + job.weeks {
    teams_taken(plan, job, week) >= plan.settings.teams
  }
}

pub spec fn teams_taken(plan: Plan, job: Job, week: Int) -> Int {
  plan.jobs.count(other => other.id != job.id and other.start <= week < other.start + other.weeks)
}

// `job` stands in for the plan's job of the same id, so it can be a move that hasn't been made yet.
pub fn problems_of(plan: Plan, calendar: Calendar, job: Job) -> List<Problem> {
  require job.fits(calendar.weeks())
  claim result.has(:frost) == not job.is_in_season(calendar)

  claim every closure in plan.closures {
    if job.is_in_the_way_of(closure) { result.has(:closed(closure.name)) }
  }

  // Nothing else is flagged as a closure.
  claim every problem in result {
    if problem is :closed(name) {
      any closure in plan.closures { closure.name == name and job.is_in_the_way_of(closure) }
    }
  }

  claim every other in plan.jobs {
    if shares_level(job, other) { result.has(:shared_level(other.name)) }
  }

  claim every problem in result {
    if problem is :shared_level(name) {
      any other in plan.jobs { other.name == name and shares_level(job, other) }
    }
  }

  claim result.has(:no_team) == lacks_team(plan, job)

  // Work overhead and starts that are too soon are all flagged, and nothing else is flagged as one.
  claim every other in plan.jobs { flags_bad_timing(result, plan, job, other) }
  claim every problem in result {
    if problem is :overhead(_, _) | :too_soon_after(_, _) | :too_late_for(_, _) {
      any other in plan.jobs { is_bad_timing(problem, plan, job, other) }
    }
  }

  frost: List<Problem> = if job.is_in_season(calendar) { [] } else { [:frost] }
  closed = plan.closures
    .filter(closure => job.is_in_the_way_of(closure))
    .map(closure => Problem.closed(closure.name))

  frost + closed + conflicts(plan, job) + bad_timings(plan, job)
}

spec fn flags_bad_timing(problems: [Problem], plan: Plan, job: Job, other: Job) -> Bool {
  (too_soon, too_late) = (weeks_too_soon(plan, job, other), weeks_too_soon(plan, other, job))
  (if is_overhead(job, other) { problems.has(:overhead(other.name, other.level > job.level)) })
    and (if too_soon > 0 { problems.has(:too_soon_after(other.name, too_soon)) })
    and (if too_late > 0 { problems.has(:too_late_for(other.name, too_late)) })
}

spec fn is_bad_timing(problem: Problem, plan: Plan, job: Job, other: Job) -> Bool {
  match problem {
    :overhead(name, is_above) =>
      name == other.name and is_overhead(job, other) and is_above == (other.level > job.level)
    :too_soon_after(name, weeks) =>
      name == other.name and weeks > 0 and weeks == weeks_too_soon(plan, job, other)
    :too_late_for(name, weeks) =>
      name == other.name and weeks > 0 and weeks == weeks_too_soon(plan, other, job)
    else => false
  }
}

fn bad_timings(plan: Plan, job: Job) -> List<Problem> {
  claim every other in plan.jobs { flags_bad_timing(result, plan, job, other) }
  claim every problem in result {
    any other in plan.jobs { is_bad_timing(problem, plan, job, other) }
  }

  overhead = plan.jobs
    .filter(other => other.bay == job.bay and other.level != job.level and other.id != job.id)
    .filter(other => other.work().overlaps(job.work()))
    .map(other => Problem.overhead(other.name, other.level > job.level))

  (awaited, waiting) = (plan.awaited_by(job.id), plan.waiting_for(job.id))
  too_soon = plan.jobs
    .filter(other => awaited.has(other.id) and job.start < other.stay().to)
    .map(other => Problem.too_soon_after(other.name, other.stay().to - job.start))
  too_late = plan.jobs
    .filter(other => waiting.has(other.id) and other.start < job.stay().to)
    .map(other => Problem.too_late_for(other.name, job.stay().to - other.start))

  overhead + too_soon + too_late
}

// The problems that a job has with others that want its level or its team.
fn conflicts(plan: Plan, job: Job) -> List<Problem> {
  claim every problem in result {
    match problem {
      :shared_level(name) => any other in plan.jobs {
        other.name == name and shares_level(job, other)
      }
      :no_team => true
      else => false
    }
  }

  claim every other in plan.jobs {
    if shares_level(job, other) { result.has(:shared_level(other.name)) }
  }

  claim result.has(:no_team) == lacks_team(plan, job)

  others = plan.jobs.filter(other => other.id != job.id and other.stay().overlaps(job.stay()))
  var found = others
    .filter(other => other.bay == job.bay and other.level == job.level)
    .map(other => Problem.shared_level(other.name))

  // The busiest week of a job is one in which it or another job starts.
  starts = [job.start] + others.map(other => other.start).filter(week => job.work().has(week))
  if starts.any(week => teams_at_work(others, week) >= plan.settings.teams) { found.push(:no_team) }

  prove every week in job.start..job.start + job.weeks {
    teams_at_work(others, week) == teams_taken(plan, job, week)
  }

  prove every other in plan.jobs {
    if other.id != job.id and job.work().has(other.start) { starts.has(other.start) }
  }

  prove every week in job.start..job.start + job.weeks {
    if not found.has(:no_team) { teams_taken(plan, job, week) < plan.settings.teams }
  } by {
    starts_are_busiest(plan, job, week)
  }

  found
}

// A week in which no job starts is no busier than the one before it.
proof fn starts_are_busiest(plan: Plan, job: Job, week: Int) {
  require job.start <= week < job.start + job.weeks
  require teams_taken(plan, job, job.start) < plan.settings.teams
  require every other in plan.jobs {
    if other.id != job.id and job.work().has(other.start) {
      teams_taken(plan, job, other.start) < plan.settings.teams
    }
  }

  claim teams_taken(plan, job, week) < plan.settings.teams
  decreases week - job.start

  if week == job.start or plan.jobs.any(other => other.id != job.id and other.start == week) {
    return
  }

  starts_are_busiest(plan, job, week - 1)

  // Whoever is at work this week was at work last week too.
  prove teams_taken(plan, job, week) <= teams_taken(plan, job, week - 1)
}

pub fn flagged_jobs(plan: Plan, calendar: Calendar) -> List<Job> {
  plan.jobs.filter(job => not problems_of(plan, calendar, job).is_empty())
}
