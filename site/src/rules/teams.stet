// Whether there's a team for a job. Each job takes one while it's worked on, and none as it cures.
import ./plan { Plan }
import ./work { Job }

// How many teams the jobs need in a week.
pub fn teams_at_work(jobs: [Job], week: Int) -> Int { jobs.count(job => job.work().has(week)) }

// Whether the other jobs have every team in some week of this one's work.
pub spec fn lacks_team(plan: Plan, job: Job) -> Bool {
  any week in job.start..job.start + job.weeks {
    teams_taken(plan, job, week) >= plan.settings.teams
  }
}

pub spec fn teams_taken(plan: Plan, job: Job, week: Int) -> Int {
  plan.jobs.count(other => other.id != job.id and other.start <= week < other.start + other.weeks)
}

pub fn has_a_team(plan: Plan, job: Job) -> Bool {
  claim result == not lacks_team(plan, job)

  others = plan.jobs.filter(other => other.id != job.id and other.work().overlaps(job.work()))

  // The busiest week of a job is one in which it or another job starts.
  starts = [job.start] + others.map(other => other.start).filter(week => job.work().has(week))
  is_one_free = starts.all(week => teams_at_work(others, week) < plan.settings.teams)

  prove every week in job.start..job.start + job.weeks {
    teams_at_work(others, week) == teams_taken(plan, job, week)
  }

  prove every other in plan.jobs {
    if other.id != job.id and job.work().has(other.start) { starts.has(other.start) }
  }

  prove every week in job.start..job.start + job.weeks {
    if is_one_free { teams_taken(plan, job, week) < plan.settings.teams }
  } by {
    starts_are_busiest(plan, job, week)
  }

  is_one_free
}

// A week in which no job starts is no busier than the one before it.
proof fn starts_are_busiest(plan: Plan, job: Job, week: Int) {
  require job.start <= week < job.start + job.weeks
  require teams_taken(plan, job, job.start) < plan.settings.teams
  require every other in plan.jobs {
    if other.id != job.id and job.work().has(other.start) {
      teams_taken(plan, job, other.start) < plan.settings.teams
    }
  }

  claim teams_taken(plan, job, week) < plan.settings.teams
  decreases week - job.start

  if week == job.start or plan.jobs.any(other => other.id != job.id and other.start == week) {
    return
  }

  starts_are_busiest(plan, job, week - 1)

  // Whoever is at work this week was at work last week too.
  prove teams_taken(plan, job, week) <= teams_taken(plan, job, week - 1)
}
