// What's wrong with a job where it stands. A problem is flagged, and never stops an edit, since a
// foreman has to pass through bad plans on the way to a good one.
import ./calendar { Calendar }
import ./plan { Plan }
import ./work { Job }

pub type Problem = frost | closed(closure: Text) | shared_level(job: Text) | no_team

// How many teams the jobs need in a week.
pub fn teams_at_work(jobs: [Job], week: Int) -> Int { jobs.count(job => job.work().has(week)) }

// `job` stands in for the plan's job of the same id, so it can be a move that hasn't been made yet.
pub fn problems_of(plan: Plan, calendar: Calendar, job: Job) -> List<Problem> {
  require job.fits(calendar.weeks())
  claim result.has(:frost) == not job.is_in_season(calendar)

  // A closure is flagged even if it only meets the scaffolders, in the week before or after.
  claim every closure in plan.closures {
    if closure.bays.has(job.bay) and closure.span().overlaps(job.footprint()) {
      result.has(:closed(closure.name))
    }
  }

  frost: List<Problem> = if job.is_in_season(calendar) { [] } else { [:frost] }
  closed = plan.closures
    .filter(closure => closure.bays.has(job.bay) and closure.span().overlaps(job.footprint()))
    .map(closure => Problem.closed(closure.name))

  frost + closed + conflicts(plan, job)
}

// The problems that a job has with other jobs.
fn conflicts(plan: Plan, job: Job) -> List<Problem> {
  claim not result.has(:frost)

  others = plan.jobs.filter(other => other.id != job.id and other.stay().overlaps(job.stay()))
  var found = others
    .filter(other => other.bay == job.bay and other.level == job.level)
    .map(other => Problem.shared_level(other.name))

  // The busiest week of a job is one in which it or another job starts.
  starts = [job.start] + others.map(other => other.start).filter(week => job.work().has(week))
  if starts.any(week => teams_at_work(others, week) >= plan.settings.teams) { found.push(:no_team) }
  found
}
