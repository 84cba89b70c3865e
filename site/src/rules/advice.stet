// Where else a job could go, if every other job stays where it is.
import ./calendar { Calendar }
import ./plan { Plan }
import ./problems { problems_of }
import ./scaffold
import ./site { Site }
import ./work { Job, Week }

// A week in which a job could start with no problem, and what that would add to the plan's cost.
pub data Opening { start: Week, extra_cost: Int }

pub fn openings(plan: Plan, calendar: Calendar, job: Job) -> List<Opening> {
  claim every opening in result {
    is_trouble_free(plan, calendar, Job { ..job, start: opening.start })
  }

  site = plan.site(job.bay, calendar)
  cost_now = scaffolding_with(site, job)
  var found = List<Opening>()
  for week in 0..calendar.weeks() {
    start = Week.of(week) else break
    moved = Job { ..job, start }
    if is_trouble_free(plan, calendar, moved) {
      found.push(Opening { start, extra_cost: scaffolding_with(site, moved) - cost_now })
    }
  }

  found
}

fn is_trouble_free(plan: Plan, calendar: Calendar, job: Job) -> Bool {
  claim if result { job.fits(calendar.weeks()) and job.is_in_season(calendar) }

  job.fits(calendar.weeks()) and problems_of(plan, calendar, job).is_empty()
}

// A move changes neither the stonework nor any other bay, so only this bay needs to be priced.
fn scaffolding_with(site: Site, job: Job) -> Int {
  changed = Site { ..site, jobs: site.jobs.filter(other => other.id != job.id) + [job] }
  scaffold.derive(changed, job.bay.levels)
    .sum(tier => tier.hires.sum(hire => changed.hire_cost(hire)))
}

// Of openings that cost the same, the one that moves the job least is best.
pub fn cheapest(openings: [Opening], start: Week) -> Opening? {
  openings.min_by(opening => (opening.extra_cost, (opening.start - start).abs()))
}

pub fn nearest(openings: [Opening], start: Week) -> Opening? {
  openings.min_by(opening => ((opening.start - start).abs(), opening.extra_cost))
}
