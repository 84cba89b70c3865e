// Where else a job could go, if every other job stays where it is.
import ./calendar { Calendar }
import ./plan { Plan }
import ./pricing { Pricing }
import ./problems { is_out_of_order, is_overhead, problems_of, shares_level }
import ./teams { lacks_team }
import ./work { Job, Week }

// A week in which a job could start with no problem, and what that would add to the plan's cost.
pub data Opening { start: Week, extra_cost: Int }

pub fn openings(plan: Plan, calendar: Calendar, job: Job) -> List<Opening> {
  claim every opening in result {
    is_trouble_free(plan, calendar, Job { ..job, start: opening.start })
  }

  // No start is suggested for a pinned job, and no other job's safe start is missed.
  claim if job.is_pinned { result.is_empty() }
  claim every start: Week {
    if not job.is_pinned and is_trouble_free(plan, calendar, Job { ..job, start }) {
      any opening in result { opening.start == start }
    }
  }

  if job.is_pinned { return [] }

  // A move changes neither the stonework nor any other bay, so only this bay needs to be priced.
  site = plan.site(job.bay, calendar)
  added = Pricing(site).added_costs(site.jobs.filter(other => other.id != job.id), job)
  var found = List<Opening>()
  for week in 0..calendar.weeks() {
    invariant every earlier: Week {
      if earlier < week and is_trouble_free(plan, calendar, Job { ..job, start: earlier }) {
        any opening in found { opening.start == earlier }
      }
    }

    start = Week.of(week) else break
    moved = Job { ..job, start }
    if is_trouble_free(plan, calendar, moved) {
      found.push(Opening { start, extra_cost: added[start] - added[job.start] })
    }
  }

  found
}

pub fn is_trouble_free(plan: Plan, calendar: Calendar, job: Job) -> Bool {
  claim result
    == (job.fits(calendar.weeks())
      and job.is_in_season(calendar)
      and (every closure in plan.closures { not job.is_in_the_way_of(closure) })
      and (every other in plan.jobs {
        not shares_level(job, other)
          and not is_overhead(job, other)
          and not is_out_of_order(plan, job, other)
      })
      and not lacks_team(plan, job))

  job.fits(calendar.weeks()) and problems_of(plan, calendar, job).is_empty()
}

// Of openings that cost the same, the one that moves the job least is best.
pub fn cheapest(openings: [Opening], start: Week) -> Opening? {
  claim (result is none) == openings.is_empty()
  claim if result is some(best) {
    openings.has(best) and every other in openings { best.extra_cost <= other.extra_cost }
  }

  openings.min_by(opening => (opening.extra_cost, (opening.start - start).abs()))
}

pub fn nearest(openings: [Opening], start: Week) -> Opening? {
  claim (result is none) == openings.is_empty()
  claim if result is some(best) {
    openings.has(best)
      and every other in openings { (best.start - start).abs() <= (other.start - start).abs() }
  }

  openings.min_by(opening => ((opening.start - start).abs(), opening.extra_cost))
}
