// What must never happen on the wall, worded without the rules that decide it. These go by
// `Schedule.stage`, so they cover the weeks of erection and removal too. `schedule.derive` claims
// `is_schedule_of`, so they hold for all that it returns.
import ./building { Bay }
import ./calendar { Calendar }
import ./plan { Plan }
import ./problems { problems_of }
import ./promises { is_rented, is_right_for, is_right_rental, is_schedule_of }
import ./scaffold { should_stand }
import ./schedule { Schedule }
import ./site { Site }
import ./spans { Span }
import ./work { Closure, Job, Week }

// No level is in the air, even while it's half built.
pub proof fn nothing_floats(shown: Schedule, bay: Bay, lower: Int, upper: Int, week: Week) {
  require 1 <= lower < upper

  spec above = shown.stage(bay, upper, week)
  spec below = shown.stage(bay, lower, week)
  claim match above {
    :standing => below == :standing
    :going_up => below is :standing | :going_up
    :coming_down => below != :absent
    :absent => true
  }
}

// No mason is left without a scaffold, and no fresh mortar is left out of reach.
pub proof fn every_job_is_reached(
  plan: Plan,
  calendar: Calendar,
  shown: Schedule,
  job: Job,
  level: Int,
  week: Week,
) {
  require is_schedule_of(plan, calendar, shown), calendar.weeks() == plan.settings.weeks()
  require plan.jobs.has(job), 1 <= level <= job.level, job.stay().has(week)
  claim shown.stage(job.bay, level, week) == :standing

  prove should_stand(plan.site(job.bay, calendar), level, week)
}

// A procession never meets a scaffold that the foreman wasn't warned of.
pub proof fn closed_bays_are_clear(
  plan: Plan,
  calendar: Calendar,
  shown: Schedule,
  closure: Closure,
  bay: Bay,
  level: Int,
  week: Week,
) {
  require is_schedule_of(plan, calendar, shown), calendar.weeks() == plan.settings.weeks()
  require plan.closures.has(closure), closure.bays.has(bay), closure.span().has(week)
  claim shown.stage(bay, level, week) == :absent
    or any job in plan.jobs { job.bay == bay and job.footprint().has(week) }
  claim every job in plan.jobs {
    if job.bay == bay and job.footprint().has(week) {
      problems_of(plan, calendar, job).has(:closed(closure.name))
    }
  }

  prove every job in plan.jobs {
    if job.footprint().has(week) { closure.span().overlaps(job.footprint()) }
  }

  site = plan.site(bay, calendar)
  if shown.stage(bay, level, week) != :absent { stands_for_a_job(site, shown, bay, level, week) }
}

proof fn stands_for_a_job(site: Site, shown: Schedule, bay: Bay, level: Int, week: Week) {
  require is_right_for(site, bay, shown.rentals, shown.decisions)
  require spans.covers(site.closures, week), shown.stage(bay, level, week) != :absent
  claim any job in site.jobs { job.footprint().has(week) }

  rented_as_it_should_be(site, shown, bay, level, week - 1)
  rented_as_it_should_be(site, shown, bay, level, week)
  rented_as_it_should_be(site, shown, bay, level, week + 1)
}

proof fn rented_as_it_should_be(site: Site, shown: Schedule, bay: Bay, level: Int, week: Int) {
  require is_right_for(site, bay, shown.rentals, shown.decisions)
  claim if is_rented(shown.rentals, bay, level, week) { should_stand(site, level, week) }
}

// Nothing is paid for before the first job that's as high as it, or after the last. So every
// erection and removal falls inside the plan, where the bill counts it.
pub proof fn rentals_begin_and_end_with_a_job(plan: Plan, calendar: Calendar, shown: Schedule) {
  require is_schedule_of(plan, calendar, shown), calendar.weeks() == plan.settings.weeks()
  claim every rental in shown.rentals {
    (block, span) = (rental.block, rental.block.span)
    (any job in plan.jobs {
      job.bay == block.bay and job.level >= block.highest and job.start == span.from
    })
      and (any job in plan.jobs {
        job.bay == block.bay and job.level >= block.highest and job.stay().to == span.to
      })
      and 1 <= span.from
      and span.to < calendar.weeks()
  } by {
    site = plan.site(rental.block.bay, calendar)
    prove is_right_rental(site, rental)
    ends_meet_jobs(site, rental.block.highest, rental.block.span)
    prove every job in site.jobs { job.bay == rental.block.bay and plan.jobs.has(job) }
  }
}

proof fn ends_meet_jobs(site: Site, level: Int, span: Span) {
  require 0 <= span.from, span.to <= site.weeks(), every job in site.jobs { job.fits(site.weeks()) }
  require should_stand(site, level, span.from), not should_stand(site, level, span.from - 1)
  require should_stand(site, level, span.to - 1), not should_stand(site, level, span.to)
  claim any job in site.jobs { job.level >= level and job.start == span.from }
  claim any job in site.jobs { job.level >= level and job.stay().to == span.to }
}
