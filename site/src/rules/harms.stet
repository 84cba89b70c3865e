// What must never happen, worded without the rules that decide it. Those about the scaffold go by
// `stage_of`, so they cover the weeks of erection and removal too. `schedule.derive` claims
// `is_schedule_of`, so they hold for all that it returns.
import ./advice { is_trouble_free }
import ./building { Bay, Level }
import ./calendar { Calendar }
import ./fairness { is_fair }
import ./order
import ./plan { Plan }
import ./problems { is_out_of_order, is_overhead, problems_of, shares_level }
import ./promises { is_rented, is_right_for, is_right_rental, is_schedule_of }
import ./scaffold { should_stand }
import ./schedule { Schedule }
import ./site { Site }
import ./spans { Span }
import ./stages { stage_of }
import ./teams { lacks_team, teams_taken }
import ./work { Closure, Job, Week }

// No level is in the air, even while it's half built.
pub proof fn nothing_floats(shown: Schedule, bay: Bay, lower: Int, upper: Int, week: Week) {
  require 1 <= lower < upper

  spec above = stage_of(shown, bay, upper, week)
  spec below = stage_of(shown, bay, lower, week)
  claim match above {
    :standing => below == :standing
    :going_up => below is :standing | :going_up
    :coming_down => below != :absent
    :absent => true
  }
}

// No mason is left without a scaffold, and no fresh mortar is left out of reach.
pub proof fn every_job_is_reached(
  plan: Plan,
  calendar: Calendar,
  shown: Schedule,
  job: Job,
  level: Int,
  week: Week,
) {
  require is_schedule_of(plan, calendar, shown), calendar.weeks() == plan.settings.weeks()
  require plan.jobs.has(job), 1 <= level <= job.level, job.stay().has(week)
  claim stage_of(shown, job.bay, level, week) == :standing

  prove should_stand(plan.site(job.bay, calendar), level, week)
}

// A procession never meets a scaffold that the foreman wasn't warned of.
pub proof fn ticked_levels_are_clear(
  plan: Plan,
  calendar: Calendar,
  shown: Schedule,
  closure: Closure,
  bay: Bay,
  level: Level,
  week: Week,
) {
  require is_schedule_of(plan, calendar, shown), calendar.weeks() == plan.settings.weeks()
  require plan.closures.has(closure), closure.bays.has(bay), closure.span().has(week)
  require closure.levels.has(level)
  claim stage_of(shown, bay, level, week) == :absent or any job in plan.jobs {
    job.bay == bay and job.level >= level and job.footprint().has(week)
  }

  // Nothing is ever left standing idle there.
  claim if stage_of(shown, bay, level, week) == :standing {
    any job in plan.jobs {
      job.bay == bay and job.level >= level and job.stay().has(week)
    }
  }

  claim every job in plan.jobs {
    if job.bay == bay and job.level >= level and job.footprint().has(week) {
      problems_of(plan, calendar, job).has(:closed(closure.name))
    }
  }

  site = plan.site(bay, calendar)
  if stage_of(shown, bay, level, week) != :absent {
    stands_for_a_job(site, shown, closure, bay, level, week)
  }
}

proof fn stands_for_a_job(
  site: Site,
  shown: Schedule,
  closure: Closure,
  bay: Bay,
  level: Level,
  week: Week,
) {
  require is_right_for(site, bay, shown.rentals, shown.decisions)
  require site.closures.has(closure), closure.span().has(week), closure.levels.has(level)
  require stage_of(shown, bay, level, week) != :absent
  claim any job in site.jobs { job.level >= level and job.footprint().has(week) }
  claim if stage_of(shown, bay, level, week) == :standing { site.needs(level, week) }

  rented_as_it_should_be(site, shown, bay, level, week - 1)
  rented_as_it_should_be(site, shown, bay, level, week + 1)
  ticked_level_is_never_idle(site, closure, level, week)
}

proof fn ticked_level_is_never_idle(site: Site, closure: Closure, level: Level, week: Int) {
  require site.closures.has(closure), closure.levels.has(level), closure.span().has(week)
  claim if should_stand(site, level, week) { site.needs(level, week) }

  prove site.needs(level, week) or site.brings_down(closure, level, week)
}

proof fn rented_as_it_should_be(site: Site, shown: Schedule, bay: Bay, level: Int, week: Int) {
  require is_right_for(site, bay, shown.rentals, shown.decisions)
  claim if is_rented(shown.rentals, bay, level, week) { should_stand(site, level, week) }
}

// A closure never takes down scaffold that could stay and is cheaper left up. An idle level could
// stay if, in each week of its gap, all the ticked levels at or beneath it are there anyway.
pub proof fn nothing_comes_down_in_vain(
  plan: Plan,
  calendar: Calendar,
  shown: Schedule,
  bay: Bay,
  level: Level,
  gap: Span,
) {
  spec site = plan.site(bay, calendar)

  require is_schedule_of(plan, calendar, shown), level <= bay.levels
  require site.is_idle_gap(level, gap), site.rent(gap) < site.rates.removal + site.rates.erection
  require every closure in plan.closures {
    every ticked in closure.levels {
      every week in gap.from..gap.to {
        if closure.bays.has(bay) and closure.span().has(week) and ticked <= level {
          any job in plan.jobs {
            job.bay == bay and job.level >= ticked and job.stay().has(week)
          }
        }
      }
    }
  }

  claim every week in gap.from..gap.to { stage_of(shown, bay, level, week) == :standing }

  prove every closure in site.closures {
    every ticked in closure.levels {
      every week in gap.from..gap.to {
        if closure.span().has(week) and ticked <= level { site.needs(ticked, week) }
      }
    }
  }

  prove not site.must_be_clear(level, gap)
  prove every week in gap.from..gap.to { should_stand(site, level, week) }
}

// A closure with every level ticked keeps its bays wholly clear. It flags any job that it meets
// there, and brings down any idle level.
pub proof fn six_ticks_close_the_bay(
  closure: Closure,
  job: Job,
  site: Site,
  level: Level,
  week: Int,
) {
  require every any_level: Level { closure.levels.has(any_level) }
  claim job.is_in_the_way_of(closure)
    == (closure.bays.has(job.bay) and closure.span().overlaps(job.footprint()))
  claim if not site.needs(level, week) {
    site.brings_down(closure, level, week) == closure.span().has(week)
  }
}

// Nothing is paid for before the first job that's as high as it, or after the last. So every
// erection and removal falls inside the plan, where the bill counts it.
pub proof fn rentals_begin_and_end_with_a_job(plan: Plan, calendar: Calendar, shown: Schedule) {
  require is_schedule_of(plan, calendar, shown), calendar.weeks() == plan.settings.weeks()
  claim every rental in shown.rentals {
    (block, span) = (rental.block, rental.block.span)
    (any job in plan.jobs {
      job.bay == block.bay and job.level >= block.highest and job.start == span.from
    })
      and (any job in plan.jobs {
        job.bay == block.bay and job.level >= block.highest and job.stay().to == span.to
      })
      and 1 <= span.from
      and span.to < calendar.weeks()
  } by {
    site = plan.site(rental.block.bay, calendar)
    prove is_right_rental(site, rental)
    ends_meet_jobs(site, rental.block.highest, rental.block.span)
    prove every job in site.jobs { job.bay == rental.block.bay and plan.jobs.has(job) }
  }
}

proof fn ends_meet_jobs(site: Site, level: Int, span: Span) {
  require 0 <= span.from, span.to <= site.weeks(), every job in site.jobs { job.fits(site.weeks()) }
  require should_stand(site, level, span.from), not should_stand(site, level, span.from - 1)
  require should_stand(site, level, span.to - 1), not should_stand(site, level, span.to)
  claim any job in site.jobs { job.level >= level and job.start == span.from }
  claim any job in site.jobs { job.level >= level and job.stay().to == span.to }
}

// No job ever waits for itself, even through others.
pub proof fn no_job_waits_for_itself(plan: Plan, ids: [Int]) {
  claim not order.is_loop(ids, plan.links)

  if order.is_loop(ids, plan.links) { order.every_loop_is_found(ids, plan.links) }
}

// A job that stays where it is has no trouble that it didn't have before. `propose` claims
// `is_fair`, so this holds for every proposal.
pub proof fn a_move_troubles_no_other_job(
  before: Plan,
  after: Plan,
  calendar: Calendar,
  from: Week,
  at: Int,
) {
  require is_fair(before, after, calendar, from)
  require 0 <= at < before.jobs.size, after.jobs[at].start == before.jobs[at].start

  spec job = before.jobs[at]
  claim every i, other in after.jobs {
    if shares_level(job, other) or is_overhead(job, other) or is_out_of_order(after, job, other) {
      other == before.jobs[i]
    }
  }

  claim if lacks_team(after, job) { lacks_team(before, job) }

  prove every week in job.start..job.start + job.weeks {
    if teams_taken(after, job, week) >= after.settings.teams {
      teams_taken(before, job, week) >= after.settings.teams
    }
  } by {
    if teams_taken(after, job, week) >= after.settings.teams {
      // All who are at work that week lack a team, so none of them has moved.
      prove every i, other in after.jobs {
        if other.work().has(week) { other == before.jobs[i] }
      } by {
        if other.work().has(week) { all_see_the_same_crowd(after.jobs, at, i, week) }
      }

      no_fewer_were_at_work(before.jobs, after.jobs, job.id, week)
    }
  }
}

spec fn others_at_work(jobs: [Job], id: Int, week: Int) -> Int {
  jobs.count(other => other.id != id and other.start <= week < other.start + other.weeks)
}

proof fn all_see_the_same_crowd(jobs: [Job], one: Int, other: Int, week: Int) {
  require 0 <= one < jobs.size, 0 <= other < jobs.size
  require jobs[one].work().has(week), jobs[other].work().has(week)
  require jobs.all_distinct(job => job.id)
  claim others_at_work(jobs, jobs[one].id, week) == others_at_work(jobs, jobs[other].id, week)

  // Each counts all who are at work but itself.
  counts_all_but_one(jobs, one, week)
  counts_all_but_one(jobs, other, week)
}

proof fn counts_all_but_one(jobs: [Job], at: Int, week: Int) {
  require 0 <= at < jobs.size, jobs[at].work().has(week), jobs.all_distinct(job => job.id)
  claim others_at_work(jobs, jobs[at].id, week)
    == jobs.count(job => job.start <= week < job.start + job.weeks) - 1

  if at < jobs.size - 1 { counts_all_but_one(jobs[..jobs.size - 1], at, week) }
}

proof fn no_fewer_were_at_work(before: [Job], after: [Job], id: Int, week: Int) {
  require before.size == after.size
  require every i, job in after {
    if job.work().has(week) { job == before[i] }
  }

  claim others_at_work(after, id, week) <= others_at_work(before, id, week)

  if after.size > 0 {
    no_fewer_were_at_work(before[..before.size - 1], after[..after.size - 1], id, week)
  }
}
