// A better plan, in which only the starts of some jobs have changed.
import ./advice { is_trouble_free, openings }
import ./blocks { Block }
import ./calendar { Calendar }
import ./costs { total_of }
import ./differences { is_difference, only_in }
import ./fairness { differ_only_in_starts, is_fair }
import ./plan { Plan }
import ./problems { flagged_jobs }
import ./schedule { derive }
import ./search
import ./work { Job, Week }

// `job` is as it stands now.
pub data Move { job: Job, start: Week }

// All but the calendar and the plans is what the foreman is shown.
pub type Proposal {
  calendar: Calendar,
  pub readonly from: Week,
  pub readonly before: Plan,
  pub readonly after: Plan,
  pub readonly moves: List<Move>,
  pub readonly old_total: Int,
  pub readonly new_total: Int,
  pub readonly still_flagged: List<Job>,
  // The scaffold before `from` that only the new plan rents, and that only the old one does.
  pub readonly kept_up: List<Block>,
  pub readonly taken_down: List<Block>,
}
  claim differ_only_in_starts(@before, @after)
  claim lists_each_move(@moves, @before, @after)
  claim @old_total == total_of(@before, @calendar) and @new_total == total_of(@after, @calendar)
  claim @still_flagged == flagged_jobs(@after, @calendar)
  claim is_difference(@kept_up, derive(@after, @calendar), derive(@before, @calendar), @from)
  claim is_difference(@taken_down, derive(@before, @calendar), derive(@after, @calendar), @from)

spec fn lists_each_move(moves: [Move], before: Plan, after: Plan) -> Bool {
  every move: Move {
    moves.has(move) == any i, job in before.jobs {
      move.job == job and move.start == after.jobs[i].start and move.start != job.start
    }
  }
}

// No job that's free has a safe start, from that week on, that would clear its flags or save money.
spec fn is_settled(plan: Plan, calendar: Calendar, from: Week, job: Job) -> Bool {
  job.is_pinned or job.start < from or every opening in openings(plan, calendar, job) {
    opening.start < from or (is_trouble_free(plan, calendar, job) and opening.extra_cost >= 0)
  }
}

// It's none if no better plan was found.
pub fn propose(
  plan: Plan,
  calendar: Calendar,
  from: Week,
  effort: Int = search.usual_effort,
) -> Proposal? {
  claim if result is some(found) {
    found.before == plan
      and found.calendar == calendar
      and found.from == from
      and is_fair(plan, found.after, calendar, from)
  }

  claim if result is some(found) {
    (found.still_flagged.size, found.new_total)
      < (flagged_jobs(plan, calendar).size, found.old_total)
  }

  claim if result is some(found) {
    every job in found.after.jobs { is_settled(found.after, calendar, from, job) }
  }

  after = settled(search.improve(plan, calendar, from, effort: effort), calendar, from)
  if not is_fair(plan, after, calendar, from) { panic("the proposal breaks a rule") }
  (old_total, new_total) = (total_of(plan, calendar), total_of(after, calendar))
  still_flagged = flagged_jobs(after, calendar)
  if (still_flagged.size, new_total) >= (flagged_jobs(plan, calendar).size, old_total) {
    return none
  }

  var moves = List<Move>()
  for i, job in plan.jobs {
    if after.jobs[i].start != job.start { moves.push(Move { job, start: after.jobs[i].start }) }
  }

  (was, now) = (derive(plan, calendar), derive(after, calendar))
  Proposal {
    calendar,
    from,
    before: plan,
    after,
    moves,
    old_total,
    new_total,
    still_flagged,
    kept_up: only_in(now, was, from),
    taken_down: only_in(was, now, from),
  }
}

// Moves one job at a time until none has a better start. That comes to an end, since each move
// clears a flag or saves money, and adds no flag.
fn settled(take plan: Plan, calendar: Calendar, from: Week) -> Plan {
  claim every job in result.jobs { is_settled(result, calendar, from, job) }

  loop {
    unsettled = plan.jobs.filter(job => better_start(plan, calendar, from, job) is not none)
    if unsettled.is_empty() { return plan }
    for job in unsettled {
      start = better_start(plan, calendar, from, job) else continue
      plan.put_job(Job { ..job, start }) catch _ { panic("a safe start was refused") }
    }
  }
}

fn better_start(plan: Plan, calendar: Calendar, from: Week, job: Job) -> Week? {
  claim (result is none) == is_settled(plan, calendar, from, job)

  if not job.is_free(from) { return none }
  allowed = openings(plan, calendar, job).filter(opening => opening.start >= from)
  best = try advice.cheapest(allowed, job.start)
  if best.extra_cost >= 0 and is_trouble_free(plan, calendar, job) { return none }
  best.start
}

pub data OutOfDate {}

pub fn Proposal.accept_in(self, edit plan: Plan) {
  claim succeeds == (old plan == @before)
  claim if fails { identical(plan, old plan) }

  // Only the starts that were listed change, and the total is the one that was shown.
  claim if succeeds {
    differ_only_in_starts(old plan, plan)
      and lists_each_move(@moves, old plan, plan)
      and total_of(plan, @calendar) == @new_total
  }

  if plan != @before { fail OutOfDate {} }
  plan = @after
}
