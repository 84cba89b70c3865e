// What a plan costs, and what its scaffolding would cost under a simpler policy.
import ./calendar { Calendar }
import ./plan { Plan }
import ./schedule { Decision, Schedule }
import ./spans { Span }

pub data Costs { stonework: Int = 0, erection: Int = 0, rent: Int = 0, removal: Int = 0 }

pub fn Costs.scaffolding(self) -> Int { @erection + @rent + @removal }

pub fn Costs.total(self) -> Int { @stonework + @scaffolding() }

pub fn of(plan: Plan, calendar: Calendar, schedule: Schedule) -> Costs {
  during(Span { from: 0, to: calendar.weeks() }, plan, calendar, schedule)
}

pub fn total_of(plan: Plan, calendar: Calendar) -> Int {
  of(plan, calendar, schedule.derive(plan, calendar)).total()
}

// Each cost falls in the week when its work is done.
pub fn during(period: Span, plan: Plan, calendar: Calendar, schedule: Schedule) -> Costs {
  rates = plan.settings.rates
  var costs = Costs {}
  for job in plan.jobs {
    if job.work().within(period) is some(part) { costs.stonework += part.weeks() * rates.team_week }
  }

  for rental in schedule.rentals {
    (levels, span) = (rental.block.levels(), rental.block.span)
    if period.has(span.from - 1) { costs.erection += levels * rates.erection }
    if span.within(period) is some(part) { costs.rent += levels * rates.rent(calendar, part) }
    if period.has(span.to) { costs.removal += levels * rates.removal }
  }

  costs
}

// How much more it would cost to take the scaffold down in every gap.
pub fn extra_if_always_rebuilt(decisions: [Decision]) -> Int {
  decisions.filter(gap => gap.verdict == :leave_up).sum(gap => gap.rebuilding - gap.leaving)
}

// How much more it would cost to leave it up in every gap, unless a closure brings it down.
pub fn extra_if_always_left(decisions: [Decision]) -> Int {
  decisions.filter(gap => gap.verdict == :rebuild).sum(gap => gap.leaving - gap.rebuilding)
}
