// What's claimed of the rentals and decisions that the page draws, prices and exports. Nothing here
// runs, and schedule.stet has to prove it.
import ./blocks { Block }
import ./building { Bay }
import ./calendar { Calendar }
import ./plan { Plan }
import ./scaffold { should_stand }
import ./schedule { Decision, Rental, Schedule }
import ./site { Site }

pub spec fn is_rented(rentals: [Rental], bay: Bay, level: Int, week: Int) -> Bool {
  any rental in rentals { holds(rental.block, bay, level, week) }
}

pub spec fn is_decided(decisions: [Decision], bay: Bay, level: Int, week: Int) -> Bool {
  any gap in decisions { holds(gap.block, bay, level, week) }
}

pub spec fn holds(block: Block, bay: Bay, level: Int, week: Int) -> Bool {
  block.bay == bay
    and block.lowest <= level <= block.highest
    and block.span.from <= week < block.span.to
}

// Rule 1: an upper level never stands without those beneath it.
pub spec fn is_grounded(rentals: [Rental]) -> Bool {
  every rental in rentals {
    every level in 1..rental.block.highest {
      every week in rental.block.span.from..rental.block.span.to {
        is_rented(rentals, rental.block.bay, level, week)
      }
    }
  }
}

// No level is paid for twice in one week.
pub spec fn has_no_overlap(rentals: [Rental]) -> Bool {
  every i, a in rentals {
    every j, b in rentals { i == j or are_apart(a.block, b.block) }
  }
}

pub spec fn are_apart(a: Block, b: Block) -> Bool {
  a.bay != b.bay
    or a.highest < b.lowest
    or b.highest < a.lowest
    or a.span.to <= b.span.from
    or b.span.to <= a.span.from
}

// Each of its levels should stand for all of its weeks, and not in the week before or after.
pub spec fn is_right_rental(site: Site, rental: Rental) -> Bool {
  (block, span) = (rental.block, rental.block.span)
  1 <= block.lowest <= block.highest <= block.bay.levels
    and 0 <= span.from
    and span.to <= site.weeks()
    and (every level in block.lowest..=block.highest {
      (every week in span.from..span.to { should_stand(site, level, week) })
        and not should_stand(site, level, span.from - 1)
        and not should_stand(site, level, span.to)
    })
    and rental.cost
      == (block.highest - block.lowest + 1)
        * (site.rates.erection + site.rent(span) + site.rates.removal)
}

// Rule 2, in the figures that the foreman is shown.
pub spec fn is_right_decision(site: Site, gap: Decision) -> Bool {
  (block, span) = (gap.block, gap.block.span)
  levels = block.highest - block.lowest + 1
  1 <= block.lowest <= block.highest <= block.bay.levels
    and (every level in block.lowest..=block.highest { site.is_idle_gap(level, span) })
    and gap.winter_weeks == site.calendar.frost[span.from..span.to].count(is_winter => is_winter)
    and gap.leaving == levels * site.rent(span)
    and gap.rebuilding == levels * (site.rates.removal + site.rates.erection)
    and (every level in block.lowest..=block.highest {
      (gap.verdict == :must_clear) == site.must_be_clear(level, span)
    })
    and (gap.verdict == :leave_up) == (gap.verdict != :must_clear and gap.leaving < gap.rebuilding)
}

// Whether the rentals and decisions of one bay are right, and none is missing.
pub spec fn is_right_for(site: Site, bay: Bay, rentals: [Rental], decisions: [Decision]) -> Bool {
  (every rental in rentals {
    if rental.block.bay == bay { is_right_rental(site, rental) }
  })
    and (every gap in decisions {
      if gap.block.bay == bay { is_right_decision(site, gap) }
    })
    and every level in 1..=bay.levels {
      every week in 0..site.weeks() {
        (if should_stand(site, level, week) { is_rented(rentals, bay, level, week) })
          and (if site.is_between_needs(level, week) { is_decided(decisions, bay, level, week) })
      }
    }
}

pub spec fn is_schedule_of(plan: Plan, calendar: Calendar, shown: Schedule) -> Bool {
  every bay: Bay {
    is_right_for(plan.site(bay, calendar), bay, shown.rentals, shown.decisions)
  }
}
