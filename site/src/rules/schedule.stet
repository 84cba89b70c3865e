// The scaffolding of the whole building, as rentals and decisions. Neighboring levels that go up
// and come down together are listed once.
import ./blocks { Block, is_stack_of, is_stacked, stack }
import ./building { Bay }
import ./calendar { Calendar }
import ./plan { Plan }
import ./promises {
  is_decided, is_grounded, is_rented, is_right_decision, is_right_for, is_right_rental,
}
import ./scaffold { Gap, Tier, Verdict, should_stand }
import ./site { Site }
import ./spans { Span }

// The costs here are for all the levels of the block.
pub data Rental { block: Block, cost: Int }

pub data Decision {
  block: Block,
  winter_weeks: Int,
  leaving: Int,
  rebuilding: Int,
  verdict: Verdict,
}

pub fn Decision.difference(self) -> Int { (@leaving - @rebuilding).abs() }

pub type Schedule { pub readonly rentals: List<Rental>, pub readonly decisions: List<Decision> }
  claim is_grounded(@rentals)
  claim promises.has_no_overlap(@rentals)

pub fn Schedule.rented_spans(self, bay: Bay, level: Int) -> List<Span> {
  claim every week: Int {
    spans.covers(result, week) == is_rented(@rentals, bay, level, week)
  }

  @rentals
    .filter(rental => rental.block.bay == bay and rental.block.has_level(level))
    .map(rental => rental.block.span)
}

pub fn derive(plan: Plan, calendar: Calendar) -> Schedule {
  claim promises.is_schedule_of(plan, calendar, result)

  bays = Bay.all.map(bay => derive_bay(plan.site(bay, calendar), bay))
  proof bays_join(bays)
  Schedule {
    rentals: bays.flat_map(bay => bay.rentals),
    decisions: bays.flat_map(bay => bay.decisions),
  }
}

// Putting the bays together takes nothing from under any of them, and none overlaps another.
proof fn bays_join(bays: [Schedule]) {
  require every i, part in bays {
    every rental in part.rentals { Int(rental.block.bay) == i }
  }

  spec rentals = bays.flat_map(bay => bay.rentals)
  claim is_grounded(rentals) and promises.has_no_overlap(rentals)
  claim every rental in rentals { Int(rental.block.bay) < bays.size }

  last = bays.last() else return
  others = bays[..bays.size - 1]
  bays_join(others)
  prove identical(rentals, others.flat_map(bay => bay.rentals) + last.rentals)
  rentals_join(others.flat_map(bay => bay.rentals), last.rentals)
}

proof fn rentals_join(first: [Rental], second: [Rental]) {
  require is_grounded(first), promises.has_no_overlap(first)
  require is_grounded(second), promises.has_no_overlap(second)
  require every a in first {
    every b in second { a.block.bay != b.block.bay }
  }

  claim is_grounded(first + second)
  claim promises.has_no_overlap(first + second)
}

fn derive_bay(site: Site, bay: Bay) -> Schedule {
  claim every rental in result.rentals { rental.block.bay == bay }
  claim every gap in result.decisions { gap.block.bay == bay }
  claim is_right_for(site, bay, result.rentals, result.decisions)

  tiers = scaffold.derive(site, bay.levels)
  rentals = rentals_of(site, bay, tiers)
  prove every rental in rentals {
    every level in 1..rental.block.highest {
      every week in rental.block.span.from..rental.block.span.to {
        is_rented(rentals, bay, level, week)
      }
    }
  } by {
    // The rental's top level is a tier that stands, and tiers rest on each other.
    prove tiers[rental.block.highest - 1].stands(week) and tiers[level - 1].stands(week)
  }

  Schedule { rentals, decisions: decisions_of(site, bay, tiers) }
}

fn rentals_of(site: Site, bay: Bay, tiers: [Tier]) -> List<Rental> {
  proved require tiers.size == bay.levels
  proved require every i, tier in tiers {
    scaffold.is_unbroken(tier)
      and every week: Int { tier.stands(week) == should_stand(site, i + 1, week) }
  }

  proved require every tier in tiers { tier.rented.all_distinct(span => span) }
  claim every rental in result { rental.block.bay == bay and is_right_rental(site, rental) }
  claim promises.has_no_overlap(result)
  claim every i, tier in tiers {
    every week: Int { tier.stands(week) == is_rented(result, bay, i + 1, week) }
  }

  rented = tiers.map(tier => tier.rented)
  stacked = stack(bay, rented, span => span)
  prove every i, (a, one) in stacked {
    every j, (b, other) in stacked { i == j or promises.are_apart(a, b) }
  } by {
    if i != j {
      prove (a.lowest, one) != (b.lowest, other)
      stacks_are_apart(tiers, rented, a, b)
    }
  }

  stacked.map(((block, span)) => Rental { block, cost: block.levels() * site.rental_cost(span) })
}

// Two blocks that shared a level and a week would have the same span, and so the same lowest level.
proof fn stacks_are_apart(tiers: [Tier], rented: [List<Span>], a: Block, b: Block) {
  require rented.size == tiers.size
  require every i, tier in tiers { scaffold.is_unbroken(tier) and rented[i] == tier.rented }
  require is_stack_of(rented, a, a.span), is_stack_of(rented, b, b.span)
  require a.lowest != b.lowest or a.span != b.span
  claim promises.are_apart(a, b)
}

fn decisions_of(site: Site, bay: Bay, tiers: [Tier]) -> List<Decision> {
  proved require tiers.size == bay.levels
  proved require every i, tier in tiers { scaffold.follows_rules(site, i + 1, tier) }
  claim every gap in result { gap.block.bay == bay and is_right_decision(site, gap) }
  claim every level in 1..=bay.levels {
    every week in 0..site.weeks() {
      if site.is_between_needs(level, week) { is_decided(result, bay, level, week) }
    }
  }

  stacked = stack(bay, tiers.map(tier => tier.gaps), gap => gap.span)
  prove every (block, gap) in stacked {
    every level in block.lowest..=block.highest {
      tiers[level - 1].gaps.has(gap) and site.is_idle_gap(level, gap.span)
    }
  }

  prove every (block, gap) in stacked {
    every level in block.lowest..=block.highest {
      tiers[level - 1].gaps.has(gap) and scaffold.is_weighed(site, level, gap)
    }
  }

  decisions = stacked.map(((block, gap)) => decision(site, block, gap))
  prove every i, tier in tiers {
    every gap in tier.gaps { is_stacked(stacked, i + 1, gap) }
  }

  prove every at, (block, _) in stacked { decisions[at].block == block }
  prove every i, tier in tiers {
    every gap in tier.gaps {
      every week in gap.span.from..gap.span.to { is_decided(decisions, bay, i + 1, week) }
    }
  }

  decisions
}

fn decision(site: Site, block: Block, gap: Gap) -> Decision {
  proved require 1 <= block.lowest <= block.highest <= block.bay.levels and block.span == gap.span
  proved require every level in block.lowest..=block.highest { site.is_idle_gap(level, gap.span) }
  proved require every level in block.lowest..=block.highest {
    scaffold.is_weighed(site, level, gap)
  }

  claim result.block == block and is_right_decision(site, result)

  Decision {
    block,
    winter_weeks: site.calendar.frost_weeks(gap.span),
    leaving: block.levels() * gap.leaving,
    rebuilding: block.levels() * gap.rebuilding,
    verdict: gap.verdict,
  }
}
