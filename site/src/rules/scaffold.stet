// Derives a bay's scaffold from its jobs.
import ./building { Level }
import ./site { Site }
import ./spans { Span, covers }

pub type Verdict = leave_up | rebuild | must_clear

// An idle gap, with what each choice would cost for one level.
pub data Gap { span: Span, leaving: Int, rebuilding: Int, verdict: Verdict }

// One level of a scaffold. It's erected in the week before each span that it's rented for, and
// removed in the week after.
pub data Tier { rented: List<Span>, gaps: List<Gap> }

pub fn Tier.stands(self, week: Int) -> Bool { covers(@rented, week) }

fn is_bridged(gaps: [Gap], week: Int) -> Bool {
  gaps.any(gap => gap.verdict == :leave_up and gap.span.has(week))
}

pub spec fn is_worth_bridging(site: Site, level: Int, span: Span) -> Bool {
  site.rent(span) < site.rates.removal + site.rates.erection and not site.must_be_clear(level, span)
}

// Rule 2, with no mention of how a scaffold is worked out.
pub spec fn should_stand(site: Site, level: Int, week: Int) -> Bool {
  0 <= week < site.weeks()
    and (site.needs(level, week) or any gap: Span {
      gap.has(week) and site.is_idle_gap(level, gap) and is_worth_bridging(site, level, gap)
    })
}

// A closure is the reason for coming down whenever it forces that, even if rebuilding is cheaper
// too.
pub spec fn is_weighed(site: Site, level: Int, gap: Gap) -> Bool {
  gap.leaving == site.rent(gap.span)
    and gap.rebuilding == site.rates.removal + site.rates.erection
    and (gap.verdict == :leave_up) == is_worth_bridging(site, level, gap.span)
    and (gap.verdict == :must_clear) == site.must_be_clear(level, gap.span)
}

// A tie is rebuilt, since leaving it up wouldn't be cheaper.
fn weigh(site: Site, level: Int, span: Span) -> Gap {
  require 0 <= span.from and span.to <= site.weeks()
  claim result.span == span and is_weighed(site, level, result)

  (leaving, rebuilding) = (site.rent(span), site.rates.rebuilding())
  verdict: Verdict = if not site.closures_against(level, span).is_empty() {
    :must_clear
  } else if leaving < rebuilding {
    :leave_up
  } else {
    :rebuild
  }

  Gap { span, leaving, rebuilding, verdict }
}

// A level stands just when a job needs it, or in an idle gap that's worth bridging.
pub spec fn follows_rules(site: Site, level: Int, tier: Tier) -> Bool {
  (every gap in tier.gaps {
    site.is_idle_gap(level, gap.span) and is_weighed(site, level, gap)
  })
    and (every week in 0..site.weeks() {
      if site.is_between_needs(level, week) {
        any gap in tier.gaps { gap.span.has(week) }
      }
    })
    and (every week in 0..site.weeks() {
      tier.stands(week) == (site.needs(level, week) or is_bridged(tier.gaps, week))
    })
    and every span in tier.rented { 0 <= span.from and span.to <= site.weeks() }
}

pub spec fn is_unbroken(tier: Tier) -> Bool {
  every span in tier.rented {
    0 <= span.from and not tier.stands(span.from - 1) and not tier.stands(span.to)
  }
}

fn derive_tier(site: Site, level: Int) -> Tier {
  claim follows_rules(site, level, result) and is_unbroken(result)
  claim result.rented.all_distinct(span => span)

  gaps = site.idle_gaps(level).map(span => weigh(site, level, span))
  standing = List.filled_by(site.weeks(), week => site.needs(level, week) or is_bridged(gaps, week))
  Tier { rented: spans.runs(standing), gaps }
}

// Returns the tiers from the ground up, so level 1 is at index 0.
pub fn derive(site: Site, levels: Level) -> List<Tier> {
  claim result.size == levels
  claim every i, tier in result { follows_rules(site, i + 1, tier) }
  claim every i, tier in result {
    every week: Int { tier.stands(week) == should_stand(site, i + 1, week) }
  }

  // A level that stays up isn't charged for coming down and going up again.
  claim every tier in result { is_unbroken(tier) and tier.rented.all_distinct(span => span) }

  // An upper level never stands without those beneath it.
  claim every upper in 0..result.size {
    every lower in 0..upper {
      every week: Int {
        if result[upper].stands(week) { result[lower].stands(week) }
      }
    }
  }

  tiers = List.filled_by(levels, i => derive_tier(site, i + 1))
  prove every upper in 0..tiers.size {
    every lower in 0..upper { rests_on(tiers[upper], tiers[lower]) }
  } by {
    tiers_nest(site, upper + 1, tiers[upper], lower + 1, tiers[lower])
  }

  prove every i, tier in tiers {
    every week: Int { tier.stands(week) == should_stand(site, i + 1, week) }
  } by {
    stands_as_it_should(site, i + 1, tier, week)
  }

  tiers
}

proof fn stands_as_it_should(site: Site, level: Int, tier: Tier, week: Int) {
  require follows_rules(site, level, tier)
  claim tier.stands(week) == should_stand(site, level, week)

  // A week is in only one idle gap, so it's the one that the tier weighed.
  prove every gap: Span {
    if gap.has(week) and site.is_idle_gap(level, gap) {
      every own in tier.gaps {
        if own.span.has(week) { own.span == gap }
      }
    }
  }
}

spec fn rests_on(upper: Tier, lower: Tier) -> Bool {
  every week: Int {
    if upper.stands(week) { lower.stands(week) }
  }
}

// Each level is decided by itself, and yet none is left in the air. A lower level is needed
// whenever an upper one is, so its idle gaps lie inside the upper one's. A part of a gap that's
// worth bridging costs no more rent and no closure brings it down, since that would
// bring down the upper level as well. So it's worth bridging too.
proof fn tiers_nest(site: Site, high: Int, upper: Tier, low: Int, lower: Tier) {
  require low < high, follows_rules(site, high, upper), follows_rules(site, low, lower)
  claim rests_on(upper, lower)

  prove every outer in upper.gaps {
    every week in outer.span.from..outer.span.to {
      if outer.verdict == :leave_up { lower.stands(week) }
    }
  } by {
    if outer.verdict == :leave_up { stands_under(site, high, outer.span, low, lower, week) }
  }
}

proof fn stands_under(site: Site, high: Int, outer: Span, low: Int, lower: Tier, week: Int) {
  require low < high, follows_rules(site, low, lower), outer.has(week)
  require site.is_idle_gap(high, outer), is_worth_bridging(site, high, outer)
  claim lower.stands(week)

  if site.needs(low, week) { return }
  prove site.needs(low, outer.from - 1) and site.needs(low, outer.to)
  inner = lower.gaps.first_where(gap => gap.span.has(week)) else return

  // The lower level is needed at both ends of the outer gap, so its own gap can't reach past them.
  prove outer.from <= inner.span.from and inner.span.to <= outer.to

  // This is where the proof relies on every level having the same prices.
  part_costs_no_more(site, inner.span, outer)
}

proof fn part_costs_no_more(site: Site, inner: Span, outer: Span) {
  require 0 <= outer.from <= inner.from, inner.to <= outer.to <= site.weeks()
  claim site.rent(inner) <= site.rent(outer)
}
