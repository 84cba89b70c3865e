// The scaffolding of the whole building, as rentals and decisions. Neighboring levels that go up
// and come down together are listed once.
import ./building { Bay }
import ./calendar { Calendar }
import ./plan { Plan }
import ./scaffold { Gap, Tier, Verdict }
import ./spans { Span }

// Some neighboring levels of a bay, over a stretch of weeks.
pub data Block { bay: Bay, lowest: Int, highest: Int, span: Span }

pub fn Block.levels(self) -> Int { @highest - @lowest + 1 }

pub fn Block.has_level(self, level: Int) -> Bool { @lowest <= level <= @highest }

// The costs here are for all the levels of the block.
pub data Rental { block: Block, cost: Int }

pub data Decision {
  block: Block,
  winter_weeks: Int,
  leaving: Int,
  rebuilding: Int,
  verdict: Verdict,
}

pub fn Decision.difference(self) -> Int { (@leaving - @rebuilding).abs() }

pub data Schedule { rentals: List<Rental>, decisions: List<Decision> }

pub fn derive(plan: Plan, calendar: Calendar) -> Schedule {
  var rentals = List<Rental>(), decisions = List<Decision>()
  for bay in Bay.all {
    site = plan.site(bay, calendar)
    tiers = scaffold.derive(site, bay.levels)
    for (block, hire) in stack(bay, tiers.map(tier => tier.hires), hire => hire) {
      rentals.push(Rental { block, cost: block.levels() * site.hire_cost(hire) })
    }

    for (block, gap) in stack(bay, tiers.map(tier => tier.gaps), gap => gap.span) {
      decisions.push(decision(block, gap, calendar))
    }
  }

  Schedule { rentals, decisions }
}

fn decision(block: Block, gap: Gap, calendar: Calendar) -> Decision {
  Decision {
    block,
    winter_weeks: calendar.frost_weeks(gap.span),
    leaving: block.levels() * gap.leaving,
    rebuilding: block.levels() * gap.rebuilding,
    verdict: gap.verdict,
  }
}

// Joins each item to its equals on the levels straight above it. The blocks are in order of time.
fn stack<T: Equal + Copy + Owned>(
  bay: Bay,
  levels: [List<T>],
  span_of: fn(T) -> Span,
) -> List<(Block, T)> {
  claim every (block, item) in result {
    block.bay == bay and block.span == span_of(item) and is_stack_of(levels, block, item)
  }

  claim every i, items in levels {
    every item in items { is_stacked(result, i + 1, item) }
  }

  var blocks = List<(Block, T)>()
  for i, items in levels {
    invariant every (block, item) in blocks { is_stack_of(levels, block, item) }
    invariant every lower in 0..i {
      every item in levels[lower] { is_stacked(blocks, lower + 1, item) }
    }

    for at, item in items {
      invariant every (block, own) in blocks { is_stack_of(levels, block, own) }
      invariant every lower in 0..i {
        every own in levels[lower] { is_stacked(blocks, lower + 1, own) }
      }

      invariant every done in items[..at] { is_stacked(blocks, i + 1, done) }

      if i > 0 and levels[i - 1].has(item) { continue }
      height = levels[i..].find_where(above => not above.has(item)) else (levels.size - i)
      blocks.push((Block { bay, lowest: i + 1, highest: i + height, span: span_of(item) }, item))
    }
  }

  blocks.sort_by(((block, _)) => block.span.from)
  blocks
}

// Whether all of the block's levels have the item, and neither the one above nor the one below
// does.
spec fn is_stack_of<T: Equal>(levels: [List<T>], block: Block, item: T) -> Bool {
  1 <= block.lowest <= block.highest <= levels.size
    and (every i in block.lowest - 1..block.highest { levels[i].has(item) })
    and (block.lowest == 1 or not levels[block.lowest - 2].has(item))
    and (block.highest == levels.size or not levels[block.highest].has(item))
}

spec fn is_stacked<T: Equal>(blocks: [(Block, T)], level: Int, item: T) -> Bool {
  any (block, own) in blocks { own == item and block.has_level(level) }
}

pub type Stage = absent | going_up | standing | coming_down

// If a level comes down and goes back up within one week, it counts as going up.
pub fn Schedule.stage(self, bay: Bay, level: Int, week: Int) -> Stage {
  hires = @rentals
    .filter(rental => rental.block.bay == bay and rental.block.has_level(level))
    .map(rental => rental.block.span)

  if spans.covers(hires, week) { return :standing }
  if spans.covers(hires, week + 1) { return :going_up }
  if spans.covers(hires, week - 1) { return :coming_down }
  :absent
}
