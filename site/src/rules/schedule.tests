import ./model { Lift, Wait }
import ./problems
import ./samples { Sketch, fixed_sketch, fixed_sketches, small_plan }
import ./stages { Stage, stage_of }

fn schedule_of(plan: Plan) -> Schedule { derive(plan, plan.settings.calendar()) }

fn outline(block: Block) -> Text {
  "{block.bay.name} {block.lowest}-{block.highest} {block.span.from}..{block.span.to}"
}

test "levels that go up and come down together are one rental" {
  expect schedule_of(small_plan()).rentals.map(rental => (outline(rental.block), rental.cost)) == [
    ("tower 1-2 20..74", 2 * (4000 + 54 * 100 + 22 * 50)),
    ("tower 3-3 20..30", 4000 + 10 * 100),
    ("tower 3-3 70..74", 4000 + 4 * 100),
    ("apse 1-1 14..16", 4000 + 2 * 100),
    ("apse 1-1 22..24", 4000 + 2 * 100),
  ]
}

test "each gap is priced for all of its levels" {
  decisions = schedule_of(small_plan()).decisions
  expect decisions.map(gap => (outline(gap.block), gap.leaving, gap.rebuilding, gap.verdict)) == [
    ("tower 1-2 30..38", 1600, 8000, :leave_up),
    ("tower 3-3 30..70", 5100, 4000, :rebuild),
    ("tower 1-2 42..70", 7800, 8000, :leave_up),
    ("apse 1-1 16..22", 600, 4000, :must_clear),
  ]
}

test "the rentals hold each level's rented spans exactly once" (sketch: Sketch) {
  plan = sketch.plan()
  rentals = schedule_of(plan).rentals
  for bay in Bay.all {
    for i, tier in scaffold.derive(plan.site(bay, plan.settings.calendar()), bay.levels) {
      blocks =
        rentals.map(rental => rental.block).filter(it => it.bay == bay and it.has_level(i + 1))
      expect blocks.map(block => block.span) == tier.rented
    }
  }
}

test "no scaffold is on a ticked level, even half built, unless a job there is flagged" (
  sketch: Sketch,
) {
  plan = sketch.plan()
  (calendar, schedule) = (plan.settings.calendar(), schedule_of(plan))
  for closure in plan.closures {
    for bay in closure.bays {
      is_flagged = plan.jobs.any(job => {
        job.bay == bay
          and job.footprint().overlaps(closure.span())
          and problems.problems_of(plan, calendar, job).has(:closed(closure.name))
      })

      for level in closure.levels {
        for week in closure.start..closure.span().to {
          expect is_flagged or stage_of(schedule, bay, level, week) == :absent
        }
      }
    }
  }
}

// Whether a gap stays up during a closure, one of whose levels matches the gap's highest.
fn stays_in_a_closure(plan: Plan, gaps: [Decision], matches: fn(Int, Int) -> Bool) -> Bool {
  gaps.any(
    gap => gap.verdict == :leave_up and plan.closures.any(closure => {
      closure.bays.has(gap.block.bay)
        and closure.span().overlaps(gap.block.span)
        and closure.levels.any(ticked => matches(ticked, gap.block.highest))
    })
  )
}

// If the generator stopped making one of these, the tests that use it would pass without trying it.
test "generated plans reach the cases that matter" {
  var reached = Map<Text, Int>()
  for number in 0..fixed_sketches {
    plan = fixed_sketch(number).plan()
    (calendar, schedule) = (plan.settings.calendar(), schedule_of(plan))
    (gaps, blocks) = (schedule.decisions, schedule.rentals.map(rental => rental.block))
    flags = plan.jobs.map(job => problems.problems_of(plan, calendar, job))
    cases = [
      ("left up in winter", gaps.any(gap => gap.verdict == :leave_up and gap.winter_weeks > 0)),
      ("a tie", gaps.any(gap => gap.verdict == :rebuild and gap.difference() == 0)),
      (
        "cleared at a loss",
        gaps.any(gap => gap.verdict == :must_clear and gap.leaving < gap.rebuilding),
      ),
      (
        "cleared and dearer",
        gaps.any(gap => gap.verdict == :must_clear and gap.leaving > gap.rebuilding),
      ),
      (
        "down for one week",
        gaps.any(gap => gap.verdict != :leave_up and gap.block.span.weeks() == 1),
      ),
      ("upper levels alone", gaps.any(gap => gap.verdict == :rebuild and gap.block.lowest > 1)),
      ("the first week", blocks.any(block => block.span.from == 1)),
      ("the last week of six years", blocks.any(block => block.span.to == 311)),
      ("a closure of several bays", plan.closures.any(closure => closure.bays.size > 1)),
      ("a closure at the end", plan.closures.any(closure => closure.span().to == calendar.weeks())),
      (
        "mortar in season",
        plan.jobs.any(job => job.trade.uses_mortar and job.is_in_season(calendar)),
      ),
      (
        "frost in curing alone",
        plan.jobs.any(job => not job.is_in_season(calendar) and calendar.is_frost_free(job.work())),
      ),
      ("no team", flags.any(found => found == [:no_team])),
      ("a shared level", flags.any(found => found is [:shared_level(_)])),
      ("work overhead", flags.any(found => found is [:overhead(_, _)])),
      ("a start that's too soon", flags.any(found => found is [:too_soon_after(_, _)])),
      ("one week too soon", flags.any(found => found.any(flag => flag is :too_soon_after(_, 1)))),
      ("a closed bay", flags.any(found => found is [:closed(_)])),
      (
        "left up under a ticked level",
        stays_in_a_closure(plan, gaps, (ticked, top) => ticked > top),
      ),
      (
        "left up over a ticked level",
        stays_in_a_closure(plan, gaps, (ticked, top) => ticked < top),
      ),
    ]

    for (name, is_reached) in cases { reached.get_or_insert(name, 0) += Int(is_reached) }
  }

  expect reached.keys().filter(name => reached[name] < 5) == []
}

// What the schedule says of one level.
fn lift_of(schedule: Schedule, bay: Bay, level: Int, weeks: Int) -> Lift {
  gaps = schedule.decisions.filter(gap => gap.block.bay == bay and gap.block.has_level(level))
  waits = gaps.map(gap => {
    (span, levels) = (gap.block.span, gap.block.highest + 1 - gap.block.lowest)
    expect gap.leaving % levels == 0 and gap.rebuilding % levels == 0
    Wait {
      from: span.from,
      to: span.to,
      winter_weeks: gap.winter_weeks,
      leaving: gap.leaving / levels,
      rebuilding: gap.rebuilding / levels,
      verdict: gap.verdict,
    }
  })

  stands = List.filled_by(weeks, week => stage_of(schedule, bay, level, week) == :standing)
  Lift { waits, stands }
}

test "every level's decisions and stages agree with the model" (sketch: Sketch) {
  plan = sketch.plan()
  (schedule, expected) = (schedule_of(plan), model.of(plan))
  for bay in Bay.all {
    // This includes the levels above the top of the bay, which should have nothing.
    for level in 1..=7 {
      lift = expected.lift(bay, level)
      expect lift_of(schedule, bay, level, expected.weeks()) == lift
      for week, stands in lift.stands {
        if stands { continue }
        stage: Stage = match (lift.stands.get(week - 1), lift.stands.get(week + 1)) {
          (_, some(true)) => :going_up
          (some(true), _) => :coming_down
          else => :absent
        }

        expect stage_of(schedule, bay, level, week) == stage
      }
    }
  }
}

test "neighboring levels with the same weeks are never listed apart, unless a closure parts them" (
  sketch: Sketch,
) {
  schedule = schedule_of(sketch.plan())
  for blocks in [
    schedule.rentals.map(it => it.block),
    schedule.decisions.filter(it => it.verdict == :must_clear).map(it => it.block),
    schedule.decisions.filter(it => it.verdict != :must_clear).map(it => it.block),
  ] {
    for lower in blocks {
      above = blocks.filter(it => it.bay == lower.bay and it.lowest == lower.highest + 1)
      expect above.all(upper => upper.span != lower.span)
    }
  }
}
