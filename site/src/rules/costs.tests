import ./model
import ./samples { Sketch, small_plan }

fn costs_of(plan: Plan, from: Int, to: Int) -> Costs {
  calendar = plan.settings.calendar()
  during(Span { from, to }, plan, calendar, schedule.derive(plan, calendar))
}

test "the small plan costs what it does by hand" {
  rent = 2 * (54 * 100 + 22 * 50) + (10 + 4 + 2 + 2) * 100
  expect costs_of(small_plan(), 0, 104)
    == Costs { stonework: 18 * 2000, erection: 6 * 3000, rent, removal: 6 * 1000 }
}

test "erection is paid in the week before a rental, and removal in the week after" {
  expect costs_of(small_plan(), 13, 14) == Costs { erection: 3000 }
  expect costs_of(small_plan(), 16, 17) == Costs { removal: 1000 }
}

test "both simple policies cost more" {
  decisions = schedule.derive(small_plan(), small_plan().settings.calendar()).decisions
  expect extra_if_always_rebuilt(decisions) == 6400 + 200
  expect extra_if_always_left(decisions) == 1100
}

test "the periods add up to the whole, and so do the rentals" (sketch: Sketch, week: u16) {
  plan = sketch.plan()
  weeks = plan.settings.weeks()
  (whole, cut) = (costs_of(plan, 0, weeks), 1 + Int(week) % (weeks - 1))
  expect costs_of(plan, 0, cut).total() + costs_of(plan, cut, weeks).total() == whole.total()
  expect schedule.derive(plan, plan.settings.calendar()).rentals.sum(rental => rental.cost)
    == whole.scaffolding()
}

test "the bill and each year's share agree with the model" (sketch: Sketch) {
  plan = sketch.plan()
  (calendar, expected) = (plan.settings.calendar(), model.of(plan))
  expect of(plan, calendar, schedule.derive(plan, calendar)) == expected.bill(0, expected.weeks())
  for year in calendar.years() {
    expect costs_of(plan, year.from, year.to) == expected.bill(year.from, year.to)
  }
}

test "each simple policy costs what it would if it were carried out" (sketch: Sketch) {
  plan = sketch.plan()
  (decisions, expected) =
    (schedule.derive(plan, plan.settings.calendar()).decisions, model.of(plan))
  weeks = expected.weeks()
  decided = costs_of(plan, 0, weeks).scaffolding()
  rebuilt = expected.bill(0, weeks, bridged: [])
  left = expected.bill(0, weeks, bridged: [:leave_up, :rebuild])
  expect decided + extra_if_always_rebuilt(decisions)
    == rebuilt.erection + rebuilt.rent + rebuilt.removal
  expect decided + extra_if_always_left(decisions) == left.erection + left.rent + left.removal
}
