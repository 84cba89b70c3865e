import ./calendar { Season }

// Weeks 13 to 42 are the frost-free ones of 2027.
fn two_years() -> Calendar { Calendar(2027, 2, Season { first: 4, last: 10 }) }

fn job_of(trade: Trade, start: Week, weeks: Weeks) -> Job {
  Job { id: 1, name: "", trade, bay: :choir, level: 2, start, weeks, cure_weeks: 4 }
}

test "a mortar job is in season only if its last curing week is" {
  expect job_of(:repointing, 33, 6).is_in_season(two_years())
  expect not job_of(:repointing, 34, 6).is_in_season(two_years())
}

test "a mortar job can't begin before the last frost" {
  expect job_of(:sculpture, 13, 6).is_in_season(two_years())
  expect not job_of(:sculpture, 12, 6).is_in_season(two_years())
}

test "a mortar job that begins and ends in season can still have a winter in the middle" {
  expect not job_of(:rebuilding, 30, 40).is_in_season(two_years())
}

test "dry work has no curing period, and can be done in winter" {
  expect job_of(:glazing, 44, 6).is_in_season(two_years())
  expect job_of(:glazing, 44, 6).stay() == Span { from: 44, to: 50 }
}

test "a job fits only with a week to spare on each side, and below the top of its bay" {
  expect job_of(:repointing, 1, 98).fits(104)
  expect not job_of(:repointing, 0, 6).fits(104)
  expect not job_of(:repointing, 1, 99).fits(104)
  expect not Job { ..job_of(:survey, 5, 1), level: 5 }.fits(104)
}

test "the surcharge is paid on winter weeks alone" {
  expect Rates {}.rent(two_years(), Span { from: 40, to: 70 }) == 30 * 160 + 22 * 70
}
