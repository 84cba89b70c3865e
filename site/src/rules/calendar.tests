import ./model
import ./plan { Plan, Settings }

const april_to_october = Season { first: 4, last: 10 }

test "weeks run from the first Monday of the first year" {
  calendar = Calendar(2027, 2, april_to_october)
  expect "{calendar.date(0)}" == "2027-01-04"
  expect "{calendar.date(103, day: 6)}" == "2028-12-31"
  expect "{Calendar(2029, 2, april_to_october).date(0)}" == "2029-01-01"
  expect "{Calendar(2030, 2, april_to_october).date(0)}" == "2030-01-07"
}

test "a week with even one day outside the season is a winter week" {
  // Week 12 runs from 29 March to 4 April 2027, and week 42 ends on 31 October. In 2028, week 95
  // runs from 30 October to 5 November.
  calendar = Calendar(2027, 2, april_to_october)
  expect calendar.winters()
    == [Span { from: 0, to: 13 }, Span { from: 43, to: 65 }, Span { from: 95, to: 104 }]
  expect calendar.frost_weeks(Span { from: 40, to: 70 }) == 22
}

expect Calendar(2027, 2, Season { first: 1, last: 12 }).winters() == []

test "every day belongs to its week" (year: Year, week: u8) {
  day = each(0..7)
  calendar = Calendar(year, 6, april_to_october)
  expect calendar.week_of(calendar.date(week, day: day)) == week
  expect calendar.week_of(calendar.date(-1, day: day)) == -1
}

test "a year has a week for each of its Mondays" {
  calendar = Calendar(2029, 2, april_to_october)
  expect calendar.years() == [Span { from: 0, to: 53 }, Span { from: 53, to: 104 }]
  expect calendar.months().map(month => month.weeks())[..4] == [5, 4, 4, 5]
}

test "the dates and the winters agree with the model, in every first year" {
  for first_year in 2000..=2100 {
    (one, other) = (1 + first_year % 12, 1 + first_year / 12 % 12)
    season = Season { first: min(one, other), last: max(one, other) }
    settings = Settings { first_year, years: 2 + first_year % 5, season }
    (calendar, expected) = (settings.calendar(), model.of(Plan(settings: settings)))
    expect calendar.frost == expected.winter
    for i, day in expected.days {
      date = calendar.date(i / 7, day: i % 7)
      expect model.Day { year: date.year, month: date.month, day: date.day } == day
    }
  }
}
