// The weeks of a plan: their dates, and which of them can have frost.
import time { Date }
import ./spans { Span }

pub const weeks_a_year = 52

pub type Year = Int where 2000 <= it <= 2100, "Choose a year from 2000 to 2100."
pub type YearCount = Int where 2 <= it <= 6, "A plan is 2 to 6 years long."
pub type Month = Int where 1 <= it <= 12

// The frost-free months, of which both ends are included.
pub data Season { first: Month, last: Month }
  where first <= last, "The frost-free months can't end before they begin."

pub fn Season.has(self, date: Date) -> Bool { @first <= date.month <= @last }

// Week 0 begins on the first Monday of the first year.
pub type Calendar {
  first_monday: time.DayNumber,
  pub readonly season: Season,
  pub readonly frost: List<Bool>,
}
  // Every day of the plan has a date.
  claim time.DayNumber.of(@first_monday + 7 * @frost.size) is not none
  // One day outside the frost-free months is enough to make a week a winter week.
  claim every week in 0..@frost.size {
    @frost[week] == any day in 0..7 { not @season.has(date_at(@first_monday, week, day)) }
  }

fn date_at(first_monday: Int, week: Int, day: Int) -> Date {
  claim result.day_number() == first_monday + 7 * week + day

  Date.from_day_number(first_monday + week * 7 + day)
}

fn has_frost(season: Season, first_monday: Int, week: Int) -> Bool {
  claim result == any day in 0..7 { not season.has(date_at(first_monday, week, day)) }

  for day in 0..7 {
    if not season.has(date_at(first_monday, week, day)) { return true }
  }

  false
}

pub fn Calendar.new(first_year: Year, years: YearCount, season: Season) -> Calendar {
  claim result.frost.size == years * weeks_a_year and result.season == season
  claim result.begins_in(first_year)

  first_monday = Date { year: first_year, month: 1, day: 7 }.monday().day_number()
  frost = List.filled_by(years * weeks_a_year, week => has_frost(season, first_monday, week))
  Calendar { first_monday, season, frost }
}

// Whether week 0 begins on that year's first Monday.
pub spec fn Calendar.begins_in(self, year: Int) -> Bool {
  first = @date(0)
  first.year == year and first.month == 1 and first.day <= 7 and first.weekday() == 1
}

pub fn Calendar.weeks(self) -> Size { @frost.size }

// Monday is day 0 of its week, and Sunday is day 6.
pub fn Calendar.date(self, week: Int, day: Int = 0) -> Date {
  claim result.day_number() == @first_monday + 7 * week + day

  date_at(@first_monday, week, day)
}

// The plan's days follow one another, with none skipped or repeated.
pub proof fn days_run_on(calendar: Calendar, week: Int, day: Int) {
  require 0 <= week < calendar.weeks(), 0 <= day < 7
  claim calendar.date(0).plus_days(7 * week + day) == calendar.date(week, day: day)
}

// The week that a date falls in, which may be outside the plan.
pub fn Calendar.week_of(self, date: Date) -> Int {
  (date.day_number() - @first_monday).floor_div(7)
}

pub fn Calendar.frost_weeks(self, span: Span) -> Int {
  @frost[span.from..span.to].count(is_frosty => is_frosty)
}

pub fn Calendar.is_frost_free(self, span: Span) -> Bool {
  require 0 <= span.from and span.to <= @weeks()
  claim result == every week in span.from..span.to {
    every day in 0..7 { @season.has(@date(week, day: day)) }
  }

  for week in span.from..span.to {
    if @frost[week] { return false }
  }

  true
}

pub fn Calendar.winters(self) -> List<Span> { spans.runs(@frost) }

// The plan's weeks, in a group for each year or month. A week goes with its Monday.
pub fn Calendar.years(self) -> List<Span> { @group_by(date => date.year) }
pub fn Calendar.months(self) -> List<Span> { @group_by(date => date.month) }

fn Calendar.group_by(self, part: fn(Date) -> Int) -> List<Span> {
  var groups = List<Span>(), from = 0
  for week in 1..=@weeks() {
    if week < @weeks() and part(@date(week)) == part(@date(from)) { continue }
    groups.push(Span { from, to: week })
    from = week
  }

  groups
}
