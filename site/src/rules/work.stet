// What the foreman enters: jobs, the times when bays must be clear, and prices.
import ./building { Bay, Level }
import ./calendar { Calendar }
import ./spans { Span }

pub table Trade | label: Str      | uses_mortar: Bool {
  repointing    | "Repointing"    | true
  rebuilding    | "New stone"     | true
  sculpture     | "Sculpture"     | true
  cleaning      | "Cleaning"      | false
  glazing       | "Stained glass" | false
  leadwork      | "Leadwork"      | false
  survey        | "Survey"        | false
}

// A slip in that column would let mortar be laid in winter with no flag.
claim every trade: Trade {
  trade.uses_mortar == (trade is :repointing | :rebuilding | :sculpture)
}

pub type Week = Int where 0 <= it <= 6 * calendar.weeks_a_year
pub type Weeks = Int where 1 <= it <= 6 * calendar.weeks_a_year, "Enter a whole number of weeks."

pub data Job {
  key id: Int,
  name: Text,
  trade: Trade,
  bay: Bay,
  level: Level,
  start: Week,
  weeks: Weeks,
  // This only counts for a trade that uses mortar, and is kept if the trade changes and back.
  cure_weeks: Weeks = 4,
  // A pinned job keeps its start.
  is_pinned: Bool = false,
}

pub fn Job.curing_weeks(self) -> Int {
  if @trade.uses_mortar { @cure_weeks } else { 0 }
}

pub fn Job.work(self) -> Span {
  claim result.from == @start and result.weeks() == @weeks

  Span { from: @start, to: @start + @weeks }
}

// The job needs its scaffold until the mortar has cured, since fresh lime has to be kept damp.
pub fn Job.stay(self) -> Span {
  claim every week: Int {
    result.has(week)
      == (@start <= week < @start + @weeks
        or (@trade.uses_mortar and 0 <= week - @start - @weeks < @cure_weeks))
  }

  Span { from: @start, to: @start + @weeks + @curing_weeks() }
}

// The job's stay, with the week before for erecting a scaffold and the week after for removing it.
pub fn Job.footprint(self) -> Span {
  claim every week: Int { result.has(week) == (@start - 1 <= week <= @stay().to) }

  Span { from: @start - 1, to: @stay().to + 1 }
}

// Whether a plan that's proposed from that week may move the job.
pub fn Job.is_free(self, from: Week) -> Bool { not @is_pinned and from <= @start }

pub fn Job.fits(self, plan_weeks: Int) -> Bool {
  claim result == (@level <= @bay.levels and 1 <= @start and @stay().to < plan_weeks)

  @level <= @bay.levels and 0 <= @footprint().from and @footprint().to <= plan_weeks
}

// Mortar cures from the day it's laid, so the curing period runs from the job's first day until the
// last of its mortar has cured.
pub fn Job.is_in_season(self, calendar: Calendar) -> Bool {
  require @fits(calendar.weeks())
  claim if @trade.uses_mortar {
    result == every week in @start..@start + @weeks + @cure_weeks {
      every day in 0..7 {
        calendar.season.first <= calendar.date(week, day: day).month <= calendar.season.last
      }
    }
  }

  claim if not @trade.uses_mortar { result }

  not @trade.uses_mortar or calendar.is_frost_free(@stay())
}

// A time when some levels of some bays have to be clear of scaffolding, as for a procession.
pub data Closure {
  key id: Int,
  name: Text,
  bays: List<Bay>,
  start: Week,
  weeks: Weeks,
  // The levels that are ticked, which are the same for each bay.
  levels: List<Level> = building.all_levels,
} where not bays.is_empty() and not levels.is_empty()

pub fn Closure.span(self) -> Span {
  claim every week: Int { result.has(week) == (0 <= week - @start < @weeks) }

  Span { from: @start, to: @start + @weeks }
}

// A job's scaffold has its own level and all those beneath it. It's in the way even if the closure
// only meets the scaffolders, in the week before or after.
pub fn Job.is_in_the_way_of(self, closure: Closure) -> Bool {
  claim result
    == (closure.bays.has(@bay)
      and (any level in 1..=@level { closure.levels.has(level) })
      and any week in @start - 1..=@stay().to { closure.span().has(week) })

  closure.span().overlaps(@footprint())
    and closure.bays.has(@bay)
    and closure.levels.any(level => level <= @level)
}

pub fn Closure.fits(self, plan_weeks: Int) -> Bool {
  claim result == (@span().to <= plan_weeks)

  @start + @weeks <= plan_weeks
}

pub type Euros = Int where 0 <= it <= 1_000_000, "Enter whole euros, from 0 to 1,000,000."

// The scaffolder's prices are for one level of one bay.
pub data Rates {
  weekly_rent: Euros = 160,
  // This is added to the rent in a winter week, for storm sheeting and inspections.
  winter_surcharge: Euros = 70,
  erection: Euros = 4000,
  removal: Euros = 2400,
  // What one team of masons costs for a week of work.
  team_week: Euros = 2200,
}

pub fn Rates.rebuilding(self) -> Int { @removal + @erection }

// What it costs to keep one level standing.
pub fn Rates.rent(self, calendar: Calendar, span: Span) -> Int {
  require 0 <= span.from and span.to <= calendar.weeks()
  claim result == calendar.frost[span.from..span.to].sum(is_winter => {
    if is_winter { @weekly_rent + @winter_surcharge } else { @weekly_rent }
  })

  span.weeks() * @weekly_rent + calendar.frost_weeks(span) * @winter_surcharge
}
