// One bay's share of a plan. A bay's scaffold depends on nothing else.
import ./calendar { Calendar }
import ./spans { Span, covers }
import ./work { Closure, Job, Rates }

pub data Site { calendar: Calendar, rates: Rates, jobs: List<Job>, closures: List<Closure> }

pub fn Site.weeks(self) -> Size { @calendar.weeks() }

// A job needs its own level and all those beneath it, while it's being worked on or is curing.
pub fn Site.needs(self, level: Int, week: Int) -> Bool {
  claim result == any job in @jobs {
    level <= job.level
      and job.start <= week
      and week < job.start + job.weeks + if job.trade.uses_mortar { Int(job.cure_weeks) } else { 0 }
  }

  @jobs.any(job => job.level >= level and job.stay().has(week))
}

// A closure brings down each ticked level that's idle, and with it all the levels above. A ticked
// level that a flagged job needs stands anyway, so nothing has to come down for its sake.
pub fn Site.brings_down(self, closure: Closure, level: Int, week: Int) -> Bool {
  closure.span().has(week)
    and closure.levels.any(ticked => ticked <= level and not @needs(ticked, week))
}

pub spec fn Site.must_be_clear(self, level: Int, span: Span) -> Bool {
  any week in span.from..span.to {
    any closure in @closures { @brings_down(closure, level, week) }
  }
}

// The closures that bring a level down in some week of the span.
pub fn Site.closures_against(self, level: Int, span: Span) -> List<Closure> {
  claim every closure in result {
    @closures.has(closure) and any week in span.from..span.to { @brings_down(closure, level, week) }
  }

  claim every closure in @closures {
    every week in span.from..span.to {
      if @brings_down(closure, level, week) { result.has(closure) }
    }
  }

  claim result.is_empty() == not @must_be_clear(level, span)

  @closures.filter(closure => {
    closure.span().overlaps(span)
      and any week in span.from..span.to { @brings_down(closure, level, week) }
  })
}

pub fn Site.rent(self, span: Span) -> Int { @rates.rent(@calendar, span) }

// Every claim about a price goes through `Site.rent`, and would share a slip in it.
pub proof fn rent_is_paid_by_the_week(site: Site, span: Span) {
  require 0 <= span.from and span.to <= site.calendar.frost.size
  claim site.rent(span) == site.calendar.frost[span.from..span.to].sum(is_winter => {
    site.rates.weekly_rent + if is_winter { Int(site.rates.winter_surcharge) } else { 0 }
  })
}

// What it costs to erect one level, rent it for the span, and remove it.
pub fn Site.rental_cost(self, span: Span) -> Int { @rates.erection + @rent(span) + @rates.removal }

// An idle gap runs from the end of one need for a level to the start of the next.
pub spec fn Site.is_idle_gap(self, level: Int, span: Span) -> Bool {
  0 < span.from
    and span.to < @weeks()
    and @needs(level, span.from - 1)
    and @needs(level, span.to)
    and every week in span.from..span.to { not @needs(level, week) }
}

pub spec fn Site.is_between_needs(self, level: Int, week: Int) -> Bool {
  not @needs(level, week)
    and (any earlier in 0..week { @needs(level, earlier) })
    and (any later in week..@weeks() { @needs(level, later) })
}

pub fn Site.idle_gaps(self, level: Int) -> List<Span> {
  claim every span in result { @is_idle_gap(level, span) }
  claim every week in 0..@weeks() {
    if @is_between_needs(level, week) { covers(result, week) }
  }

  idle = spans.runs(List.filled_by(@weeks(), week => not @needs(level, week)))
  idle.filter(span => 0 < span.from and span.to < @weeks())
}
