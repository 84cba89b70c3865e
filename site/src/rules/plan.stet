// The foreman's plan, which is all that's saved. Everything else is derived from it.
import json { Json }
import ./building { Bay }
import ./calendar { Calendar, Season, Year, YearCount }
import ./order { Link }
import ./site { Site }
import ./spans { Span }
import ./work { Closure, Job, Rates }

pub type Teams = Int where 1 <= it <= 20, "Enter 1 to 20 teams."

pub data Settings {
  first_year: Year = 2027,
  years: YearCount = 3,
  season: Season = Season { first: 4, last: 10 },
  // Each job takes one team while it's being worked on, and none while it cures.
  teams: Teams = 2,
  rates: Rates = Rates {},
}

pub fn Settings.weeks(self) -> Int { @years * calendar.weeks_a_year }

pub fn Settings.calendar(self) -> Calendar {
  claim result.begins_in(@first_year) and result.weeks() == @weeks() and result.season == @season

  Calendar(@first_year, @years, @season)
}

pub type Plan {
  pub readonly settings: Settings,
  pub readonly jobs: List<Job>,
  pub readonly closures: List<Closure>,
  pub readonly links: List<Link> = [],
}
  // Nothing runs off either end of the plan, or above the top of its bay.
  claim every job in @jobs { job.fits(@settings.weeks()) }
  claim every closure in @closures { closure.fits(@settings.weeks()) }
  // No two jobs share an id, and no two closures do.
  // allow(slow-guard): a plan is entered by hand, so it has dozens of jobs and not thousands.
  claim every i, a in @jobs {
    every j, b in @jobs { i == j or a.id != b.id }
  }
  // allow(slow-guard): it has fewer closures still.
  claim every i, a in @closures {
    every j, b in @closures { i == j or a.id != b.id }
  }
  // No job waits for one that isn't there, or for itself, even through others.
  // allow(slow-guard): a job has few links.
  claim every link in @links { joins_jobs(link, @jobs) }
  claim not order.has_loop(@links)

pub Plan is Json

pub fn joins_jobs(link: Link, jobs: [Job]) -> Bool {
  jobs.any(job => job.id == link.job) and jobs.any(job => job.id == link.waits_for)
}

pub data DoesNotFit {}
pub data IsPinned {}

pub fn Plan.new(settings: Settings = Settings {}) -> Plan {
  Plan { settings, jobs: [], closures: [] }
}

pub fn Plan.job(self, id: Int) -> Job? {
  claim if result is some(job) { job.id == id and @jobs.has(job) }
  claim every job in @jobs { job.id != id or result == job }

  @jobs.first_where(job => job.id == id)
}

pub fn Plan.closure(self, id: Int) -> Closure? {
  claim if result is some(closure) { closure.id == id and @closures.has(closure) }
  claim every closure in @closures { closure.id != id or result == closure }

  @closures.first_where(closure => closure.id == id)
}

// A new item with an id that's taken would silently replace an old one.
pub fn Plan.unused_id(self) -> Int {
  claim every job in @jobs { job.id != result }
  claim every closure in @closures { closure.id != result }

  ids = @jobs.map(job => job.id) + @closures.map(closure => closure.id)
  if (ids.max() else 0).checked_add(1) is some(next) { return next }

  // A file that was edited by hand can have the largest id of all.
  var id = 1
  while ids.has(id) { id += 1 }
  id
}

// Adds the job, or replaces the one that has its id.
pub fn Plan.put_job(edit self, job: Job) {
  spec moves_a_pin = any other in old @jobs {
    other.id == job.id and other.is_pinned and other.start != job.start
  }

  claim succeeds == (job.fits(old @settings.weeks()) and not moves_a_pin)
  claim if fails { identical(self, old self) } else { @jobs.has(job) }
  claim every other in old @jobs { other.id == job.id or @jobs.has(other) }
  claim every other in @jobs { other == job or (old @jobs).has(other) }
  claim identical(self, Plan { ..old self, jobs: @jobs })

  if not job.fits(@settings.weeks()) { fail DoesNotFit {} }
  match @jobs.find_where(other => other.id == job.id) {
    some(at) if @jobs[at].is_pinned and @jobs[at].start != job.start => fail IsPinned {}
    some(at) => @jobs[at] = job
    none => @jobs.push(job)
  }
}

// Adds the closure, or replaces the one that has its id.
pub fn Plan.put_closure(edit self, closure: Closure) {
  claim succeeds == closure.fits(old @settings.weeks())
  claim if fails { identical(self, old self) } else { @closures.has(closure) }
  claim every other in old @closures { other.id == closure.id or @closures.has(other) }
  claim every other in @closures { other == closure or (old @closures).has(other) }
  claim identical(self, Plan { ..old self, closures: @closures })

  if not closure.fits(@settings.weeks()) { fail DoesNotFit {} }
  match @closures.find_where(other => other.id == closure.id) {
    some(at) => @closures[at] = closure
    none => @closures.push(closure)
  }
}

pub fn Plan.remove_job(edit self, id: Int) {
  claim every job in old @jobs { job.id == id or @jobs.has(job) }
  claim every job in @jobs { job.id != id and (old @jobs).has(job) }
  claim identical(self, Plan { ..old self, jobs: @jobs, links: @links })

  // Its links go with it, and none is added.
  claim every link: Link {
    @links.has(link) == ((old @links).has(link) and link.job != id and link.waits_for != id)
  }

  links = @links.filter(link => link.job != id and link.waits_for != id)
  proof order.fewer_links_make_no_loop(links, @links)
  @links = links
  if @jobs.find_where(job => job.id == id) is some(at) { _ = @jobs.remove(at) }
}

// The ids of the jobs that this one waits for.
pub fn Plan.awaited_by(self, id: Int) -> List<Int> {
  claim every other: Int {
    result.has(other) == @links.has(Link { job: id, waits_for: other })
  }

  @links.filter(link => link.job == id).map(link => link.waits_for)
}

// The ids of the jobs that wait for this one.
pub fn Plan.waiting_for(self, id: Int) -> List<Int> {
  claim every other: Int {
    result.has(other) == @links.has(Link { job: other, waits_for: id })
  }

  @links.filter(link => link.waits_for == id).map(link => link.job)
}

// A loop's jobs are in the order of `order.find_loop`.
pub type BadLink = no_such_job(Link) | makes_loop(ids: List<Int>)

// Has a job wait for just these others.
pub fn Plan.set_awaited(edit self, id: Int, others: [Int]) {
  spec wanted = (old @links).filter(link => link.job != id)
    + others.map(other => Link { job: id, waits_for: other })
  claim succeeds
    == ((every link in wanted { joins_jobs(link, @jobs) }) and not order.has_loop(wanted))
  claim if fails { identical(self, old self) } else { @links == wanted }
  claim identical(self, Plan { ..old self, links: @links })

  links =
    @links.filter(link => link.job != id) + others.map(other => Link { job: id, waits_for: other })
  if find_bad_link(@jobs, links, first: id) is some(bad) { fail bad }
  @links = links
}

pub fn find_bad_link(jobs: [Job], links: [Link], first: Int? = none) -> BadLink? {
  claim (result is none)
    == ((every link in links { joins_jobs(link, jobs) }) and not order.has_loop(links))

  if links.first_where(link => not joins_jobs(link, jobs)) is some(link) {
    return :no_such_job(link)
  }

  if order.has_loop(links) { return :makes_loop(order.find_loop(links, first: first)) }
  none
}

pub fn Plan.remove_closure(edit self, id: Int) {
  claim every closure in old @closures { closure.id == id or @closures.has(closure) }
  claim every closure in @closures { closure.id != id and (old @closures).has(closure) }
  claim identical(self, Plan { ..old self, closures: @closures })

  if @closures.find_where(closure => closure.id == id) is some(at) { _ = @closures.remove(at) }
}

// Whether these years have every day of a span that's counted in another plan's weeks.
spec fn Settings.has_dates(self, span: Span, other: Settings) -> Bool {
  @calendar().date(0).day_number() <= other.calendar().date(span.from).day_number()
    and other.calendar().date(span.to).day_number() <= @calendar().date(@weeks()).day_number()
}

// What would fall off either end of the plan if its years were changed.
pub data CutOff { jobs: List<Job>, closures: List<Closure> }

pub fn Plan.set_settings(edit self, settings: Settings) {
  // Nothing is lost, and nothing about it changes but the number of the week that has its date.
  claim @jobs.size == old @jobs.size and @closures.size == old @closures.size
  claim every i, job in old @jobs {
    @settings.calendar().date(@jobs[i].start) == (old @settings).calendar().date(job.start)
      and @jobs[i] == Job { ..job, start: @jobs[i].start }
  }

  claim every i, closure in old @closures {
    @settings.calendar().date(@closures[i].start) == (old @settings).calendar().date(closure.start)
      and @closures[i] == Closure { ..closure, start: @closures[i].start }
  }

  claim @links == old @links
  claim if fails { identical(self, old self) } else { @settings == settings }
  claim succeeds
    == ((every job in old @jobs { settings.has_dates(job.footprint(), old @settings) })
      and every closure in old @closures { settings.has_dates(closure.span(), old @settings) })

  claim if fails CutOff(cut) {
    every job: Job {
      cut.jobs.has(job) == (@jobs.has(job) and not settings.has_dates(job.footprint(), @settings))
    }
  }

  claim if fails CutOff(cut) {
    every closure: Closure {
      cut.closures.has(closure)
        == (@closures.has(closure) and not settings.has_dates(closure.span(), @settings))
    }
  }

  // The new years, as the present ones number their weeks.
  first = @settings.calendar().week_of(settings.calendar().date(0))
  room = Span { from: first, to: first + settings.weeks() }
  jobs = @jobs.filter(job => not room.contains(job.footprint()))
  closures = @closures.filter(closure => not room.contains(closure.span()))
  if not jobs.is_empty() or not closures.is_empty() { fail CutOff { jobs, closures } }
  self = Plan {
    settings,
    jobs: @jobs.map(job => Job { ..job, start: job.start - first }),
    closures: @closures.map(closure => Closure { ..closure, start: closure.start - first }),
    links: @links,
  }
}

pub fn Plan.site(self, bay: Bay, calendar: Calendar) -> Site {
  claim result.jobs == @jobs.filter(job => job.bay == bay)
  claim result.closures == @closures.filter(closure => closure.bays.has(bay))
  claim result.rates == @settings.rates and result.calendar == calendar

  Site {
    calendar,
    rates: @settings.rates,
    jobs: @jobs.filter(job => job.bay == bay),
    closures: @closures.filter(closure => closure.bays.has(bay)),
  }
}
