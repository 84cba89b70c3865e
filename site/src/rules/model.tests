// A slow, plain version of the rules in README.md, which goes a day or a week at a time. It reads
// only a plan's fields, and must never call the code that it checks.
import ./building { Bay }
import ./costs { Costs }
import ./plan { Plan }
import ./problems { Problem }
import ./scaffold { Verdict }
import ./work { Closure, Job }

pub data Model { plan: Plan, days: List<Day>, winter: List<Bool> }
pub data Day { year: Int, month: Int, day: Int }

pub fn of(plan: Plan) -> Model {
  (settings, season) = (plan.settings, plan.settings.season)
  var days = [first_monday(settings.first_year)].list()
  while days.size < settings.years * 52 * 7 { days.push(day_after(days[days.size - 1])) }
  winter = days.chunks(7).map(week => {
    week.any(day => day.month < season.first or day.month > season.last)
  })

  Model { plan, days, winter }
}

fn is_leap(year: Int) -> Bool { year % 4 == 0 and (year % 100 != 0 or year % 400 == 0) }

// The first Monday of 2000 was 3 January. It comes a day sooner each year, or two after a leap
// year.
fn first_monday(year: Int) -> Day {
  var day = 3
  for earlier in 2000..year {
    day -= if is_leap(earlier) { 2 } else { 1 }
    if day < 1 { day += 7 }
  }

  Day { year, month: 1, day }
}

fn day_after(today: Day) -> Day {
  february = if is_leap(today.year) { 29 } else { 28 }
  length = [31, february, 31, 30, 31, 30, 31, 31, 30, 31, 30, 31][today.month - 1]
  if today.day < length { return Day { ..today, day: today.day + 1 } }
  if today.month < 12 { return Day { ..today, month: today.month + 1, day: 1 } }
  Day { year: today.year + 1, month: 1, day: 1 }
}

fn is_mortar(job: Job) -> Bool { job.trade is :repointing | :rebuilding | :sculpture }

fn is_at_work(job: Job, week: Int) -> Bool { job.start <= week < job.start + job.weeks }

fn last_week(job: Job) -> Int {
  job.start + job.weeks - 1 + if is_mortar(job) { Int(job.cure_weeks) } else { 0 }
}

fn is_on_site(job: Job, week: Int) -> Bool { job.start <= week <= last_week(job) }

pub fn Model.weeks(self) -> Int { @winter.size }

// A job needs a week on each side for the scaffolders.
pub fn Model.has_room_for(self, job: Job) -> Bool {
  job.start >= 1 and last_week(job) <= @weeks() - 2
}

// The week of another plan that begins on the same day as this plan's week.
fn Model.same_week(self, week: Int, other: Model) -> Int? {
  (try other.days.find(@days[7 * week])) / 7
}

// The job on the same dates in another plan, if there's room for it there.
pub fn Model.carry_job(self, job: Job, other: Model) -> Job? {
  carried = Job { ..job, start: try @same_week(job.start, other) }
  if other.has_room_for(carried) { carried } else { none }
}

pub fn Model.carry_closure(self, closure: Closure, other: Model) -> Closure? {
  if @same_week(closure.start + closure.weeks - 1, other) is none { return none }
  Closure { ..closure, start: try @same_week(closure.start, other) }
}

// The highest level that a job needs in a week, or 0.
pub fn Model.height_needed(self, bay: Bay, week: Int) -> Int {
  var height = 0
  for job in @plan.jobs {
    if job.bay == bay and is_on_site(job, week) { height = max(height, job.level) }
  }

  height
}

// Whether a scaffold this high would be on a ticked level that the jobs alone would leave clear.
pub fn Model.is_closed(self, bay: Bay, height: Int, week: Int) -> Bool {
  for closure in @plan.closures {
    if not closure.bays.has(bay) or not (0 <= week - closure.start < closure.weeks) { continue }
    if closure.levels.any(level => @height_needed(bay, week) < level <= height) { return true }
  }

  false
}

pub fn Model.rent(self, week: Int) -> Int {
  rates = @plan.settings.rates
  rates.weekly_rent + if @winter[week] { Int(rates.winter_surcharge) } else { 0 }
}

// An idle gap of one level.
pub data Wait {
  from: Int,
  to: Int,
  winter_weeks: Int,
  leaving: Int,
  rebuilding: Int,
  verdict: Verdict,
}

// One level of one bay, and whether it stands in each week.
pub data Lift { waits: List<Wait>, stands: List<Bool> }

pub fn Model.lift(self, bay: Bay, level: Int) -> Lift {
  var waits = List<Wait>(), stands = List.filled(@weeks(), false), last_needed: Int? = none
  for week in 0..@weeks() {
    if @height_needed(bay, week) < level { continue }
    stands[week] = true
    if last_needed is some(last) and last + 1 < week {
      wait = @wait(bay, level, last + 1, week)
      for idle in last + 1..week { stands[idle] = wait.verdict == :leave_up }
      waits.push(wait)
    }

    last_needed = week
  }

  Lift { waits, stands }
}

fn Model.wait(self, bay: Bay, level: Int, from: Int, to: Int) -> Wait {
  var winter_weeks = 0, leaving = 0, is_closed = false
  for week in from..to {
    winter_weeks += Int(@winter[week])
    leaving += @rent(week)
    if @is_closed(bay, level, week) { is_closed = true }
  }

  rebuilding = @plan.settings.rates.removal + @plan.settings.rates.erection
  var verdict = Verdict.rebuild
  if leaving < rebuilding { verdict = :leave_up }
  if is_closed { verdict = :must_clear }
  Wait { from, to, winter_weeks, leaving, rebuilding, verdict }
}

// What's paid in the weeks from `from` up to `to`, if the gaps with these verdicts are bridged.
pub fn Model.bill(self, from: Int, to: Int, bridged: [Verdict] = [:leave_up]) -> Costs {
  rates = @plan.settings.rates
  var bill = Costs {}
  for week in from..to {
    bill.stonework += @plan.jobs.count(job => is_at_work(job, week)) * rates.team_week
  }

  for bay in Bay.all {
    for level in 1..=bay.levels {
      Lift { waits, stands: decided } = @lift(bay, level)
      var stands = decided
      for wait in waits {
        for week in wait.from..wait.to { stands[week] = bridged.has(wait.verdict) }
      }

      for week in from..to {
        if stands[week] {
          bill.rent += @rent(week)
          continue
        }

        if stands.get(week + 1) == true { bill.erection += rates.erection }
        if stands.get(week - 1) == true { bill.removal += rates.removal }
      }
    }
  }

  bill
}

// `job` takes the place of the plan's job with its id.
pub fn Model.problems(self, job: Job) -> List<Problem> {
  others = @plan.jobs.filter(other => other.id != job.id)
  stay = List.filled_by(last_week(job) + 1 - job.start, i => job.start + i)
  var found = List<Problem>()
  if is_mortar(job) and stay.any(week => @winter[week]) { found.push(:frost) }
  for closure in @plan.closures {
    is_near = closure.start <= last_week(job) + 1 and closure.start + closure.weeks >= job.start
    var is_ticked = false
    for level in 1..=job.level { is_ticked = is_ticked or closure.levels.has(level) }
    if closure.bays.has(job.bay) and is_near and is_ticked { found.push(:closed(closure.name)) }
  }

  for other in others {
    if other.bay != job.bay or other.level != job.level { continue }
    if stay.any(week => is_on_site(other, week)) { found.push(:shared_level(other.name)) }
  }

  for week in job.start..job.start + job.weeks {
    if 1 + others.count(other => is_at_work(other, week)) > @plan.settings.teams {
      found.push(:no_team)
      break
    }
  }

  for other in others {
    if other.bay != job.bay or other.level == job.level { continue }
    if stay.any(week => is_at_work(job, week) and is_at_work(other, week)) {
      found.push(:overhead(other.name, job.level < other.level))
    }
  }

  for other in others {
    weeks = @weeks_out_of_order(other, job)
    if weeks > 0 { found.push(:too_soon_after(other.name, weeks)) }
  }

  for other in others {
    weeks = @weeks_out_of_order(job, other)
    if weeks > 0 { found.push(:too_late_for(other.name, weeks)) }
  }

  found
}

// The weeks from a job's start on in which one that it waits for still isn't over.
fn Model.weeks_out_of_order(self, awaited: Job, job: Job) -> Int {
  if not @plan.links.any(link => link.job == job.id and link.waits_for == awaited.id) { return 0 }
  var week: Int = job.start
  while week <= last_week(awaited) { week += 1 }
  week - job.start
}
