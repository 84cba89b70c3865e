// Prices a bay's scaffold without working it out, which is quick enough to try every start of every
// job. It reckons what each idle stretch saves over keeping a level up from end to end.
import ./building
import ./site { Site }
import ./spans { Span }
import ./work { Job, Rates }

// One closure as a level sees it: its weeks, and the highest level that it ticks at or below that
// one.
data Tick { span: Span, level: Int }

// From the first week to the last in which closures bring a level down, within one idle stretch.
// There may be several, with open weeks between them, and `highest_tick` is the highest of theirs.
data ForcedDown { span: Span, highest_tick: Int }

// `rent_before` is the running total of rent before each week. `ticks` has those that bear on each
// level, from the ground up.
pub type Pricing { rates: Rates, weeks: Int, rent_before: List<Int>, ticks: List<List<Tick>> }

pub fn Pricing.new(site: Site) -> Pricing {
  var rent_before: List<Int> = [0]
  for week in 0..site.weeks() {
    rent_before.push(rent_before[week] + site.rent(Span { from: week, to: week + 1 }))
  }

  ticks = building.all_levels.map(level => site.closures.filter_map(closure => {
    ticked = try closure.levels.filter(it => it <= level).max()
    some(Tick { span: closure.span(), level: ticked })
  }))

  Pricing { rates: site.rates, weeks: site.weeks(), rent_before, ticks }
}

// What's saved on one level that no job needs from `from` up to `to`.
fn Pricing.saving(self, from: Int, to: Int, is_forced_down: Bool) -> Int {
  var saved = @rent_before[to] - @rent_before[from]
  if from > 0 { saved -= @rates.removal }
  if to < @weeks { saved -= @rates.erection }
  must_come_down = from == 0 or to == @weeks or is_forced_down
  if must_come_down { saved } else { max(saved, 0) }
}

// The stretches in which a level isn't needed, with the ones at both ends of the plan.
fn Pricing.idle(self, jobs_by_start: [Job], level: Int) -> List<Span> {
  var found = List<Span>(), from = 0
  for job in jobs_by_start {
    if job.level < level { continue }
    if from < job.start { found.push(Span { from, to: job.start }) }
    from = max(from, job.stay().to)
  }

  found.push(Span { from, to: @weeks })
  found
}

fn Pricing.forced_down(self, jobs_by_start: [Job], level: Int, idle: Span) -> ForcedDown? {
  var found: ForcedDown? = none
  for tick in @ticks[level - 1] {
    weeks = tick.span.within(idle) else continue
    if tick.level == level {
      found = widened(found, weeks, level)
      continue
    }

    for beneath in @idle(jobs_by_start, tick.level) {
      found = widened(found, beneath.within(weeks) else continue, tick.level)
    }
  }

  found
}

fn widened(so_far: ForcedDown?, weeks: Span, ticked: Int) -> ForcedDown {
  down = so_far else return ForcedDown { span: weeks, highest_tick: ticked }
  span = Span { from: min(down.span.from, weeks.from), to: max(down.span.to, weeks.to) }
  ForcedDown { span, highest_tick: max(down.highest_tick, ticked) }
}

fn height_of(jobs: [Job]) -> Int { jobs.map(job => Int(job.level)).max() else 0 }

pub fn Pricing.cost(self, jobs: [Job]) -> Int {
  jobs_by_start = jobs.sorted_by(job => job.start)
  var cost = 0
  for level in 1..=height_of(jobs) {
    cost += @rent_before[@weeks]
    for idle in @idle(jobs_by_start, level) {
      cost -= @saving(idle.from, idle.to, @forced_down(jobs_by_start, level, idle) is not none)
    }
  }

  cost
}

// What a job would add to the cost of the others' scaffold, by the week in which it starts. The
// figure means nothing for a start at which it wouldn't fit.
pub fn Pricing.added_costs(self, others: [Job], job: Job) -> List<Int> {
  (jobs_by_start, length) = (others.sorted_by(other => other.start), job.stay().weeks())
  var added = List.filled(@weeks, 0)
  for level in 1..=job.level {
    for idle in @idle(jobs_by_start, level) {
      down = @forced_down(jobs_by_start, level, idle)?.span
      saved = @saving(idle.from, idle.to, down is not none)
      (down_from, down_to) = (down?.from else idle.to, down?.to else idle.from)

      // The job leaves a part of the stretch before it, and a part after.
      for start in max(idle.from - length + 1, 1)..min(idle.to, @weeks - length) {
        end = start + length
        added[start] += saved
        if idle.from < start { added[start] -= @saving(idle.from, start, down_from < start) }

        if end < idle.to { added[start] -= @saving(end, idle.to, end < down_to) }
      }
    }
  }

  // A level above the job can stay, if the job holds up all the ticked levels that brought it down.
  for level in job.level + 1..=height_of(others) {
    for idle in @idle(jobs_by_start, level) {
      down = @forced_down(jobs_by_start, level, idle) else continue
      if down.highest_tick > job.level { continue }
      for start in max(down.span.to - length, 1)..=down.span.from {
        added[start] += @saving(idle.from, idle.to, true) - @saving(idle.from, idle.to, false)
      }
    }
  }

  added
}
