// Prices a bay's scaffold without working it out, which is quick enough to try every start of every
// job. It reckons what each idle stretch saves over keeping a level up from end to end.
import ./site { Site }
import ./spans { Span, covers }
import ./work { Job, Rates }

// The lists have the running totals of rent and of closed weeks, before each week.
pub type Pricing { rates: Rates, weeks: Int, rent_before: List<Int>, closed_before: List<Int> }

pub fn Pricing.new(site: Site) -> Pricing {
  var rent_before: List<Int> = [0], closed_before: List<Int> = [0]
  for week in 0..site.weeks() {
    rent_before.push(rent_before[week] + site.rent(Span { from: week, to: week + 1 }))
    closed_before.push(closed_before[week] + Int(covers(site.closures, week)))
  }

  Pricing { rates: site.rates, weeks: site.weeks(), rent_before, closed_before }
}

// What's saved on one level that no job needs from `from` up to `to`.
fn Pricing.saving(self, from: Int, to: Int) -> Int {
  var saved = @rent_before[to] - @rent_before[from]
  if from > 0 { saved -= @rates.removal }
  if to < @weeks { saved -= @rates.erection }
  must_come_down = from == 0 or to == @weeks or @closed_before[to] > @closed_before[from]
  if must_come_down { saved } else { max(saved, 0) }
}

// The stretches in which a level isn't needed, with the ones at both ends of the plan.
fn Pricing.idle(self, jobs_by_start: [Job], level: Int) -> List<Span> {
  var found = List<Span>(), from = 0
  for job in jobs_by_start {
    if job.level < level { continue }
    if from < job.start { found.push(Span { from, to: job.start }) }
    from = max(from, job.stay().to)
  }

  found.push(Span { from, to: @weeks })
  found
}

pub fn Pricing.cost(self, jobs: [Job]) -> Int {
  jobs_by_start = jobs.sorted_by(job => job.start)
  var cost = 0
  for level in 1..=(jobs.map(job => Int(job.level)).max() else 0) {
    cost += @rent_before[@weeks]
      - @idle(jobs_by_start, level).sum(idle => @saving(idle.from, idle.to))
  }

  cost
}

// What a job would add to the cost of the others' scaffold, by the week in which it starts. The
// figure means nothing for a start at which it wouldn't fit.
pub fn Pricing.added_costs(self, others: [Job], job: Job) -> List<Int> {
  (jobs_by_start, length) = (others.sorted_by(other => other.start), job.stay().weeks())
  var added = List.filled(@weeks, 0)
  for level in 1..=job.level {
    for idle in @idle(jobs_by_start, level) {
      saved = @saving(idle.from, idle.to)

      // The job leaves a part of the stretch before it, and a part after.
      for start in max(idle.from - length + 1, 1)..min(idle.to, @weeks - length) {
        added[start] += saved
        if idle.from < start { added[start] -= @saving(idle.from, start) }
        if start + length < idle.to { added[start] -= @saving(start + length, idle.to) }
      }
    }
  }

  added
}
