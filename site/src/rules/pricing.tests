import ./building { Level }
import ./plan { Settings }
import ./samples { Sketch }
import ./scaffold
import ./work { Closure }

// What the scaffold that's derived for these jobs costs.
fn derived_cost(site: Site, jobs: List<Job>) -> Int {
  scaffold.derive(Site { ..site, jobs }, 6)
    .sum(tier => tier.rented.sum(span => site.rental_cost(span)))
}

test "at every start, a job adds what the derived scaffold says" (sketch: Sketch) {
  set_time_limit(120s)
  plan = sketch.plan()
  job = plan.jobs.last() else return
  site = plan.site(job.bay, plan.settings.calendar())
  others = site.jobs.filter(other => other.id != job.id)
  without = derived_cost(site, others)
  expect Pricing(site).cost(others) == without
  for start, added in Pricing(site).added_costs(others, job) {
    moved = Job { ..job, start }
    if moved.fits(site.weeks()) {
      expect without + added == derived_cost(site, others + [moved])
    }
  }
}

// Few generated plans have a job that's low enough and long enough for this.
test "a job that holds up a ticked level is priced with the levels that it lets stay" (
  closed: [(u8, Level); 3],
  low: [(u8, Level); 2],
) {
  set_time_limit(120s)
  top = Job { id: 1, name: "", trade: :survey, bay: :tower, level: 6, start: 14, weeks: 2 }
  [other, job] = low.map(((n, level)) => {
    Job { ..top, level: min(level, 4), start: 15 + n % 12, weeks: 1 + n / 24 }
  }) else panic("there are two")

  others = [top, other, Job { ..top, start: 30 }].list()
  closures = closed.map(((n, level)) => {
    Closure {
      id: 2,
      name: "",
      bays: [:tower],
      start: 18 + n % 8,
      weeks: 1 + n % 3,
      levels: [level],
    }
  })

  for count in 1..=3 {
    site = Site {
      calendar: Settings { years: 2 }.calendar(),
      rates: Rates {},
      jobs: others,
      closures: closures[..count],
    }

    (pricing, without) = (Pricing(site), derived_cost(site, others))
    added = pricing.added_costs(others, job)
    for start in 10..34 {
      jobs = others + [Job { ..job, start }]
      cost = derived_cost(site, jobs)
      expect without + added[start] == cost and pricing.cost(jobs) == cost
    }
  }
}
