import ./samples { Sketch }
import ./scaffold

// What the scaffold that's derived for these jobs costs.
fn derived_cost(site: Site, jobs: List<Job>) -> Int {
  scaffold.derive(Site { ..site, jobs }, 6)
    .sum(tier => tier.hires.sum(hire => site.hire_cost(hire)))
}

test "at every start, a job adds what the derived scaffold says" (sketch: Sketch) {
  set_time_limit(120s)
  plan = sketch.plan()
  job = plan.jobs.last() else return
  site = plan.site(job.bay, plan.settings.calendar())
  others = site.jobs.filter(other => other.id != job.id)
  without = derived_cost(site, others)
  expect Pricing(site).cost(others) == without
  for start, added in Pricing(site).added_costs(others, job) {
    moved = Job { ..job, start }
    if moved.fits(site.weeks()) {
      expect without + added == derived_cost(site, others + [moved])
    }
  }
}
