import ./samples { Sketch }

test "each job is in a row of its own level, and none hides another" (sketch: Sketch) {
  plan = sketch.plan()
  for bay in Bay.all {
    rows = Rows(bay, plan.jobs)
    var filled = Set<(Int, Int)>()
    for job in plan.jobs.filter(it => it.bay == bay) {
      row = job.level + rows.extra_under(job)
      expect rows.level_of(row) == job.level
      for week in job.start..job.stay().to {
        expect not filled.has((row, week))
        filled.add((row, week))
      }
    }
  }
}

test "jobs that don't meet need no extra rows" {
  expect Bay.all.all(bay => Rows(bay, samples.small_plan().jobs).count() == bay.levels)
}
