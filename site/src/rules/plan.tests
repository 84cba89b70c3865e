import ./model
import ./samples
import ./work { Week }

fn survey(id: Int, start: Week) -> Job {
  Job { id, name: "Survey", trade: :survey, bay: :apse, level: 3, start, weeks: 2 }
}

test "putting a job again replaces it" {
  var plan = Plan()
  plan.put_job(survey(plan.unused_id(), 10))
  plan.put_job(survey(plan.unused_id(), 20))
  plan.put_job(survey(1, 30))
  expect plan.jobs.map(job => (job.id, Int(job.start))) == [(1, 30), (2, 20)]
  plan.remove_job(1)
  expect plan.jobs == [survey(2, 20)]
}

test "a plan isn't shortened past its last job or closure" {
  var plan = Plan()
  plan.put_job(survey(1, 102))
  expect plan.set_settings(Settings { years: 2 }) fails CutOff { jobs: [_], closures: [] }
  plan.put_job(survey(1, 101))
  plan.put_closure(Closure { id: 2, name: "Feast", bays: [:apse], start: 104, weeks: 1 })
  expect plan.set_settings(Settings { years: 2 }) fails CutOff { jobs: [], closures: [_] }
  plan.remove_closure(2)
  plan.set_settings(Settings { years: 2 })
}

test "a later first year has to leave a week to erect a scaffold, even after a year of 53" {
  var plan = Plan(settings: Settings { first_year: 2029 })
  later = Settings { first_year: 2030 }
  feast = Closure { id: 2, name: "Feast", bays: [:apse], start: 52, weeks: 1 }
  plan.put_job(survey(1, 53))
  plan.put_closure(feast)
  expect plan.set_settings(later) fails CutOff { jobs: [_], closures: [_] }
  plan.put_job(survey(1, 54))
  plan.put_closure(Closure { ..feast, start: 53 })
  plan.set_settings(later)
  expect plan.jobs == [survey(1, 1)] and plan.closures == [Closure { ..feast, start: 0 }]
}

test "a saved closure has to have a bay, or it couldn't be seen or removed" {
  var plan = Plan()
  plan.put_closure(Closure { id: 1, name: "Feast", bays: [:apse], start: 4, weeks: 1 })
  expect json.try_decode<Plan>(json.encode(plan)) == plan
  expect json.try_decode<Plan>(json.encode(plan).replace(`["apse"]`, "[]")) is none
}

test "a saved plan reads back, unless it breaks the rules" {
  var plan = Plan()
  plan.put_job(survey(1, 10))
  plan.put_job(survey(2, 20))
  saved = json.encode(plan)
  expect json.try_decode<Plan>(saved) == plan
  for (sound, broken) in [
    (`"level":3`, `"level":4`),
    (`"start":10`, `"start":0`),
    (`"id":2`, `"id":1`),
  ] {
    expect json.try_decode<Plan>(saved.replace(sound, broken)) is none
  }
}

test "a closure is replaced by its id, and refused if it runs past the plan's last week" {
  var plan = Plan(settings: Settings { years: 2 })
  feast = Closure { id: 1, name: "Feast", bays: [:apse], start: 4, weeks: 2 }
  plan.put_closure(feast)
  plan.put_closure(Closure { ..feast, start: 102 })
  expect plan.put_closure(Closure { ..feast, start: 103 }) fails DoesNotFit {}
  expect plan.closures == [Closure { ..feast, start: 102 }]
}

fn refusal(edit plan: Plan, settings: Settings) -> CutOff? {
  plan.set_settings(settings) catch cut { return cut }
  none
}

test "new years keep every date, or else change nothing" {
  var moved = 0, refused = 0
  for number in 0..samples.fixed_sketches {
    plan = samples.fixed_sketch(number).plan()
    before = model.of(plan)
    for step in -4..=2 {
      first_year = Year.of(plan.settings.first_year + step) else continue
      settings = Settings { first_year, years: 2 + (number / 5 + step).floor_mod(5) }
      after = model.of(Plan(settings: settings))
      jobs = plan.jobs.filter_map(job => before.carry_job(job, after))
      closures = plan.closures.filter_map(closure => before.carry_closure(closure, after))
      var changed = copy plan
      if jobs.size == plan.jobs.size and closures.size == plan.closures.size {
        changed.set_settings(settings)
        expect changed == Plan { settings, jobs, closures, links: plan.links }
        moved += Int(jobs != plan.jobs)
      } else {
        expected = CutOff {
          jobs: plan.jobs.filter(job => before.carry_job(job, after) is none),
          closures: plan.closures.filter(closure => before.carry_closure(closure, after) is none),
        }

        expect refusal(edit changed, settings) == expected
        expect changed == plan
        refused += 1
      }
    }
  }

  expect moved > 100 and refused > 100
}

// Jobs 1 to 4, of which each waits for the one before.
fn chain() -> Plan {
  var plan = Plan()
  for id in 1..=4 { plan.put_job(survey(id, 10 * id)) }
  for id in 2..=4 { plan.set_awaited(id, [id - 1]) }
  plan
}

test "a link that makes a loop, or leads to no job, is refused" {
  var plan = chain()
  expect plan.set_awaited(2, [1, 4]) fails BadLink.makes_loop([2, 4, 3])
  expect plan.set_awaited(2, [2]) fails BadLink.makes_loop([2])
  expect plan.set_awaited(2, [5]) fails BadLink.no_such_job(Link { job: 2, waits_for: 5 })
  expect plan.set_awaited(5, [2]) fails BadLink.no_such_job(Link { job: 5, waits_for: 2 })
  expect plan == chain()
  plan.set_awaited(4, [1, 3])
  expect plan.awaited_by(4) == [1, 3]
}

test "deleting a job removes its links, and adds none" {
  var plan = chain()
  plan.remove_job(2)
  plan.put_job(survey(2, 20))
  expect plan.links == [Link { job: 4, waits_for: 3 }]
}

test "saved links read back, unless one makes a loop or leads to no job" {
  saved = json.encode(chain())
  expect json.try_decode<Plan>(saved) == chain()
  awaited = each(2, 4, 5)
  expect json.try_decode<Plan>(saved.replace(`"waits_for":1`, "\"waits_for\":{awaited}")) is none
}

test "a pinned job can change in all but its start, until it's unpinned" {
  var plan = Plan()
  pinned = Job { ..survey(1, 10), is_pinned: true }
  plan.put_job(pinned)
  expect plan.put_job(Job { ..pinned, start: 11 }) fails IsPinned {}
  expect plan.put_job(survey(1, 11)) fails IsPinned {}
  plan.put_job(Job {
    ..pinned,
    name: "Plinth",
    trade: :repointing,
    bay: :choir,
    level: 1,
    weeks: 9,
  })

  plan.put_job(survey(1, 10))
  plan.put_job(survey(1, 11))
  expect plan.jobs == [survey(1, 11)]
}
