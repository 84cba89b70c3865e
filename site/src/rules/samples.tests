// Plans that several files of tests share.
import random { Rng }
import ./building { Bay, Level }
import ./calendar { Season }
import ./plan { Plan, Settings }
import ./work { Closure, Job, Rates, Trade }

// Small enough to price by hand. Its winters are weeks 0 to 12, 43 to 64, and 95 to 103.
//
//   Tower, levels 1 to 2: needed in 20..30, 38..42 and 70..74, and bridged in both gaps.
//   Tower, level 3:       needed in 20..30 and 70..74, and rebuilt.
//   Apse, level 1:        needed in 14..16 and 22..24, and cleared for the feast.
pub fn small_plan() -> Plan {
  rates = Rates {
    weekly_rent: 100,
    winter_surcharge: 50,
    erection: 3000,
    removal: 1000,
    team_week: 2000,
  }

  var plan = Plan(settings: Settings { years: 2, rates })
  jobs = [
    Job { id: 1, name: "Belfry", trade: :repointing, bay: :tower, level: 3, start: 20, weeks: 6 },
    Job { id: 2, name: "Portal", trade: :cleaning, bay: :tower, level: 2, start: 38, weeks: 4 },
    Job { id: 3, name: "Louvers", trade: :leadwork, bay: :tower, level: 3, start: 70, weeks: 4 },
    Job { id: 4, name: "Plinth", trade: :survey, bay: :apse, level: 1, start: 14, weeks: 2 },
    Job { id: 5, name: "Lancets", trade: :glazing, bay: :apse, level: 1, start: 22, weeks: 2 },
  ]

  for job in jobs {
    plan.put_job(job) catch _ { panic("a sample job doesn't fit") }
  }

  feast = Closure { id: 6, name: "Feast", bays: [:apse], start: 18, weeks: 1 }
  plan.put_closure(feast) catch _ { panic("the sample closure doesn't fit") }
  plan
}

pub type JobCount = Int where 0 <= it <= 16
pub type ClosureCount = Int where 0 <= it <= 4

// A recipe for a generated plan, with any years, season, prices, bays and lengths. It leans toward
// plans in which things meet, just touch or reach an end, and gaps are close calls. One that fails
// shrinks to fewer jobs and closures.
pub data Sketch { seed: u32, jobs: JobCount, closures: ClosureCount }

pub fn Sketch.plan(self) -> Plan {
  var dice = random.new(@seed)
  var plan = Plan(settings: draw_settings(edit dice))
  for _ in 0..@jobs {
    plan.put_job(draw_job(edit dice, plan)) catch _ { panic("a generated job doesn't fit") }
  }

  for _ in 0..@closures {
    closure = draw_closure(edit dice, plan)
    plan.put_closure(closure) catch _ { panic("a generated closure doesn't fit") }
  }

  for _ in 0..dice.below(@jobs + 1) { draw_link(edit dice, edit plan) }
  for job in copy plan.jobs {
    plan.put_job(Job { ..job, is_pinned: one_in(edit dice, 6) }) catch _ {
      panic("a pin moves nothing")
    }
  }

  for closure in copy plan.closures {
    plan.put_closure(Closure { ..closure, levels: draw_levels(edit dice) }) catch _ {
      panic("a tick moves nothing")
    }
  }

  plan
}

pub const fixed_sketches = 400

// The same sketches in every run, for a test that mustn't be cut down to a few inputs.
pub fn fixed_sketch(number: Int) -> Sketch {
  Sketch { seed: u32(number), jobs: number % 17, closures: number % 5 }
}

fn one_in(edit dice: Rng, chances: Int) -> Bool { dice.below(chances) == 0 }

fn draw_settings(edit dice: Rng) -> Settings {
  first = if one_in(edit dice, 4) { dice.between(1, 12) } else { dice.between(1, 5) }
  last = dice.between(if one_in(edit dice, 4) { first } else { max(first, 9) }, 12)
  Settings {
    first_year: dice.between(2000, 2100),
    years: dice.between(2, 6),
    season: Season { first, last },
    teams: dice.between(1, if one_in(edit dice, 8) { 20 } else { 3 }),
    rates: draw_rates(edit dice),
  }
}

// Prices are multiples of one unit, so that a gap's rent often ties with rebuilding.
fn draw_rates(edit dice: Rng) -> Rates {
  unit = [1, 7, 100, 50_000][dice.below(4)]
  Rates {
    weekly_rent: unit * [0, 1, 1, 1, 2, 3, 20][dice.below(7)],
    winter_surcharge: unit * dice.below(3),
    erection: unit * dice.below(21),
    removal: unit * dice.below(6),
    team_week: unit * dice.below(21),
  }
}

fn draw_length(edit dice: Rng, most: Int) -> Int {
  if one_in(edit dice, 40) { return most }
  dice.between(1, min(most, if one_in(edit dice, 12) { most } else { 8 }))
}

// Picks a start from `first` to `last`, which is most often close to the end of another job.
fn draw_start(edit dice: Rng, first: Int, last: Int, other: Job?) -> Int {
  if one_in(edit dice, 6) {
    return if one_in(edit dice, 2) { first } else { last }
  }

  if other is some(job) and not one_in(edit dice, 4) {
    farthest = if one_in(edit dice, 2) { 2 } else { 20 }
    return (job.stay().to + dice.between(-3, farthest)).clamp(first, last)
  }

  dice.between(first, last)
}

fn pick_job(edit dice: Rng, plan: Plan) -> Job? { plan.jobs.get(dice.below(plan.jobs.size + 1)) }

fn pick_bay(edit dice: Rng, near: Job?) -> Bay {
  if near is some(job) and not one_in(edit dice, 5) { return job.bay }
  Bay.all[dice.below(Bay.all.size)]
}

fn draw_job(edit dice: Rng, plan: Plan) -> Job {
  (id, other) = (plan.unused_id(), pick_job(edit dice, plan))
  (bay, trade) = (pick_bay(edit dice, other), Trade.all[dice.below(Trade.all.size)])

  // One week is left at each end for the scaffolders.
  room = plan.settings.weeks() - 2
  cure_weeks = draw_length(edit dice, room - 1)
  curing = if trade.uses_mortar { cure_weeks } else { 0 }
  weeks = draw_length(edit dice, room - curing)
  start = draw_start(edit dice, 1, 1 + room - weeks - curing, other)
  level = dice.between(1, bay.levels)
  Job { id, name: "Job {id}", trade, bay, level, start, weeks, cure_weeks }
}

fn draw_closure(edit dice: Rng, plan: Plan) -> Closure {
  (id, other) = (plan.unused_id(), pick_job(edit dice, plan))
  var bays = List<Bay>()
  main_bay = pick_bay(edit dice, other)
  for bay in Bay.all {
    if bay == main_bay or one_in(edit dice, 5) { bays.push(bay) }
  }

  weeks = draw_length(edit dice, plan.settings.weeks())
  start = draw_start(edit dice, 0, plan.settings.weeks() - weeks, other)
  Closure { id, name: "Feast {id}", bays, start, weeks }
}

// A file that was edited by hand can have its levels in any order, and some of them twice.
fn draw_levels(edit dice: Rng) -> List<Level> {
  if one_in(edit dice, 3) { return building.all_levels }
  var levels = List<Level>()
  for _ in 0..dice.between(1, 3) { levels.push(dice.between(1, dice.between(2, 6))) }
  levels
}

// Most links agree with their jobs' dates. One that would make a loop is left out.
fn draw_link(edit dice: Rng, edit plan: Plan) {
  var pair = dice.sample(plan.jobs, 2)
  if not one_in(edit dice, 4) { pair.sort_by(job => job.start) }
  [earlier, later] = pair else return
  plan.set_awaited(later.id, plan.awaited_by(later.id) + [earlier.id]) catch _ { return }
}

// How the jobs of a large plan lie.
pub type Crowd = scattered | one_week | one_bay | one_chain | every_link

// Sixty jobs over six years, with no care taken to keep them apart.
pub fn large_plan(crowd: Crowd, seed: Int = 1, size: Int = 60) -> Plan {
  var dice = random.new(seed), plan = Plan(settings: Settings { years: 6, teams: 3 })
  is_long = crowd is :scattered | :one_week
  for id in 1..=size {
    bay = if crowd == :one_bay { Bay.tower } else { Bay.all[dice.below(Bay.all.size)] }
    plan.put_job(Job {
      id,
      name: "Job {id}",
      trade: Trade.all[dice.below(Trade.all.size)],
      bay,
      level: dice.between(1, bay.levels),
      start: if crowd == :one_week { 20 } else { dice.between(1, 290) },
      weeks: if is_long { dice.between(4, 16) } else { dice.between(1, 3) },
      cure_weeks: if is_long { 4 } else { 1 },
    })

    plan.set_awaited(id, match crowd {
      :every_link => List.filled_by(id - 1, i => i + 1)
      :one_chain if id > 1 => [id - 1]
      :scattered | :one_week if id % 4 != 1 => [id - 1]
      else => []
    })
  }

  for i, bay in Bay.all {
    plan.put_closure(Closure {
      id: size + 1 + i,
      name: "Feast",
      bays: [bay],
      start: dice.below(300),
      weeks: 3,
    })
  }

  plan
}

// Four jobs that each wait for the one before, of which the pinned survey has overrun by two weeks.
pub fn overrun_plan() -> Plan {
  survey = Job { id: 1, name: "Survey", trade: :survey, bay: :apse, level: 3, start: 14, weeks: 6 }
  var plan = Plan(settings: Settings { teams: 3 })
  for job in [
    Job { ..survey, is_pinned: true },
    Job { ..survey, id: 2, name: "Repointing", trade: :repointing, start: 18, weeks: 8 },
    Job { ..survey, id: 3, name: "Glass", trade: :glazing, level: 2, start: 30, weeks: 4 },
    Job { ..survey, id: 4, name: "Cleaning", trade: :cleaning, level: 1, start: 34, weeks: 4 },
  ] {
    plan.put_job(job)
    if job.id > 1 { plan.set_awaited(job.id, [job.id - 1]) }
  }

  plan
}
