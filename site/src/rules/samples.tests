// Plans that several files of tests share.
import ./building { Bay, Level }
import ./plan { Plan, Settings }
import ./work { Closure, Job, Rates, Trade }

// Small enough to price by hand. Its winters are weeks 0 to 12, 43 to 64, and 95 to 103.
//
//   Tower, levels 1 to 2: needed in 20..30, 38..42 and 70..74, and bridged in both gaps.
//   Tower, level 3:       needed in 20..30 and 70..74, and rebuilt.
//   Apse, level 1:        needed in 14..16 and 22..24, and cleared for the feast.
pub fn small_plan() -> Plan {
  rates = Rates {
    weekly_rent: 100,
    winter_surcharge: 50,
    erection: 3000,
    removal: 1000,
    team_week: 2000,
  }

  var plan = Plan(settings: Settings { years: 2, rates })
  jobs = [
    Job { id: 1, name: "Belfry", trade: :repointing, bay: :tower, level: 3, start: 20, weeks: 6 },
    Job { id: 2, name: "Portal", trade: :cleaning, bay: :tower, level: 2, start: 38, weeks: 4 },
    Job { id: 3, name: "Louvers", trade: :leadwork, bay: :tower, level: 3, start: 70, weeks: 4 },
    Job { id: 4, name: "Plinth", trade: :survey, bay: :apse, level: 1, start: 14, weeks: 2 },
    Job { id: 5, name: "Lancets", trade: :glazing, bay: :apse, level: 1, start: 22, weeks: 2 },
  ]

  for job in jobs {
    plan.put_job(job) catch _ { panic("a sample job doesn't fit") }
  }

  feast = Closure { id: 6, name: "Feast", bays: [:apse], start: 18, weeks: 1 }
  plan.put_closure(feast) catch _ { panic("the sample closure doesn't fit") }
  plan
}

pub type Start = Int where 1 <= it <= 85
pub type Length = Int where 1 <= it <= 12

// A recipe for a generated plan. It uses two bays, so that jobs often meet.
pub data Sketch {
  jobs: List<(Bool, Trade, Level, Start, Length)>,
  closures: List<(Bool, Start)>,
  rent: u8,
}

pub fn Sketch.plan(self) -> Plan {
  var plan = Plan(settings: Settings { years: 2, rates: Rates { weekly_rent: Int(@rent) * 4 } })
  for (is_tower, trade, level, start, weeks) in @jobs {
    bay: Bay = if is_tower { :tower } else { :choir }
    id = plan.unused_id()
    job = Job { id, name: "Job {id}", trade, bay, level: min(level, bay.levels), start, weeks }
    plan.put_job(job) catch _ { panic("a generated job doesn't fit") }
  }

  for (is_tower, start) in @closures {
    bays: List<Bay> = if is_tower { [:tower] } else { [:choir] }
    closure = Closure { id: plan.unused_id(), name: "Feast", bays, start, weeks: 2 }
    plan.put_closure(closure) catch _ { panic("a generated closure doesn't fit") }
  }

  plan
}
