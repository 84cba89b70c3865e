// The plan that a first visit shows. It has each kind of gap, and one job whose curing runs into
// winter, for the visitor to mend.
import ./rules/building { Bay, Level }
import ./rules/plan { Plan, Settings }
import ./rules/work { Closure, Job, Trade, Week, Weeks }

// The columns are a job's name, trade, bay, level, first week, weeks of work and weeks of curing.
const jobs: List<(Text, Trade, Bay, Level, Week, Weeks, Weeks)> = [
  ("Survey the top", :survey, :tower, 6, 14, 4, 4),
  ("Repoint the belfry", :repointing, :tower, 5, 20, 14, 4),
  ("Gargoyles", :sculpture, :tower, 4, 66, 12, 4),
  ("Clean the portal", :cleaning, :tower, 2, 86, 14, 4),
  ("Flying buttress", :rebuilding, :west_nave, 3, 27, 13, 8),
  ("Clerestory glass", :glazing, :west_nave, 4, 53, 13, 4),
  ("Aisle wall", :repointing, :east_nave, 2, 67, 11, 4),
  ("Parapet", :rebuilding, :east_nave, 4, 119, 12, 6),
  ("Rose window", :glazing, :transept, 3, 40, 16, 4),
  ("Gable statues", :sculpture, :transept, 5, 78, 12, 4),
  ("Gutters", :leadwork, :choir, 4, 100, 11, 4),
  ("Pinnacles", :sculpture, :choir, 4, 121, 12, 4),
  ("Chapel walls", :repointing, :apse, 2, 14, 12, 4),
  ("Clean the chevet", :cleaning, :apse, 3, 133, 12, 4),
]

// Each job, and the one that it waits for.
const links: List<(Text, Text)> = [
  ("Repoint the belfry", "Survey the top"),
  ("Gargoyles", "Repoint the belfry"),
  ("Clean the portal", "Gargoyles"),
  ("Clerestory glass", "Flying buttress"),
  ("Clean the chevet", "Chapel walls"),
]

const closures: List<Closure> = [
  Closure { id: 15, name: "Easter", bays: [:transept, :choir], start: 65, weeks: 3 },
  Closure { id: 16, name: "Light show", bays: [:tower, :west_nave], start: 128, weeks: 11 },
]

pub fn plan() -> Plan {
  var example = Plan(settings: Settings { teams: 3 })
  for (name, trade, bay, level, start, weeks, cure_weeks) in jobs {
    job = Job { id: example.unused_id(), name, trade, bay, level, start, weeks, cure_weeks }
    example.put_job(job) catch _ { panic("an example job doesn't fit") }
  }

  for closure in closures {
    example.put_closure(closure) catch _ { panic("an example closure doesn't fit") }
  }

  for (name, awaited) in links {
    example.set_awaited(id_of(example, name), [id_of(example, awaited)]) catch _ {
      panic("the example has a loop")
    }
  }

  example
}

fn id_of(example: Plan, name: Str) -> Int {
  example.jobs.first_where(job => job.name == name)?.id else panic("the example has no such job")
}
