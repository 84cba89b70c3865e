// The rows of a bay's lane. Each level has one, and more wherever jobs would hide one another.
import ./building { Bay }
import ./work { Job }

// `extra` is how many more rows each level has, from the ground up. `places` is each job's row
// within its level, by its id.
pub type Rows { extra: List<Int>, places: Map<Int, Int> }

pub fn Rows.new(bay: Bay, all_jobs: [Job]) -> Rows {
  jobs = all_jobs.filter(job => job.bay == bay)
  places = places_of(jobs, would_hide)
  var rows = Rows { extra: List.filled(bay.levels, 0), places: Map() }
  for i, job in jobs {
    rows.extra[job.level - 1] = max(rows.extra[job.level - 1], places[i])
    rows.places[job.id] = places[i]
  }

  rows
}

spec fn keeps_apart<T>(items: [T], hides: fn(T, T) -> Bool, places: [Int]) -> Bool {
  every later in 0..places.size {
    every earlier in 0..later {
      if hides(items[later], items[earlier]) { places[later] != places[earlier] }
    }
  }
}

// Gives each item the first row in which it hides no earlier one.
pub fn places_of<T>(items: [T], hides: fn(T, T) -> Bool) -> List<Int> {
  claim result.size == items.size and keeps_apart(items, hides, result)

  var places = List<Int>()
  for item in items {
    var taken = Set<Int>(), place = 0
    for i, other in places {
      invariant every earlier in 0..i {
        if hides(item, items[earlier]) { taken.has(places[earlier]) }
      }

      if hides(item, items[i]) { taken.add(other) }
    }

    while taken.has(place) { place += 1 }
    places.push(place)
  }

  places
}

fn would_hide(job: Job, other: Job) -> Bool {
  job.level == other.level and job.stay().overlaps(other.stay())
}

pub fn Rows.count(self) -> Int { @extra.size + @extra.sum() }

// How many extra rows the levels from `lowest` to `highest` have.
pub fn Rows.extra_in(self, lowest: Int, highest: Int) -> Int { @extra[lowest - 1..highest].sum() }

// How many extra rows are beneath a job.
pub fn Rows.extra_under(self, job: Job) -> Int { @extra_in(1, job.level - 1) + @places[job.id] }

// The level that has a row. Row 1 is on the ground.
pub fn Rows.level_of(self, row: Int) -> Int {
  require 1 <= row <= @count()

  var level = 1
  while level + @extra_in(1, level) < row { level += 1 }
  level
}
