// A plan in a form that's quick to search. Its jobs are known by their places in the plan's list,
// and can be lifted off and put back in other weeks.
import ./building { Bay }
import ./calendar { Calendar }
import ./plan { Plan }
import ./pricing { Pricing }
import ./teams { teams_at_work }
import ./work { Job, Week }

// Another job that can be in a job's way. The job has to start at least `before` weeks before it,
// or at least `after` weeks after it.
pub data Rival { at: Int, before: Int, after: Int }

// What doesn't change about a job. `home` is its start in the plan, and `starts` are those that it
// could be moved to if there were no other jobs. Frost or a closure spoils a home even then.
pub data Piece {
  home: Week,
  starts: List<Week>,
  is_home_spoiled: Bool,
  rivals: List<Rival>,
  awaited: List<Int>,
  waiting: List<Int>,
}

pub type Board {
  pub readonly pieces: List<Piece>,
  pub readonly jobs: List<Job>,
  pub readonly is_lifted: List<Bool>,
  // How many teams have nothing to do in each week. It's negative where there are too few.
  spare_teams: List<Int>,
  prices: List<Pricing>,
}

pub fn Board.new(plan: Plan, calendar: Calendar, from: Week) -> Board {
  Board {
    pieces: plan.jobs.map(job => piece_of(plan, calendar, from, job)),
    jobs: plan.jobs,
    is_lifted: List.filled(plan.jobs.size, false),
    spare_teams: List.filled_by(
      calendar.weeks(),
      week => plan.settings.teams - teams_at_work(plan.jobs, week),
    ),
    prices: Bay.all.map(bay => Pricing(plan.site(bay, calendar))),
  }
}

fn piece_of(plan: Plan, calendar: Calendar, from: Week, job: Job) -> Piece {
  is_home_spoiled = not suits(plan, calendar, job)
  var piece = Piece {
    home: job.start,
    starts: [],
    is_home_spoiled,
    rivals: [],
    awaited: [],
    waiting: [],
  }

  for start in from..calendar.weeks() {
    if job.is_free(from) and suits(plan, calendar, Job { ..job, start }) {
      piece.starts.push(start)
    }
  }

  (awaited, waiting) = (plan.awaited_by(job.id), plan.waiting_for(job.id))
  for at, other in plan.jobs {
    (own_stay, other_stay) = (job.stay().weeks(), other.stay().weeks())
    if awaited.has(other.id) {
      piece.awaited.push(at)
      piece.rivals.push(Rival { at, before: calendar.weeks(), after: other_stay })
    } else if waiting.has(other.id) {
      piece.waiting.push(at)
      piece.rivals.push(Rival { at, before: own_stay, after: calendar.weeks() })
    } else if other.bay == job.bay and other.level != job.level {
      piece.rivals.push(Rival { at, before: job.weeks, after: other.weeks })
    } else if other.bay == job.bay and other.id != job.id {
      piece.rivals.push(Rival { at, before: own_stay, after: other_stay })
    }
  }

  piece
}

fn suits(plan: Plan, calendar: Calendar, job: Job) -> Bool {
  job.fits(calendar.weeks())
    and job.is_in_season(calendar)
    and not plan.closures.any(closure => job.is_in_the_way_of(closure))
}

pub fn Board.has_moved(self, at: Int) -> Bool { @jobs[at].start != @pieces[at].home }

pub fn Board.lift(edit self, at: Int) {
  require not @is_lifted[at]

  @is_lifted[at] = true
  work = @jobs[at].work()
  for week in work.from..work.to { @spare_teams[week] += 1 }
}

pub fn Board.put(edit self, at: Int, start: Week) {
  require @is_lifted[at]

  @is_lifted[at] = false
  @jobs[at].start = start
  for week in start..start + @jobs[at].weeks { @spare_teams[week] -= 1 }
}

// Where a lifted job could be put with no flag, in order.
pub fn Board.safe_starts(self, at: Int) -> List<Week> {
  weeks = @spare_teams.size

  // Each stretch of starts that's barred is noted at its first week, by where it ends.
  var barred_until = List.filled(weeks, 0)
  for rival in @pieces[at].rivals {
    if @is_lifted[rival.at] { continue }
    start = @jobs[rival.at].start
    first = max(start - rival.before + 1, 0)
    barred_until[first] = max(barred_until[first], start + rival.after)
  }

  for week, spare in @spare_teams {
    if spare > 0 { continue }
    first = max(week - @jobs[at].weeks + 1, 0)
    barred_until[first] = max(barred_until[first], week + 1)
  }

  for week in 1..weeks {
    barred_until[week] = max(barred_until[week], barred_until[week - 1])
  }

  @pieces[at].starts.filter(start => barred_until[start] <= start)
}

// The jobs that are in this one's way, or that it competes with for a team.
pub fn Board.clashes(self, at: Int) -> List<Int> {
  job = @jobs[at]
  var found = List<Int>()
  for rival in @pieces[at].rivals {
    is_near = -rival.before < job.start - @jobs[rival.at].start < rival.after
    if is_near and not @is_lifted[rival.at] { found.push(rival.at) }
  }

  if not @is_short_of_teams(job.start, job.work().to) { return found }
  for other, rest in @jobs {
    if other == at or @is_lifted[other] { continue }
    (first, end) = (max(job.start, rest.start), min(job.work().to, rest.work().to))
    if first < end and @is_short_of_teams(first, end) { found.push(other) }
  }

  found
}

// A job that has moved is taken to be at a safe start.
pub fn Board.is_flagged(self, at: Int) -> Bool {
  not @has_moved(at) and (@pieces[at].is_home_spoiled or not @clashes(at).is_empty())
}

fn Board.is_short_of_teams(self, from: Int, to: Int) -> Bool {
  @spare_teams[from..to].any(spare => spare < 0)
}

fn Board.jobs_in(self, bay: Bay) -> List<Job> {
  var found = List<Job>()
  for at, job in @jobs {
    if job.bay == bay and not @is_lifted[at] { found.push(job) }
  }

  found
}

// What a lifted job would add to the cost, by the week in which it starts.
pub fn Board.added_costs(self, at: Int) -> List<Int> {
  job = @jobs[at]
  @prices[Int(job.bay)].added_costs(@jobs_in(job.bay), job)
}

pub fn Board.scaffolding(self) -> Int { Bay.all.sum(bay => @prices[Int(bay)].cost(@jobs_in(bay))) }
