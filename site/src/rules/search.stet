// Looks for better starts, by lifting a few related jobs at a time and putting them back elsewhere.
// Nothing here is proved, so proposal.stet checks what it finds.
import random { Rng }
import ./board { Board }
import ./calendar { Calendar }
import ./plan { Plan }
import ./work { Week }

// How many times the search puts a job back. It goes by this count and a fixed seed, and never by
// the clock, so that it always gives the same answer.
pub const usual_effort = 30_000

// A lower score is better. Of two plans that are as good, the one that changes less is.
data Score { flagged: Int, cost: Int, moves: Int, weeks_moved: Int }
Score is Ordered

// Where a round puts its jobs. `gamble` is `cheapest`, after one job has gone anywhere.
type Aim = cheapest | gamble | shift(weeks: Int) | home

// Returns the plan as it is unless it finds a better one.
pub fn improve(
  take plan: Plan,
  calendar: Calendar,
  from: Week,
  effort: Int = usual_effort,
) -> Plan {
  var board = Board(plan, calendar, from), dice = random.new(1)
  movable = List.filled_by(plan.jobs.size, at => at).filter(at => can_move(board, at))
  if movable.is_empty() { return plan }

  // It first roams with some slack, so as to get out of a rut, and then tidies up with none.
  rates = plan.settings.rates
  slack = rates.rebuilding() + 8 * (rates.weekly_rent + rates.winter_surcharge)
  roam(edit board, edit dice, movable, effort * 9 / 10, slack)
  roam(edit board, edit dice, movable, effort / 10, 0)
  for job in board.jobs {
    plan.put_job(job) catch _ { panic("the search made a move that's refused") }
  }

  plan
}

// Leaves the board at the best that it has seen. On the way, a round is kept even if it adds a
// little to the cost, within a slack that dwindles to nothing.
fn roam(edit board: Board, edit dice: Rng, movable: [Int], effort: Int, first_slack: Int) {
  var score = score_of(board), best = (score, starts_of(board)), done = 0
  while done < effort {
    slack = dice.below(1 + first_slack * (effort - done) / effort)
    before = starts_of(board)
    done += rearrange(edit board, edit dice, pick_group(board, edit dice, movable))
    found = score_of(board)
    if Score { ..found, cost: found.cost - slack } <= score {
      score = found
    } else {
      restore(edit board, before)
    }

    if score < best.0 { best = (score, starts_of(board)) }
  }

  restore(edit board, best.1)
}

fn can_move(board: Board, at: Int) -> Bool { not board.pieces[at].starts.is_empty() }

fn starts_of(board: Board) -> List<Week> { board.jobs.map(job => job.start) }

fn restore(edit board: Board, starts: [Week]) {
  for at, start in starts {
    if board.jobs[at].start == start { continue }
    board.lift(at)
    board.put(at, start)
  }
}

fn score_of(board: Board) -> Score {
  var score = Score { flagged: 0, cost: board.scaffolding(), moves: 0, weeks_moved: 0 }
  for at, job in board.jobs {
    score.flagged += Int(board.is_flagged(at))
    score.moves += Int(board.has_moved(at))
    score.weeks_moved += (job.start - board.pieces[at].home).abs()
  }

  score
}

fn pick<T: Copy>(edit dice: Rng, items: [T]) -> T { items[dice.below(items.size)] }

// Picks some jobs that bear on one another: by their bay, their links or their weeks.
fn pick_group(board: Board, edit dice: Rng, movable: [Int]) -> List<Int> {
  // Now and then it starts afresh, with them all.
  if dice.below(20 * movable.size) == 0 { return movable.list() }
  flagged = if dice.below(2) == 0 { movable.filter(at => board.is_flagged(at)) } else { [] }
  first = pick(edit dice, if flagged.is_empty() { movable } else { flagged[..] })
  var group = [first].list()
  for _ in 0..1 + dice.below(3) {
    week = if dice.below(2) == 0 {
      Int(board.jobs[first].start)
    } else {
      pick(edit dice, board.pieces[first].starts)
    }

    kin = match dice.below(4) {
      0 => movable.list()
      else => board.pieces[pick(edit dice, group)].rivals.map(rival => rival.at)
    }

    nearest = kin
      .filter(at => can_move(board, at) and not group.has(at))
      .sorted_by(at => (board.jobs[at].start - week).abs())
    group.extend(nearest[..min(nearest.size, dice.below(5))])
  }

  // All the jobs that wait for these, or that these wait for, may have to slip with them.
  if dice.below(6) == 0 {
    is_forward = dice.below(2) == 0
    var next = 0
    while next < group.size {
      piece = board.pieces[group[next]]
      for at in if is_forward { piece.waiting } else { piece.awaited } {
        if can_move(board, at) and not group.has(at) { group.push(at) }
      }

      next += 1
    }
  }

  group
}

// Lifts the jobs and puts each at a safe start. Returns how many were put.
fn rearrange(edit board: Board, edit dice: Rng, group: [Int]) -> Int {
  aim: Aim = match dice.below(16) {
    0..=3 => :cheapest
    4..=10 => :gamble
    11 | 12 => :shift(dice.between(-6, 6))
    13 => :shift(dice.between(-60, 60))
    14 => :shift(-6 * calendar.weeks_a_year)
    else => :home
  }

  var queue = lift_in_order(edit board, edit dice, group), done = 0
  latest = latest_starts(board, queue)
  while done < queue.size {
    at = queue[done]
    safe = board.safe_starts(at)
    in_time = safe.filter(start => start <= latest[at])
    starts = if in_time.is_empty() { safe } else { in_time }
    if starts.is_empty() {
      queue.append(send_home(edit board, at))
    } else if done == 0 and aim == :gamble {
      board.put(at, pick(edit dice, starts))
    } else {
      board.put(at, choose(board, edit dice, at, starts, aim))
    }

    done += 1
  }

  done
}

// Lifts the jobs, and lists them in any order in which none comes before one that it waits for.
fn lift_in_order(edit board: Board, edit dice: Rng, group: [Int]) -> List<Int> {
  var left = group.list(), is_left = List.filled(board.jobs.size, false), lifted = List<Int>()
  dice.shuffle(edit left)
  for at in left { is_left[at] = true }
  while not left.is_empty() {
    last = left.find_where(at => not board.pieces[at].waiting.any(other => is_left[other]))
    at = left.swap_remove(last else panic("a plan has no loop"))
    is_left[at] = false
    board.lift(at)
    lifted.push(at)
  }

  lifted.reversed()
}

// For each job in the queue, the last start that leaves time for all that wait for it.
fn latest_starts(board: Board, queue: [Int]) -> List<Week> {
  var latest = starts_of(board)
  for at in queue.reversed() {
    (piece, stay) = (board.pieces[at], board.jobs[at].stay().weeks())
    deadline = piece.waiting.map(other => Int(latest[other])).min() else Int.max_value()
    latest[at] = piece.starts.last_where(start => start + stay <= deadline) else piece.home
  }

  latest
}

fn choose(board: Board, edit dice: Rng, at: Int, starts: [Week], aim: Aim) -> Week {
  home = board.pieces[at].home
  best = match aim {
    :home => starts.min_by(start => (start - home).abs())
    :shift(weeks) => starts.min_by(start => (start - board.jobs[at].start - weeks).abs())
    :cheapest | :gamble => {
      added = board.added_costs(at)
      least = starts.map(start => added[start]).min()
      cheapest = starts.filter(start => added[start] == least)
      if dice.below(2) == 0 {
        cheapest.min_by(start => (start - home).abs())
      } else {
        dice.choice(cheapest)
      }
    }
  }

  best else panic("there's a start to choose")
}

// Only a job that hasn't moved may keep a flag. So one with no safe start goes back where it was,
// and any that have moved into its way are lifted again. It returns those.
fn send_home(edit board: Board, at: Int) -> List<Int> {
  board.put(at, board.pieces[at].home)
  var ousted = List<Int>()
  while board.clashes(at).first_where(other => board.has_moved(other)) is some(other) {
    board.lift(other)
    ousted.push(other)
  }

  ousted
}
