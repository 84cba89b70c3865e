// What dragging does to a job or a closure.
import ./calendar
import ./plan { Plan }
import ./spans { Span }
import ./work { Closure, Job }

pub type Item = job(Job) | closure(Closure)

// Where an item is held. Dragging its end changes its length.
pub type Grip = whole | end

pub fn Item.name(self) -> Str {
  match self {
    :job(job) => job.name
    :closure(closure) => closure.name
  }
}

pub fn Item.span(self) -> Span {
  match self {
    :job(job) => job.work()
    :closure(closure) => closure.span()
  }
}

pub fn Item.is_pinned(self) -> Bool { self is :job(job) and job.is_pinned }

pub fn Item.fits(self, plan_weeks: Int) -> Bool {
  match self {
    :job(job) => job.fits(plan_weeks)
    :closure(closure) => closure.fits(plan_weeks)
  }
}

// The weeks that the item's span has to stay inside. A job leaves room for its curing, and for its
// scaffold to go up and come down.
pub fn Item.room(self, plan_weeks: Int) -> Span {
  require @fits(plan_weeks)

  match self {
    :job(job) => Span { from: 1, to: plan_weeks - 1 - job.curing_weeks() }
    :closure(_) => Span { from: 0, to: plan_weeks }
  }
}

// An item that's dragged too far stops at the end of the plan.
pub fn Item.dragged(self, grip: Grip, weeks: Int, plan_weeks: Int) -> Item {
  require @fits(plan_weeks), plan_weeks <= 6 * calendar.weeks_a_year
  claim result.fits(plan_weeks)
  claim match grip {
    :whole => result.span().weeks() == @span().weeks()
    :end => result.span().from == @span().from
  }

  claim if @is_pinned() { result.span().from == @span().from }

  // Nothing changes but its weeks.
  claim match (self, result) {
    (:job(before), :job(after)) => after == Job { ..before, start: after.start, weeks: after.weeks }
    (:closure(before), :closure(after)) => after
      == Closure { ..before, start: after.start, weeks: after.weeks }
    else => false
  }

  (span, room) = (@span(), @room(plan_weeks))
  (start, length) = match grip {
    :whole if @is_pinned() => return self
    :whole => ((span.from + weeks).clamp(room.from, room.to - span.weeks()), span.weeks())
    :end => (span.from, (span.weeks() + weeks).clamp(1, room.to - span.from))
  }

  match self {
    :job(job) => :job(Job { ..job, start, weeks: length })
    :closure(closure) => :closure(Closure { ..closure, start, weeks: length })
  }
}

pub fn Item.put_in(self, edit plan: Plan) {
  match self {
    :job(job) => plan.put_job(job)
    :closure(closure) => plan.put_closure(closure)
  }
}

pub fn Item.remove_from(self, edit plan: Plan) {
  match self {
    :job(job) => plan.remove_job(job.id)
    :closure(closure) => plan.remove_closure(closure.id)
  }
}

test "a job stops where its curing and its scaffold still fit" {
  item =
    Item.job(Job { id: 1, name: "", trade: :repointing, bay: :apse, level: 1, start: 20, weeks: 6 })
  expect item.dragged(:whole, 3, 104).span() == Span { from: 23, to: 29 }
  expect item.dragged(:whole, -500, 104).span() == Span { from: 1, to: 7 }
  expect item.dragged(:whole, 500, 104).span() == Span { from: 93, to: 99 }
  expect item.dragged(:end, -500, 104).span() == Span { from: 20, to: 21 }
  expect item.dragged(:end, 500, 104).span() == Span { from: 20, to: 99 }
}
