// What the sidebar is showing.
import time { Date }
import ./planner
import ./rules/advice { Opening }
import ./rules/blocks { Block }
import ./rules/building { Bay }
import ./rules/moves { Item }
import ./rules/schedule { Decision }
import ./rules/spans { Span }
import ./scene/playhead

pub type Choice = job(id: Int) | closure(id: Int) | gap(DatedBlock)

// A gap is known by its dates, since a change of the first year could give its weeks to another.
pub data DatedBlock { bay: Bay, lowest: Int, highest: Int, dates: (Date, Date) }

pub var choice: Choice? = none

// These are none if what was chosen has since left the plan.
pub live job = if @choice is some(:job(id)) { planner.plan.job(id) } else { none }
pub live closure = if @choice is some(:closure(id)) { planner.plan.closure(id) } else { none }

pub live gap: Decision? = if @choice is some(:gap(_)) {
  planner.schedule.decisions.first_where(gap => @choice == choice_of_gap(gap.block))
} else {
  none
}

// The advice goes by the saved plan, so that it holds still during a drag.
pub live saved_job = if @choice is some(:job(id)) { planner.saved_plan.job(id) } else { none }

pub live openings: List<Opening> = match @saved_job {
  some(job) => advice.openings(planner.saved_plan, planner.calendar, job)
  none => []
}

pub fn choice_of(item: Item) -> Choice {
  match item {
    :job(job) => :job(job.id)
    :closure(closure) => :closure(closure.id)
  }
}

pub fn choice_of_gap(block: Block) -> Choice {
  :gap(DatedBlock {
    bay: block.bay,
    lowest: block.lowest,
    highest: block.highest,
    dates: dates_of(block.span),
  })
}

fn dates_of(span: Span) -> (Date, Date) {
  (planner.calendar.date(span.from), planner.calendar.date(span.to))
}

pub fn choose(choice: Choice) { @choice = choice }

pub fn clear() { @choice = none }

live span: Span? = match @choice {
  some(:job(_)) => @job?.stay()
  some(:closure(_)) => @closure?.span()
  some(:gap(_)) => @gap?.block.span
  none => none
}

live dates = @span.map(weeks => dates_of(weeks))

// The picture of the cathedral turns to what's chosen, and follows it as it moves. It shows the
// first winter week if there is one, since that's when things go wrong or cost most.
task turn_picture {
  restart on @dates

  weeks = @span else return
  playhead.show(weeks.from + (planner.calendar.frost[weeks.from..weeks.to].find(true) else 0))
}
