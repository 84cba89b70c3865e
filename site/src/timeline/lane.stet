// One bay's lane: the scaffold that its jobs imply, and the jobs themselves.
import ../editing
import ../planner
import ../rules/building { Bay }
import ../rules/schedule { Block, Decision }
import ../rules/spans { Span }
import ../words
import ./bars { ClosureBar, JobBar }
import ./dragging

pub view Lane(bay: Bay) {
  <div
    class="lane"
    data-bay={bay.name}
    style.--levels={bay.levels}
    role="group"
    aria-label={bay.label}
  >
    <div class="lane-name">
      <b>{bay.label}</b>
      <ol class="heights" aria-hidden="true">
        for level in reverse 1..=bay.levels { <li>"{level * building.meters_a_level} m"</li> }
      </ol>
    </div>
    <div class="track" on.dblclick={add_job_at(bay, event)}>
      for i, rental in planner.schedule.rentals.filter(it => it.block.bay == bay) key i {
        <Scaffold block={rental.block}/>
      }
      for i, gap in planner.schedule.decisions.filter(it => it.block.bay == bay) key i {
        <IdleGap gap={gap}/>
      }
      for closure in planner.plan.closures if closure.bays.has(bay) {
        <ClosureBar closure={closure} bay={bay}/>
      }
      for job in planner.plan.jobs if job.bay == bay { <JobBar job={job}/> }
    </div>
  </div>
}

// A lane is half a row taller than its levels.
fn add_job_at(bay: Bay, event: PointerEvent) {
  if not event.target_is_self { return }
  rows_up = (1.0 - event.y / event.height) * (F64(bay.levels) + 0.5)
  level = rows_up.ceil().to_int_clamped(1, bay.levels)
  week = dragging.week_at(event).floor().to_int_clamped(0, planner.calendar.weeks())
  editing.add_job(bay: bay, level: level, week: week)
}

// The style sheet places a piece from its weeks and levels.
view Piece(block: Block, span: Span, children: view(), ...div) {
  <div
    class="timed leveled"
    style.--from={span.from}
    style.--to={span.to}
    style.--lowest={block.lowest}
    style.--highest={block.highest}
    ...
  >
    children()
  </div>
}

view Scaffold(block: Block) {
  span = block.span

  <Piece class="erection" block={block} span={Span { from: span.from - 1, to: span.from }}></Piece>
  <Piece class="standing" block={block} span={span}></Piece>
  <Piece class="removal" block={block} span={Span { from: span.to, to: span.to + 1 }}></Piece>
}

view IdleGap(gap: Decision) {
  <Piece class="gap" data-verdict={gap.verdict.name} block={gap.block} span={gap.block.span}>
    <span>
      match gap.verdict {
        :leave_up => "Stays up, saves {words.euros(gap.rebuilding - gap.leaving)}"
        :rebuild => "Comes down, saves {words.euros(gap.leaving - gap.rebuilding)}"
        :must_clear => "Must come down"
      }
    </span>
  </Piece>
}
