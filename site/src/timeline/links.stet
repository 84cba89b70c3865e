// The selected job's links. An arrow runs from where a job's curing ends to one that waits for it.
import ../planner
import ../rules/building { Bay }
import ../rules/work { Job }
import ../selection
import ./layout

pub view Links() {
  job = selection.job else return
  (awaited, waiting) = (planner.plan.awaited_by(job.id), planner.plan.waiting_for(job.id))

  <svg class="links" role="group" aria-label="Links">
    <marker
      id="arrowhead"
      viewBox="0 0 6 6"
      refX="5"
      refY="3"
      markerWidth="5"
      markerHeight="5"
      orient="auto"
    >
      <path d="M0 0L6 3L0 6z"/>
    </marker>
    for other in planner.plan.jobs {
      if awaited.has(other.id) { <Arrow earlier={other} later={job}/> }
      if waiting.has(other.id) { <Arrow earlier={job} later={other}/> }
    }
  </svg>
}

view Arrow(earlier: Job, later: Job) {
  (from, to) = (earlier.stay().to, later.start)

  <g
    class="link-arrow"
    class.broken={to < from}
    role="img"
    aria-label="{later.name} waits for {earlier.name}"
  >
    <circle cx={across(from)} cy={down(earlier)} r="3"/>
    <line x1={across(from)} y1={down(earlier)} x2={across(to)} y2={down(later)}/>
  </g>
}

fn across(week: Int) -> Text { percent(week, planner.calendar.weeks()) }

// The middle of a job's bar. This counts in half rows, since each lane has one to spare.
fn down(job: Job) -> Text {
  heights = Bay.all.map(bay => 2 * layout.all_rows(bay) + 1)
  row = job.level + layout.rows_of(job.bay).extra_under(job)
  percent(heights[..Int(job.bay) + 1].sum() - 2 * row + 1, heights.sum())
}

fn percent(part: Int, whole: Int) -> Text { "{(100.0 * F64(part) / F64(whole)).to_fixed(3)}%" }
