// The selected job's links. An arrow runs from where a job's curing ends to one that waits for it.
import ../planner
import ../rules/work { Job }
import ../selection
import ./layout { across, down }

pub view Links() {
  job = selection.job else return
  (awaited, waiting) = (planner.plan.awaited_by(job.id), planner.plan.waiting_for(job.id))

  <svg class="links" role="group" aria-label="Links">
    <marker
      id="arrowhead"
      viewBox="0 0 6 6"
      refX="5"
      refY="3"
      markerWidth="5"
      markerHeight="5"
      orient="auto"
    >
      <path d="M0 0L6 3L0 6z"/>
    </marker>
    for other in planner.plan.jobs {
      if awaited.has(other.id) { <Arrow earlier={other} later={job}/> }
      if waiting.has(other.id) { <Arrow earlier={job} later={other}/> }
    }
  </svg>
}

view Arrow(earlier: Job, later: Job) {
  (from, to) = (earlier.stay().to, later.start)

  <g
    class="link-arrow"
    class.broken={to < from}
    role="img"
    aria-label="{later.name} waits for {earlier.name}"
  >
    <circle cx={across(from)} cy={down(earlier)} r="3"/>
    <line x1={across(from)} y1={down(earlier)} x2={across(to)} y2={down(later)}/>
  </g>
}
