// What's on a bay's wall in one week: its scaffold, its masons, and the bunting of a closure.
import ../planner
import ../rules/building { Bay }
import ../rules/stages { stage_of }
import ../rules/work { Job }
import ./cathedral { ground, level_height, wall }

pub view Works(bay: Bay, week: Int) {
  <g data-wall={bay.name}>
    for level in 1..=bay.levels {
      stage = stage_of(planner.schedule, bay, level, week)
      if stage != :absent {
        <Lift bay={bay} level={level} data-stage={stage.name}/>
      }
    }
    for job in planner.plan.jobs if job.bay == bay and job.stay().has(week) {
      if job.work().has(week) { <Masons job={job}/> } else { <Hessian job={job}/> }
    }
    if planner.plan.closures.any(closure => closure.bays.has(bay) and closure.span().has(week)) {
      <Bunting bay={bay}/>
    }
  </g>
}

fn floor_of(level: Int) -> Int { ground - (level - 1) * level_height }

// One level of scaffolding, whose braces zigzag from one level to the next.
view Lift(bay: Bay, level: Int, ...g) {
  (left, right) = wall(bay)
  (width, floor) = (right - left - 4, floor_of(level))
  panels = width / 21

  <g class="lift" transform="translate({left + 2} {floor - level_height})" ...>
    <rect class="netting" width={width} height={level_height}/>
    for panel in 0..panels {
      (near, far) = (width * panel / panels, width * (panel + 1) / panels)
      (foot, head) = if (panel + level) % 2 == 0 { (near, far) } else { (far, near) }
      <path class="brace" d="M{foot} {level_height}L{head} 0"/>
      <path class="pole" d="M{near} -3V{level_height}M{far} -3V{level_height}"/>
    }
    <path class="brace" d="M0 15H{width}"/>
    <path class="plank" d="M-2 0H{width + 2}"/>
  </g>
}

view Masons(job: Job) {
  (left, right) = wall(job.bay)

  <g class="masons" class.mortar={job.trade.uses_mortar}>
    for third in [1, 2] {
      <g transform="translate({left + (right - left) * third / 3} {floor_of(job.level) - 1})">
        <path class="legs" d="M-2 0v-8M2 0v-8"/>
        <rect class="vest" x="-4" y="-16" width="8" height="9" rx="2"/>
        <path class="arm" d="M3 -14l6 -4"/>
        <circle class="face" cy="-19" r="3"/>
        <path class="helmet" d="M-4 -20a4 4 0 0 1 8 0z"/>
      </g>
    }
  </g>
}

// Fresh mortar is hung with damp sacking until it has cured.
view Hessian(job: Job) {
  (left, right) = wall(job.bay)

  <g class="hessian">
    for x in left + 8..right - 24 by 28 {
      <path d="M{x} {floor_of(job.level) - level_height + 2}h25v18q-6 4 -12 1t-13 1z"/>
    }
  </g>
}

view Bunting(bay: Bay) {
  (left, right) = wall(bay)

  <g class="bunting">
    <path d="M{left + 4} 188H{right - 4}"/>
    for x in left + 6..right - 12 by 11 { <path d="M{x} 188h9l-4.5 12z"/> }
  </g>
}
