// The cathedral as it would look in one week of the plan.
import icons { Icon }
import ../planner
import ../rules/building { Bay, all_levels }
import ../rules/spans { Span }
import ../rules/work { Job }
import ../words
import ./cathedral { Cathedral }
import ./playhead
import ./works { Works }

pub view Scene() {
  live monday = words.monday(planner.calendar, playhead.week)

  <section class="panel scene" aria-label="The cathedral" data-season={season()}>
    <div class="caption">
      <h2>"Week of {@monday}"</h2>
      <div class="player">
        <button
          class="icon small"
          aria-label={if playhead.is_playing { "Pause" } else { "Play" }}
          on.click={playhead.play_or_pause()}
        >
          <Icon name={if playhead.is_playing { icons.pause } else { icons.play }}/>
        </button>
        <input
          type="range"
          aria-label="Week shown"
          aria-valuetext={@monday}
          min="0"
          max={playhead.last_week}
          value={playhead.week}
          on.input={playhead.show(value)}
        />
      </div>
      <Diary week={playhead.week}/>
    </div>
    <svg
      viewBox="-10 -10 810 260"
      preserveAspectRatio="xMidYMax meet"
      role="img"
      aria-label="The cathedral's south face, with that week's scaffolding"
    >
      <Cathedral/>
      for bay in Bay.all {
        (left, right) = cathedral.wall(bay)
        <Works bay={bay} week={playhead.week}/>
        <text x={(left + right) / 2} y="245">{bay.label}</text>
      }
    </svg>
  </section>
}

// Winter follows the plan's frost months, and the other seasons only color the trees.
fn season() -> Literal {
  if playhead.is_winter { return "winter" }
  match planner.calendar.date(playhead.week).month {
    1..=5 => "spring"
    6..=8 => "summer"
    else => "autumn"
  }
}

view Diary(week: Int) {
  live jobs = planner.plan.jobs.filter(job => job.stay().has(week))
  live standing = levels_rented(span => span.has(week))
  live going_up = levels_rented(span => span.from - 1 == week)
  live coming_down = levels_rented(span => span.to == week)
  live idle = planner.schedule.decisions
    .filter(gap => gap.verdict == :leave_up and gap.block.span.has(week))
    .sum(gap => gap.block.levels())

  <ul class="diary">
    <li>
      if playhead.is_winter { "Winter. " } else { "Frost-free. " }
      if @standing == 0 {
        "No scaffold is standing"
      } else {
        "{@standing.with_noun("level", "levels")} standing"
      }
      if @idle > 0 { ", {@idle} idle" }
      "."
    </li>
    if @going_up > 0 {
      <li><b>"Scaffolders"</b>" erecting {@going_up.with_noun("level", "levels")}"</li>
    }
    if @coming_down > 0 {
      <li><b>"Scaffolders"</b>" removing {@coming_down.with_noun("level", "levels")}"</li>
    }
    for job in @jobs {
      <li class.danger={job.trade.uses_mortar and playhead.is_winter}>
        <b>{job.name}</b>" {doing(job, week)}"
      </li>
    }
    for closure in planner.plan.closures if closure.span().has(week) {
      bays = Bay.all.count(bay => closure.bays.has(bay))
      <li>
        <b>{closure.name}</b>" keeps {bays.with_noun("bay", "bays")} clear"
        if not all_levels.all(level => closure.levels.has(level)) {
          " at {words.levels(closure.levels)}"
        }
      </li>
    }
  </ul>
}

fn levels_rented(matches: fn(Span) -> Bool) -> Int {
  planner.schedule.rentals.sum(rental => if matches(rental.block.span) {
    rental.block.levels()
  } else {
    0
  })
}

fn doing(job: Job, week: Int) -> Text {
  activity = if job.work().has(week) { "under way" } else { "curing" }
  if job.trade.uses_mortar and playhead.is_winter { "{activity} in frost" } else { activity }
}
