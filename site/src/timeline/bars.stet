// The bars for jobs and closures.
import icons { Icon }
import ../planner
import ../rules/work { Closure, Job }
import ../words

pub view JobBar(job: Job) {
  live problems = planner.problems.get(job.id) else []

  <button
    class="plain bar job timed leveled"
    class.mortar={job.trade.uses_mortar}
    class.flagged={not @problems.is_empty()}
    aria-label="{job.name}, {words.dates(planner.calendar, job.work())}"
    data-job={job.name}
    style.--from={job.start}
    style.--to={job.stay().to}
    style.--lowest={job.level}
    style.--highest={job.level}
    style.--work={job.weeks}
  >
    <span class="work"></span>
    if job.trade.uses_mortar { <FrostBite job={job}/> }
    <span class="name">
      if @problems.has(:frost) {
        <Icon name={icons.snowflake}/>
      } else if not @problems.is_empty() {
        <Icon name={icons.triangle_alert}/>
      }
      {job.name}
    </span>
  </button>
}

// Marks the weeks in which a job's mortar would meet frost.
view FrostBite(job: Job) {
  for winter in planner.calendar.winters() key winter.from {
    bitten = winter.within(job.stay()) else continue
    <span
      class="bite"
      style.--skip={bitten.from - job.start}
      style.--bitten={bitten.weeks()}
    ></span>
  }
}

pub view ClosureBar(closure: Closure) {
  <button
    class="plain bar closure timed"
    aria-label="{closure.name}, {words.dates(planner.calendar, closure.span())}"
    style.--from={closure.start}
    style.--to={closure.span().to}
  >
    <span class="name">{closure.name}</span>
  </button>
}
