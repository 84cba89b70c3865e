// The bars for jobs and closures.
import icons { Icon }
import ../planner
import ../rules/building { Bay }
import ../rules/moves { Item }
import ../rules/tags
import ../rules/work { Closure, Job }
import ../selection
import ../words
import ./gestures
import ./layout

view Bar(id: HtmlName, item: Item, children: view(), ...button) {
  <button
    id={id}
    class="plain bar timed"
    data-tip={item.name()}
    class.held={planner.draft == item}
    class.selected={selection.choice == selection.choice_of(item)}
    style.--from={item.span().from}
    style.--work={item.span().weeks()}
    // Enter and Space give a click with no press.
    on.click={selection.choose(selection.choice_of(item))}
    // The lane would add a job.
    on.dblclick={event.stop_propagation()}
    on.pointerdown={gestures.press(item, id, event)}
    on.pointermove={gestures.follow(item, event)}
    on.pointerup={gestures.release(event)}
    on.pointercancel={gestures.cancel()}
    on.touchend={gestures.prevent_click(event)}
    on.keydown={gestures.press_key(item, id, event)}
    ...
  >
    children()
    <span class="handle"></span>
  </button>
}

pub view JobBar(job: Job) {
  live problems = planner.problems_of(job)
  band = layout.band_of_job(job)
  flag = if @problems.is_empty() { "" } else { ", needs attention" }
  pin = if job.is_pinned { ", pinned" } else { "" }

  <Bar
    id="job-{job.id}"
    item={:job(job)}
    class="job leveled"
    class.mortar={job.trade.uses_mortar}
    class.pinned={job.is_pinned}
    class.flagged={not @problems.is_empty()}
    aria-label="{job.name}, {words.dates(planner.calendar, job.work())}{pin}{flag}"
    data-job={job.name}
    style.--to={job.stay().to}
    style.--lowest={band.lowest}
    style.--highest={band.highest}
    style.--raised={band.raised}
    style.--taller={band.taller}
  >
    <span class="work"></span>
    if job.trade.uses_mortar { <FrostBite job={job}/> }
    <span class="name">
      if @problems.has(:frost) {
        <Icon name={icons.snowflake}/>
      } else if not @problems.is_empty() {
        <Icon name={icons.triangle_alert}/>
      }
      {job.name}
    </span>
    if job.is_pinned { <span class="pin"><Icon name={icons.pin}/></span> }
  </Bar>
}

// Marks the weeks in which a job's mortar would meet frost.
view FrostBite(job: Job) {
  for winter in planner.calendar.winters() key winter.from {
    bitten = winter.within(job.stay()) else continue
    <span
      class="bite"
      style.--skip={bitten.from - job.start}
      style.--bitten={bitten.weeks()}
    ></span>
  }
}

// The bar is as tall as its lane, so it can be held even in a bay that has none of its levels. Its
// shades lie over the rest of every closure, so each needs a handle of its own.
pub view ClosureBar(closure: Closure, bay: Bay) {
  <Bar
    id="closure-{closure.id}-{bay.name}"
    item={:closure(closure)}
    class="closure"
    aria-label="{closure.name}, {words.dates(planner.calendar, closure.span())}"
    style.--to={closure.span().to}
  >
    for level in 1..=bay.levels if closure.levels.has(level) {
      band = layout.band_of_level(bay, level)
      <i
        class="shade leveled"
        style.--lowest={band.lowest}
        style.--highest={band.highest}
        style.--raised={band.raised}
        style.--taller={band.taller}
      >
        <span class="handle"></span>
      </i>
    }
    <ClosureName closure={closure} bay={bay}/>
  </Bar>
}

// The name is one element with a tag or without, since a finger's touchend is lost if what it
// landed on has gone.
view ClosureName(closure: Closure, bay: Bay) {
  tag = layout.tag_of(closure.id, bay)

  // In the middle of a drag, closures can meet that have no tags yet.
  if tag is none and tags.meets_another(closure, bay, planner.plan.closures) { return }

  <span
    class="name"
    class.tag={tag is not none}
    class.upright={tag is none}
    class.reaches-back={tags.reaches_back(closure, planner.calendar.weeks())}
    style.--tag-row={tag?.row}
    style.--tag-weeks={tag?.room.weeks()}
  >
    {closure.name}
  </span>
}
