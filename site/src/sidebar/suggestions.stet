// Offers to move the selected job to a better week.
import ../planner
import ../rules/advice { Opening }
import ../rules/work { Job }
import ../selection
import ../words

pub view Suggestions() {
  job = selection.saved_job else return

  if job.is_pinned {
    <p class="remark advice">"It's pinned, so no start is suggested. Unpin it to move it."</p>
  } else if advice.cheapest(selection.openings, job.start) is some(cheapest)
      and advice.nearest(selection.openings, job.start) is some(nearest) {
    <Moves job={job} cheapest={cheapest} nearest={nearest}/>
  } else {
    <p class="remark advice">
      "No start is free of problems. Shorten the job, split it in two, or move another."
    </p>
  }
}

view Moves(job: Job, cheapest: Opening, nearest: Opening) {
  <div class="suggestions">
    if nearest.start != job.start and nearest != cheapest {
      <Suggestion label="Nearest safe start" job={job} opening={nearest}/>
    }
    if cheapest.start == job.start {
      <p class="remark advice">"No other safe start is cheaper."</p>
    } else {
      <Suggestion label="Cheapest safe start" job={job} opening={cheapest}/>
    }
    <p class="remark">
      "The green strip in its lane marks each safe start. The stronger the green, the cheaper."
    </p>
  </div>
}

view Suggestion(label: Str, job: Job, opening: Opening) {
  <button class="suggestion" on.click={planner.place(:job(Job { ..job, start: opening.start }))}>
    <span><small>{label}</small>" {words.monday(planner.calendar, opening.start)}"</span>
    <b class.success={opening.extra_cost < 0}>{words.change(opening.extra_cost)}</b>
  </button>
}
