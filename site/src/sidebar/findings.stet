// The jobs that have problems, and what's wrong with each.
import icons { Icon }
import ../planner
import ../rules/problems { Problem }
import ../rules/work { Job }
import ../selection
import ../words

pub view Findings() {
  live flagged = problems.flagged_jobs(planner.plan, planner.calendar)

  <section class="panel findings" aria-label="Problems">
    if planner.plan.jobs.is_empty() {
      <h2>"No jobs yet"</h2>
      <p class="remark">"Add a job, and its scaffold will appear beneath it."</p>
    } else if @flagged.is_empty() {
      <h2 class="success"><Icon name={icons.circle_check}/>"Nothing is flagged"</h2>
      <p class="remark">"All the mortar cures before the frost, and no job is in anyone's way."</p>
    } else {
      <h2>"{@flagged.size.with_noun("job needs", "jobs need")} attention"</h2>
      for job in @flagged {
        <button class="plain finding" on.click={selection.choose(:job(job.id))}>
          <b>{job.name}</b>
          <Problems job={job}/>
        </button>
      }
    }
  </section>
}

pub view Problems(job: Job) {
  for i, problem in planner.problems_of(job) key i {
    <span class="problem">
      <Icon name={if problem == :frost { icons.snowflake } else { icons.triangle_alert }}/>
      {explain(problem, job)}
    </span>
  }
}

fn explain(problem: Problem, job: Job) -> Text {
  match problem {
    :frost => explain_frost(job)
    :closed(closure) => "Its scaffold is in the way of “{closure}”."
    :shared_level(other) => "It shares its level with “{other}”."
    :no_team => "No team is free for all of it. You have {planner.settings.teams}."
    :overhead(other, true) => "“{other}” is at work overhead."
    :overhead(other, false) => "It's at work above “{other}”."
    :too_soon_after(other, weeks) =>
      "It waits for “{other}”, but starts {words.weeks(weeks)} too soon."
    :too_late_for(other, weeks) =>
      "“{other}” waits for it, but starts {words.weeks(weeks)} too soon."
  }
}

fn explain_frost(job: Job) -> Text {
  laying = planner.calendar.frost_weeks(job.work())
  curing = planner.calendar.frost_weeks(job.stay()) - laying
  if laying > 0 {
    return "Its mortar would be laid in winter for {words.weeks(laying)}."
  }

  "Its curing runs {words.weeks(curing)} into winter."
}
