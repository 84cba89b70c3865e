// A job's card. Each field is saved as soon as it's changed.
import ../editing
import ../planner
import ../rules/building { Bay, Level }
import ../rules/moves { Item }
import ../rules/work { Job, Trade }
import ../words
import ./card { Card }
import ./findings { Problems }
import ./item_fields { NameField, StartField, WeeksField }
import ./suggestions { Suggestions }
import ./waits { WaitsField }

pub view JobCard(job: Job) {
  // The job as its last change of bay left it, and the height that it had been given.
  var last_move: (Job, Level)? = none

  fn save(changed: Job) {
    @last_move = none
    editing.save(:job(changed))
  }

  // The arrow keys stop at every bay on the way, and a low one mustn't bring the job down for good.
  fn move_to(bay: Bay) {
    height = if @last_move is some((left, given)) and left == job { given } else { job.level }
    moved = Job { ..job, bay, level: min(height, bay.levels) }
    save(moved)
    @last_move = (moved, height)
  }

  <Card title="Job" item={Item.job(job)}>
    <div class="fields">
      <NameField name={job.name} on.rename={save(Job { ..job, name: value })}/>
      <label>
        "Trade"
        <select value={job.trade} on.change={save(Job { ..job, trade: value })}>
          for trade in Trade.all { <option value={trade.name}>{trade.label}</option> }
        </select>
      </label>
      <StartField item={:job(job)} on.pick={save(Job { ..job, start: value })}/>
      <label>
        "Bay"
        <select value={job.bay} on.change={move_to(value)}>
          for bay in Bay.all { <option value={bay.name}>{bay.label}</option> }
        </select>
      </label>
      <label>
        "Height"
        <select value={job.level} on.change={save(Job { ..job, level: value })}>
          for level in 1..=job.bay.levels {
            <option value="{level}">"{level * building.meters_a_level} m, level {level}"</option>
          }
        </select>
      </label>
      <WeeksField
        label="Weeks of work"
        weeks={job.weeks}
        on.enter={save(Job { ..job, weeks: value })}
      />
      if job.trade.uses_mortar {
        <WeeksField
          label="Weeks to cure"
          weeks={job.cure_weeks}
          on.enter={save(Job { ..job, cure_weeks: value })}
        />
      }
      <label class="whole-row">
        <input
          type="checkbox"
          checked={job.is_pinned}
          on.change={save(Job { ..job, is_pinned: checked })}
        />
        "Pin its start"
      </label>
      <WaitsField job={job}/>
    </div>
    <p class="remark ending">
      "Work ends on {words.sunday(planner.calendar, job.work().to - 1)}"
      if job.trade.uses_mortar {
        ", and curing on {words.sunday(planner.calendar, job.stay().to - 1)}"
      }
      "."
    </p>
    <Problems job={job}/>
    <Suggestions/>
  </Card>
}
