// The field for the jobs that a job waits for.
import page { Window }
import unicode
import widgets/combobox { Option }
import widgets/toasts
import ../planner
import ../rules/work { Job }
import ../words

pub view WaitsField(job: Job) {
  var search = ""

  // The field tells a screen reader of each choice, even one that's refused, so then it starts
  // over.
  var refusals = 0

  live others = planner.saved_plan.jobs.filter(other => other.id != job.id)
  live awaited = planner.saved_plan.awaited_by(job.id)
  live matches = @others.filter(other => unicode.lower(other.name).contains(unicode.lower(@search)))

  fn save(chosen: [Option]) {
    ids = chosen.map(option => option.value.to_int() else panic("an option's value is an id"))
    is_saved = planner.set_awaited(job.id, ids) catch bad {
      fault = words.bad_link(bad, planner.saved_plan.jobs)
      toasts.show("That link wasn't made, since the plan would have {fault}.", kind: :error)
      false
    }

    if is_saved { return }
    @refusals += 1
    @search = ""
    Window.focus("waits-for")
  }

  <div class="waits whole-row">
    <label for="waits-for">"Waits for"</label>
    <combobox.MultiSelect
      key={@refusals}
      id="waits-for"
      placeholder="Choose a job"
      data-saved=""
      chosen={@others.filter(other => @awaited.has(other.id)).map(option_of)}
      options={@matches.map(option_of)}
      on.search={@search = value}
      on.change={save(value)}
    >
      // Two jobs can have the same name.
      view row(option) {
        other = @others.first_where(it => option_of(it) == option) else return
        <span>"{other.name} "</span>
        <small class="muted">
          "{other.bay.label}, {words.monday(planner.calendar, other.start)}"
        </small>
      }
    </combobox.MultiSelect>
  </div>
}

fn option_of(job: Job) -> Option { Option { value: "{job.id}", label: job.name } }
