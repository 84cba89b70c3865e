// Every job, including any that's too short to read on the timeline.
import fields
import locale
import time { Date }
import extra/data_table { column }
import ../planner
import ../rules/work { Job }
import ../selection
import ../words

data JobRow {
  id: Int,
  name: Text,
  place: Text,
  start: Date,
  end: Date,
  cured: Date?,
  cost: Int,
  status: Text,
}

JobRow is fields.Fields

fn row_of(job: Job) -> JobRow {
  calendar = planner.calendar
  JobRow {
    id: job.id,
    name: job.name,
    place: "{job.bay.label}, level {job.level}",
    start: calendar.date(job.start),
    end: calendar.date(job.work().to - 1, day: 6),
    cured: if job.trade.uses_mortar { calendar.date(job.stay().to - 1, day: 6) } else { none },
    cost: job.weeks * planner.settings.rates.team_week,
    status: match planner.problems_of(job).first() {
      none => ""
      some(:frost) => "Out of season"
      some(:too_soon_after(_, _) | :too_late_for(_, _)) => "Out of order"
      some(_) => "Clashes"
    },
  }
}

pub view JobTable() {
  live columns = [
    column("name", "Job", cell_class: "wrap"),
    column("place", "Place"),
    column("start", "Starts"),
    column("end", "Work ends"),
    column("cured", "Cured by"),
    column("cost", "Stonework"),
    column("status", "Flag"),
  ]
  live rows = planner.plan.jobs.map(row_of)
  live table =
    data_table.table(@rows, row => "{row.id}", @columns, default_sort: "start", is_paged: false)

  <data_table.Table table={@table} label="Jobs" empty="There are no jobs yet.">
    view cell(row, field) {
      match field {
        "name" => <button class="link" on.click={selection.choose(:job(row.id))}>{row.name}</button>
        "start" => "{locale.date(row.start)}"
        "end" => "{locale.date(row.end)}"
        "cured" => if row.cured is some(day) { "{locale.date(day)}" }
        "cost" => "{words.euros(row.cost)}"
        "status" => if not row.status.is_empty() { <span class="badge danger">{row.status}</span> }
        else => "{@table.cell_text(row, field)}"
      }
    }
  </data_table.Table>
}
