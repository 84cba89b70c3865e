// Every idle gap, with both of its prices and what was decided.
import fields
import locale
import time { Date }
import extra/data_table { column }
import ../planner
import ../rules/scaffold { Verdict }
import ../rules/schedule { Decision }
import ../words

data GapRow {
  place: Text,
  from: Date,
  weeks: Int,
  winter_weeks: Int,
  leaving: Int,
  rebuilding: Int,
  verdict: Verdict,
}

GapRow is fields.Fields

fn row_of(gap: Decision) -> GapRow {
  GapRow {
    place: words.place(gap.block),
    from: planner.calendar.date(gap.block.span.from),
    weeks: gap.block.span.weeks(),
    winter_weeks: gap.winter_weeks,
    leaving: gap.leaving,
    rebuilding: gap.rebuilding,
    verdict: gap.verdict,
  }
}

pub view GapTable() {
  live columns = [
    column("place", "Scaffold"),
    column("from", "Idle from"),
    column("weeks", "Weeks"),
    column("winter_weeks", "In winter"),
    column("leaving", "Leave it up"),
    column("rebuilding", "Rebuild it"),
    column("verdict", "Decision"),
  ]
  live rows = planner.schedule.decisions.map(row_of)
  live table = data_table.table(
    @rows,
    row => "{row.place} {row.from}",
    @columns,
    default_sort: "from",
    is_paged: false,
  )

  <data_table.Table table={@table} label="Idle gaps" empty="No scaffold waits between two jobs.">
    view cell(row, field) {
      match field {
        "from" => "{locale.date(row.from)}"
        "leaving" => "{words.euros(row.leaving)}"
        "rebuilding" => "{words.euros(row.rebuilding)}"
        "verdict" => <span class="badge" data-decision={row.verdict.name}>
          {words.verdict(row.verdict)}
        </span>
        else => "{@table.cell_text(row, field)}"
      }
    }
  </data_table.Table>
}
