// What to order from the scaffolder.
import browser
import csv
import fields
import icons { Icon }
import locale
import time { Date }
import extra/data_table { column }
import ../planner
import ../rules/schedule { Rental }
import ../words

// The dates are the Mondays of the weeks in which the scaffolders come.
data RentalRow { place: Text, erection: Date, removal: Date, weeks: Int, cost: Int }
RentalRow is fields.Fields

fn row_of(rental: Rental) -> RentalRow {
  span = rental.block.span
  RentalRow {
    place: words.place(rental.block),
    erection: planner.calendar.date(span.from - 1),
    removal: planner.calendar.date(span.to),
    weeks: span.weeks(),
    cost: rental.cost,
  }
}

fn download(rows: [RentalRow]) {
  var sheet = csv.Writer.for_people(',')
  sheet.write_row([
    "Scaffold", "Erect in week of", "Remove in week of", "Weeks on hire", "Cost in euros",
  ])
  for row in rows {
    sheet.write_row([row.place, "{row.erection}", "{row.removal}", "{row.weeks}", "{row.cost}"])
  }

  Files.download(File([sheet.take_text()], "scaffold-rentals.csv"))
}

pub view RentalTable() {
  live columns = [
    column("place", "Scaffold"),
    column("erection", "Erect in week of"),
    column("removal", "Remove in week of"),
    column("weeks", "Weeks on hire"),
    column("cost", "Cost in all"),
  ]
  live rows = planner.schedule.rentals.map(row_of)
  live table = data_table.table(
    @rows,
    row => "{row.place} {row.erection}",
    @columns,
    default_sort: "erection",
    is_paged: false,
  )

  <data_table.Table
    table={@table}
    label="Rentals"
    empty="There's nothing to rent until there's a job."
  >
    view cell(row, field) {
      match field {
        "erection" => "{locale.date(row.erection)}"
        "removal" => "{locale.date(row.removal)}"
        "cost" => "{words.euros(row.cost)}"
        else => "{@table.cell_text(row, field)}"
      }
    }
  </data_table.Table>
  if not @rows.is_empty() {
    <button class="small" on.click={download(@table.matching_rows())}>
      <Icon name={icons.download}/>
      "Download for the scaffolder"
    </button>
  }
}
