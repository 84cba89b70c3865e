import test_tabs { css, role }
import ../pages { busy_plans, job, open_example, open_small_plan, open_with, start_on }
import ../rules/model { Model }
import ../rules/plan { Plan }
import ../rules/schedule

with test_tabs

const rows = ".ledger tbody tr[aria-rowindex]"

test "the gaps are listed with both prices" {
  tab = open_small_plan()
  expect tab.texts(css(rows)) == [
    "Apse, level 1 Apr 26, 2027 6 0 €600 €4,000 Must be clear",
    "West tower, levels 1–2 Aug 2, 2027 8 0 €1,600 €8,000 Stays up",
    "West tower, level 3 Aug 2, 2027 40 22 €5,100 €4,000 Comes down",
    "West tower, levels 1–2 Oct 25, 2027 28 22 €7,800 €8,000 Stays up",
  ]
}

test "the rentals are listed with their erection and removal, and can be downloaded" {
  tab = open_small_plan()
  tab.click(role(:tab, "Rentals"))
  expect tab.texts(css(rows)) == [
    "Apse, level 1 Apr 5, 2027 Apr 26, 2027 2 €4,200",
    "West tower, levels 1–2 May 17, 2027 Jun 5, 2028 54 €21,000",
    "West tower, level 3 May 17, 2027 Aug 2, 2027 10 €5,000",
    "Apse, level 1 May 31, 2027 Jun 21, 2027 2 €4,200",
    "West tower, level 3 May 1, 2028 Jun 5, 2028 4 €4,400",
  ]

  tab.click("Download for the scaffolder")
  lines = tab.downloads()[0].text().lines()
  expect lines.size == 6
  expect lines[2] == `"West tower, levels 1–2",2027-05-17,2028-06-05,54,21000`
}

test "the scaffolder's file is in the table's order" {
  tab = open_example()
  tab.click(role(:tab, "Rentals"))
  tab.click(role(:button, "Cost in all"))
  tab.click("Download for the scaffolder")
  file = tab.downloads()[0].text()
  lines = file.lines()[1..]
  expect lines.size == 13
  expect lines[0] == `"West tower, level 6",2027-04-05,2027-05-10,4,7040`
  expect lines[12] == `"Choir, levels 1–4",2028-11-27,2029-08-20,37,54040`
  costs = tab.texts(css(rows)).map(row => Text(row.cut_text("€").1 else "").replace(",", ""))
  expect lines.map(line => Text(line.cut_last(',').1 else "")) == costs
}

test "the jobs are listed with their flags, and a name opens its job" {
  tab = open_small_plan()
  start_on(tab, "Belfry", "Sep 6, 2027")
  tab.click(role(:tab, "Jobs"))
  expect tab.texts(css(rows))[2..] == [
    "Belfry West tower, level 3 Sep 6, 2027 Oct 17, 2027 Nov 14, 2027 €12,000 Out of season",
    "Portal West tower, level 2 Sep 27, 2027 Oct 24, 2027 €8,000 Clashes",
    "Louvers West tower, level 3 May 8, 2028 Jun 4, 2028 €8,000",
  ]

  tab.click(css(".ledger button", text: "Portal"))
  expect tab.value("Name") == "Portal"
}

test "each empty table says why" {
  tab = open_with(Plan())
  expect tab.is_visible("No scaffold waits between two jobs.")
  tab.click(role(:tab, "Rentals"))
  expect tab.is_visible("There's nothing to rent until there's a job.")
  tab.click(role(:tab, "Jobs"))
  expect tab.is_visible("There are no jobs yet.")
}

fn monday(dates: Model, week: Int) -> Text {
  day = dates.days[7 * week]
  "{day.year}-{day.month.zero_pad(2)}-{day.day.zero_pad(2)}"
}

test "the scaffolder's order has every rental of a busy plan, from its first week to its last" {
  set_time_limit(120s)
  plan = busy_plans()[each(0, 1)]
  (tab, dates) = (open_with(plan), model.of(plan))
  rentals = schedule.derive(plan, plan.settings.calendar()).rentals
  expect rentals.any(rental => rental.block.span.from == 1)
  expect rentals.any(rental => rental.block.span.to == dates.weeks() - 1)
  expected = rentals.map(rental => {
    (block, span) = (rental.block, rental.block.span)
    levels = if block.lowest == block.highest {
      "level {block.lowest}"
    } else {
      "levels {block.lowest}–{block.highest}"
    }

    visits = "{monday(dates, span.from - 1)},{monday(dates, span.to)}"
    "\"{block.bay.label}, {levels}\",{visits},{span.to - span.from},{rental.cost}"
  })

  tab.click(role(:tab, "Rentals"))
  tab.click("Download for the scaffolder")
  lines = tab.downloads()[0].text().lines().map(line => Text(line))
  expect lines[0].ends_with(
    "Scaffold,Erect in week of,Remove in week of,Weeks on hire,Cost in euros"
  )
  expect lines[1..].sorted() == expected.sorted()
}
