import json
import test_tabs { css }
import ../pages {
  children, drag_to_week, grab, job, open_small_plan, open_with, point_at_week, total,
}
import ../rules/plan { Plan, Settings }
import ../rules/samples
import ../rules/work { Rates }

with test_tabs

test "the bill adds up the small plan" {
  tab = open_small_plan()
  expect total(tab) == "€74,800"
  expect tab.texts(css(".parts div"))
    == ["Stonework €36,000", "Erection €18,000", "Rent €14,800", "Removal €6,000"]
  expect tab.is_visible("Scaffolding costs €2,800 more than stonework.")
  expect tab.texts(css(".bill .choices div"))
    == ["Decided gap by gap €38,800", "Always rebuilt €45,400", "Left up wherever allowed €39,900"]
}

test "the bill also says when scaffolding costs less than stonework, or the same" {
  // The small plan has 18 weeks of work. With no rent, it erects 3 levels on the tower and 2 on the
  // apse.
  (team_week, erection, remark) = each(
    (3000, 3000, "Scaffolding costs €39,000 less than stonework."),
    (0, 0, "Scaffolding costs the same as stonework."),
  )
  var plan = samples.small_plan()
  rates = Rates { weekly_rent: 0, winter_surcharge: 0, erection, removal: 0, team_week }
  plan.set_settings(Settings { ..plan.settings, rates })
  expect open_with(plan).texts(css(".bill .remark")) == [remark]
}

test "while a job is dragged, the bill says what the move would change" {
  tab = open_small_plan()
  grab(tab, job("Louvers"))

  // The tower's three levels would stand for weeks 20 to 33, and two of them until week 41.
  point_at_week(tab, 30.0)
  expect tab.texts(css(".total > *")) == ["€62,200", "€12,600 less"]
  tab.pointer_up()
  expect tab.texts(css(".total > *")) == ["€62,200"]
}

test "each problem is explained" {
  tab = open_small_plan()
  expect tab.is_visible("Nothing is flagged")
  drag_to_week(tab, job("Belfry"), 35.0)
  expect tab.texts(css(".problem"))
    == ["Its curing runs 2 weeks into winter.", "It's at work above “Portal”."]
  drag_to_week(tab, job("Belfry"), 12.0)
  expect tab.texts(css(".problem")) == ["Its mortar would be laid in winter for 1 week."]
  drag_to_week(tab, job("Plinth"), 19.0)
  tab.click("Close")
  expect tab.texts(css(".problem"))
    == ["Its mortar would be laid in winter for 1 week.", "Its scaffold is in the way of “Feast”."]
  drag_to_week(tab, job("Louvers"), 19.0)
  expect tab.texts(css(".problem")) == ["It shares its level with “Belfry”."]
  drag_to_week(tab, job("Portal"), 21.0)
  drag_to_week(tab, job("Lancets"), 22.0)
  expect tab.texts(css(".problem")) == ["No team is free for all of it. You have 2."]
}

test "an empty plan costs nothing, and says how to begin" {
  tab = open_with(Plan())
  expect total(tab) == "€0"
  expect tab.is_visible("No jobs yet")
}

test "the bill's bars are in proportion to its figures" {
  tab = open_small_plan()
  expect children(tab, ".choices", "div").map(bar => tab.attribute(bar, "style") else "")
    == ["--share: 85%;", "--share: 100%;", "--share: 87%;"]
  widths = tab.bounding_boxes(css(".shares i")).map(box => box.width)
  expect widths.map(width => (width / widths[0] * 36.0).round()) == [36.0, 18.0, 15.0, 6.0]
}

// An edit is saved at the press of a button beneath the bill, which mustn't move before the
// release.
test "the bill is the same height for any jobs and prices" {
  set_time_limit(120s)
  tab = open_small_plan()
  height = tab.bounding_box(css(".bill")).height
  for number in 0..40 {
    plan = samples.fixed_sketch(number).plan()
    if plan.jobs.is_empty() { continue }
    tab.store(:unsent, "plan", json.encode(plan))
    expect tab.bounding_box(css(".bill")).height == height
  }
}
