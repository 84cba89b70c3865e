// Helpers that the page tests share.
import json
import test_tabs { BrowserTab, becomes_true, css, open_blank_tab, role }
import ./example
import ./rules/building { Bay }
import ./rules/plan { Plan }
import ./rules/samples

// Opening a plan

pub fn open_with(plan: Plan) -> BrowserTab {
  tab = open_blank_tab()
  tab.resize(1440, 1000)
  tab.visit("/")
  tab.store(:unsent, "plan", json.encode(plan))
  tab
}

pub fn open_example() -> BrowserTab { open_with(example.plan()) }

pub fn open_example_by_touch(width: Int, height: Int) -> BrowserTab {
  tab = open_blank_tab()
  tab.add_touch_screen()
  tab.resize(width, height)
  tab.visit("/")
  tab
}

pub fn open_small_plan() -> BrowserTab { open_with(samples.small_plan()) }

// Generated plans of two and of six years. Each has every kind of gap, and a job at both ends.
pub fn busy_plans() -> List<Plan> {
  [229, 304].map(number => samples.fixed_sketch(number).plan())
}

// Steps

pub fn choose(tab: BrowserTab, command: Str) {
  tab.click("More")
  tab.click(command)
}

pub fn choose_file(tab: BrowserTab, contents: [u8]) {
  tab.add_file("plan.json", "application/json", contents)
  tab.type(css("input[type=file]"), "plan.json")
}

pub fn enter(tab: BrowserTab, field: Str, text: Str) {
  tab.type(field, text)
  tab.press("enter")
}

// This leaves the job's card open.
pub fn start_on(tab: BrowserTab, name: Str, monday: Str) {
  tab.click(job(name))
  tab.type("Starts", monday)
}

pub fn wait_for(tab: BrowserTab, name: Str, other: Str) {
  tab.click(job(name))
  tab.type(css("#waits-for"), other)
  tab.click(css("[role=option]"))
}

pub fn save_settings(tab: BrowserTab, entries: [(Str, Str)]) {
  tab.click("Prices and seasons")
  for (field, text) in entries { tab.type(role(:field, field), text) }
  tab.click("Save")
}

// Opens the dialog, and waits for its answer.
pub fn propose_plan(tab: BrowserTab, from: Str? = none) {
  tab.click("Propose a plan")
  if from is some(monday) { tab.type(css("dialog select"), monday) }
  expect becomes_true(10s, () => tab.count(css(".searching")) == 0)
}

// Reading the page back

pub fn stored(tab: BrowserTab) -> Plan { json.decode<Plan>(tab.stored(:unsent, "plan") else "") }

pub fn total(tab: BrowserTab) -> Text { tab.texts(css(".total")).join(", ") }

pub fn job(name: Str) -> Text { css("[data-job='{name}']") }

// A target for each child of one kind, in the page's order.
pub fn children(tab: BrowserTab, parent: Str, kind: Str) -> List<Text> {
  List.filled_by(tab.count(css("{parent} {kind}")), i => {
    css("{parent} > :nth-child({i + 1} of {kind})")
  })
}

pub fn in_lane(tab: BrowserTab, bay: Str, kind: Str) -> List<Text> {
  children(tab, "[data-bay={bay}] .track", kind)
}

pub fn in_all_lanes(tab: BrowserTab, kind: Str) -> List<Text> {
  Bay.all.flat_map(bay => in_lane(tab, bay.name, kind))
}

// Where something is drawn on the timeline, as in "weeks 20..30, levels 1-2".
pub fn place(tab: BrowserTab, target: Str) -> Text {
  var values = Map<Text, Text>()
  for declaration in (tab.attribute(target, "style") else "").split(';') {
    (name, value) = declaration.cut(':')
    values[name.trim()] = (value else "").trim()
  }

  [from, to, lowest, highest] = ["--from", "--to", "--lowest", "--highest"].map(name => {
    values.get(name) else "all"
  }) else panic("four names have four values")

  "weeks {from}..{to}, levels {lowest}-{highest}"
}

pub fn places(tab: BrowserTab, bay: Str, kind: Str) -> List<Text> {
  in_lane(tab, bay, kind).map(target => place(tab, target))
}

// The pointer on the timeline

// How many pixels wide a week is, in a plan of any length.
pub fn week_width(tab: BrowserTab) -> F64 {
  tab.bounding_box(css("#ruler")).width / F64(52 * tab.count(css(".year")))
}

// Moves the pointer to the middle of a week, at the height of the ruler.
pub fn point_at_week(tab: BrowserTab, week: F64) {
  tab.point_at(css("#ruler"), (week + 0.5) * week_width(tab), 10.0)
}

// Presses a bar in its first week.
pub fn grab(tab: BrowserTab, bar: Str) {
  tab.point_at(bar, week_width(tab) / 2.0, 8.0)
  tab.pointer_down()
}

pub fn drag_to_week(tab: BrowserTab, bar: Str, week: F64) {
  grab(tab, bar)
  point_at_week(tab, week)
  tab.pointer_up()
}
