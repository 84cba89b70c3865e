// Helpers that the page tests share.
import json
import test_tabs { BrowserTab, css, open_blank_tab }
import ./example
import ./rules/plan { Plan }
import ./rules/samples

pub fn open_with(plan: Plan) -> BrowserTab {
  tab = open_blank_tab()
  tab.resize(1440, 1000)
  tab.visit("/")
  tab.store(:unsent, "plan", json.encode(plan))
  tab
}

pub fn open_example() -> BrowserTab { open_with(example.plan()) }

pub fn open_example_by_touch(width: Int, height: Int) -> BrowserTab {
  tab = open_blank_tab()
  tab.add_touch_screen()
  tab.resize(width, height)
  tab.visit("/")
  tab
}

pub fn open_small_plan() -> BrowserTab { open_with(samples.small_plan()) }

// Generated plans of two and of six years. Each has every kind of gap, and a job at both ends.
pub fn busy_plans() -> List<Plan> {
  [229, 304].map(number => samples.fixed_sketch(number).plan())
}

pub fn choose(tab: BrowserTab, command: Str) {
  tab.click("More")
  tab.click(command)
}

pub fn choose_file(tab: BrowserTab, contents: [u8]) {
  tab.add_file("plan.json", "application/json", contents)
  tab.type(css("input[type=file]"), "plan.json")
}

pub fn job(name: Str) -> Text { css("[data-job='{name}']") }

// Reads back where a piece of the timeline is drawn, as in "weeks 20..30, levels 1-2".
pub fn place(tab: BrowserTab, target: Str) -> Text {
  var values = Map<Text, Text>()
  for declaration in (tab.attribute(target, "style") else "").split(';') {
    (name, value) = declaration.cut(':')
    values[name.trim()] = (value else "").trim()
  }

  [from, to, lowest, highest] = ["--from", "--to", "--lowest", "--highest"].map(name => {
    values.get(name) else "all"
  }) else panic("four names have four values")

  "weeks {from}..{to}, levels {lowest}-{highest}"
}

// The places of all the pieces of one kind in a bay's lane.
pub fn places(tab: BrowserTab, bay: Str, kind: Str) -> List<Text> {
  lane = ".lane[data-bay={bay}]"
  List.filled_by(tab.count(css("{lane} {kind}")), i => {
    place(tab, css("{lane} .track > :nth-child({i + 1} of {kind})"))
  })
}

// Moves the pointer to the middle of a week, at the height of the ruler.
pub fn point_at_week(tab: BrowserTab, week: F64) {
  tab.point_at(css("#ruler"), tab.bounding_box(css("#ruler")).width * (week + 0.5) / 104.0, 10.0)
}

// Presses a bar of the small plan in its first week.
pub fn grab(tab: BrowserTab, bar: Str) {
  tab.point_at(bar, tab.bounding_box(css("#ruler")).width / 104.0 / 2.0, 8.0)
  tab.pointer_down()
}

pub fn drag_to_week(tab: BrowserTab, bar: Str, week: F64) {
  grab(tab, bar)
  point_at_week(tab, week)
  tab.pointer_up()
}
