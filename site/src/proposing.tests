import json
import messages
import test_tabs { BrowserTab, css, open_tab, wait }
import ./example
import ./pages { job, open_example, open_with, propose_plan, stored, total, wait_for }
import ./rules/building { Bay }
import ./rules/model
import ./rules/plan { Plan }
import ./rules/samples

with test_tabs, Intl = messages.English {}

const moves = css("dialog tbody tr[aria-rowindex]")

test "the example's proposal changes nothing until it's accepted, and is one step of Undo" {
  set_time_limit(120s)
  tab = open_example()
  propose_plan(tab)
  expect tab.texts(css(".totals dd")) == ["€746,530", "€669,840", "€76,690 less"]
  expect tab.texts(css(".outcome")) == ["No job stays flagged."]
  listed = tab.texts(moves)
  tab.click("Cancel")
  propose_plan(tab)
  tab.press("escape")
  expect tab.count(css("dialog")) == 0 and stored(tab) == example.plan() and tab.is_disabled("Undo")

  propose_plan(tab)
  expect tab.texts(moves) == listed
  tab.click("Accept")
  expect total(tab) == "€669,840" and tab.count(css(".flagged")) == 0
  var made = List<Text>()
  for i, now in stored(tab).jobs {
    was = example.plan().jobs[i]
    expect now == Job { ..was, start: now.start }
    dates = [was, now].map(it => words.monday(example.plan().settings.calendar(), it.start))
    if now != was { made.push("{now.name} {now.bay.label} {dates.join(" ")}") }
    tab.click(job(now.name))
    expect tab.texts(css(".advice")) == ["No other safe start is cheaper."]
  }

  expect made.sorted() == listed.sorted()
  tab.click("Undo")
  expect stored(tab) == example.plan() and tab.is_disabled("Undo")
}

test "jobs that start before the week that's picked stay, flags and all" {
  set_time_limit(120s)
  tab = open_example()
  propose_plan(tab, from: "Jan 3, 2028")
  expect tab.texts(css(".outcome")) == ["1 job stays flagged: “Flying buttress”."]
  tab.click("Accept")
  expect total(tab) == "€715,640" and tab.texts(css(".flagged")) == ["Flying buttress"]
  expect stored(tab).jobs.filter(it => it.start < 52)
    == example.plan().jobs.filter(it => it.start < 52)
}

test "a proposal warns if it counts on scaffold that the plan had already taken down" {
  set_time_limit(120s)
  (monday, proposed, counted_on) = each(
    ("Jan 3, 2028", "€715,640", "Apse levels 1–2 staying up from Aug 2, 2027"),
    ("Jul 3, 2028", "€733,530", ""),
    ("Jan 4, 2027", "€669,840", ""),
  )
  tab = open_example()
  propose_plan(tab, from: monday)
  expect tab.texts(css(".totals dd"))[1] == proposed
    and tab.texts(css(".past li")).join("; ") == counted_on
  expect tab.has_text(css("dialog"), "The totals count on") == (counted_on != "")
  tab.click("Accept")
  expect total(tab) == proposed
}

test "a proposal that costs more warns of scaffold that would have to have come down" {
  set_time_limit(120s)
  tab = open_example()
  wait_for(tab, "Clean the portal", "Parapet")
  propose_plan(tab, from: "Aug 21, 2028")
  expect tab.texts(css(".totals dd")) == ["€746,530", "€747,170", "€640 more"]
  expect tab.texts(moves).has("Clean the portal West tower Aug 28, 2028 Sep 10, 2029")
  expect tab.texts(css(".outcome")) == ["1 job stays flagged: “Flying buttress”."]
  expect tab.texts(css(".past li")) == ["West tower levels 1–2 coming down from Jul 31, 2028"]
}

// The model's account of each level whose renting changes before a week, from the ground up.
fn changed_levels(before: Plan, after: Plan, from: Int) -> List<Text> {
  (was, now) = (model.of(before), model.of(after))
  var changed = List<Text>()
  for bay in Bay.all {
    for level in 1..=bay.levels {
      (stood, stands) = (was.lift(bay, level).stands, now.lift(bay, level).stands)
      week = List.filled_by(from, it => stood[it] != stands[it]).find(true) else continue
      way = if stands[week] { "staying up" } else { "coming down" }
      monday = words.monday(before.settings.calendar(), week)
      changed.push("{bay.label} {level} {way} from {monday}")
    }
  }

  changed
}

// The same from the dialog, which puts neighboring levels on one line.
fn warned_levels(tab: BrowserTab) -> List<Text> {
  var warned = List<Text>()
  for line in tab.texts(css(".past li")) {
    plural = line.replace(" level ", " levels ")
    (bay, some(rest)) = plural.cut_text(" levels ") else panic("a warning names its levels")
    (levels, some(change)) = rest.cut(' ') else panic("a warning says what changes")
    ends = levels.split_text("–").list().filter_map(end => end.to_int())
    for level in ends[0]..=ends[ends.size - 1] { warned.push("{bay} {level} {change}") }
  }

  warned
}

test "the warning has just the levels whose past a proposal changes, whichever way" {
  set_time_limit(240s)

  // Portal has to move to after Louvers, which leaves too long a gap to bridge.
  var delayed = samples.small_plan()
  delayed.put_job(Job { ..delayed.jobs[2], is_pinned: true })
  delayed.set_awaited(2, [3])
  var seen = ""
  for plan in [samples.small_plan(), delayed, example.plan(), samples.fixed_sketch(29).plan()] {
    tab = open_with(plan)
    for from in [30, 32, 45, 75] {
      propose_plan(tab, from: words.monday(plan.settings.calendar(), from))
      warned = warned_levels(tab)
      tab.click(if tab.is_visible("Accept") { "Accept" } else { "Cancel" })
      expect warned.sorted() == changed_levels(plan, stored(tab), from).sorted()
      seen.add(warned.join("; "))
      tab.press("ctrl+z")
    }

    tab.close()
  }

  expect seen.contains("staying up") and seen.contains("coming down")
}

test "three jobs slip together after an overrun, or nothing is offered if the last is pinned" {
  set_time_limit(120s)
  tab = open_with(samples.overrun_plan())
  expect tab.texts(css(".flagged")) == ["Survey", "Repointing"]
  tab.click(job("Repointing"))
  expect tab.has_text(css(".advice"), "No start is free of problems.")
  propose_plan(tab)
  expect tab.texts(css(".totals dd")) == ["€77,200", "€78,160", "€960 more"]
  expect tab.texts(css(".outcome")) == ["No job stays flagged."]
  expect tab.texts(moves) == [
    "Repointing Apse May 10, 2027 May 24, 2027",
    "Glass Apse Aug 2, 2027 Aug 16, 2027",
    "Cleaning Apse Aug 30, 2027 Sep 13, 2027",
  ]

  tab.click("Cancel")
  tab.click(job("Cleaning"))
  tab.click("Pin its start")
  propose_plan(tab)
  expect tab.texts(css(".answer p")) == [
    "No plan was found with fewer flagged jobs, or as many and a lower total.",
    "2 jobs stay flagged: “Survey”, “Repointing”.",
  ]

  expect tab.texts(css("dialog footer button")) == ["Cancel"]
}

const out_of_date = "Another tab has changed the plan, so this proposal can't be accepted. Cancel, and propose again from the newest plan."

test "once another tab has added a job, the proposal can't be accepted" {
  set_time_limit(120s)
  first = open_tab("/")
  propose_plan(first)
  expect first.is_enabled("Accept")
  open_tab("/").click("Add a job")
  expect first.is_visible(out_of_date) and first.is_disabled("Accept")
  first.reload()
  expect first.count(css(".job")) == 15 and stored(first).jobs[..14] == example.plan().jobs
}

test "a change that this tab didn't hear of stops Accept too, and a new proposal takes it in" {
  set_time_limit(120s)
  tab = open_with(samples.overrun_plan())
  propose_plan(tab)
  theirs = json.encode(samples.overrun_plan()).replace("Glass", "Lancets")
  tab.store(:unsent, "plan", theirs, is_heard: false)
  tab.click("Accept")
  expect tab.is_visible(out_of_date) and tab.stored(:unsent, "plan") == theirs
  tab.click("Cancel")
  propose_plan(tab)
  tab.click("Accept")
  expect tab.name_of(job("Lancets")) == "Lancets, Aug 16, 2027 to Sep 12, 2027"
}

test "a change that's saved where earlier versions did stops Accept too" {
  tab = open_tab("/")
  propose_plan(tab)
  tab.store(:local, "plan", json.encode(samples.small_plan()))
  expect tab.is_visible(out_of_date) and tab.is_disabled("Accept")
}

test "no key reaches the plan or the open card behind a proposal" {
  tab = open_with(samples.overrun_plan())
  tab.click(job("Cleaning"))
  tab.press("right")
  before = stored(tab)
  propose_plan(tab)
  for key in ["ctrl+z", "escape"] { tab.press(key) }
  expect stored(tab) == before and tab.value("Name") == "Cleaning"
}

test "on a phone, the last of many moves can be scrolled to, and Accept stays in reach" {
  set_time_limit(180s)
  tab = open_with(samples.large_plan(:scattered))
  tab.resize(390, 800)
  propose_plan(tab)
  last_row = tab.attribute(css("dialog table"), "aria-rowcount") else ""
  for _ in 0..2 { tab.scroll_by(css(".answer"), 0.0, 100_000.0) }
  expect (last_row.to_int() else 0) > 50
    and tab.is_visible(css("dialog tr[aria-rowindex='{last_row}']"))
  accept = tab.bounding_box("Accept")
  expect accept.y + accept.height <= 800.0 and not tab.overflows_horizontally(css("dialog"))
  tab.click("Accept")
  expect tab.count(css(".flagged")) == 0
}

test "on a phone, the moves don't scroll sideways, even with a long name" {
  var plan = samples.overrun_plan()
  plan.put_job(Job { ..plan.jobs[2], name: each("Glass", "Glass".repeat(30)) })
  tab = open_with(plan)
  tab.resize(390, 800)
  propose_plan(tab)
  expect tab.count(moves) == 3
  expect not tab.overflows_horizontally(css("dialog, .answer, dialog .data-table"))
}
