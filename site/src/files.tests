import test_tabs { BrowserTab, css, open_tab, role }
import ./example
import ./pages { choose, choose_file, job, open_small_plan, total }
import ./rules/samples

with test_tabs

test "a plan that's saved to a file opens in another browser" {
  tab = open_small_plan()
  choose(tab, "Save to a file")
  other = open_tab("/", browser: "office")
  choose_file(other, tab.downloads()[0].body)
  expect total(other) == "€74,800"
  other.click("Undo")
  expect other.count(css(".job")) == 14
}

test "a file that isn't a plan changes nothing" {
  tab = open_small_plan()
  choose_file(tab, each("", `{"jobs":[]}`).bytes)
  expect tab.is_visible("That file isn't a plan from this page, so nothing was changed.")
  expect tab.is_disabled("Undo")
}

test "an empty plan keeps the settings, and the example can be brought back" {
  tab = open_small_plan()
  choose(tab, "Start an empty plan")
  tab.click("Replace")
  expect tab.texts(css(".year")) == ["2027 €0", "2028 €0"] and tab.count(css(".bar")) == 0
  choose(tab, "Load the example")
  expect tab.count(css(".job")) == 14
}

fn open_edited_file(before: Str, after: Str) -> BrowserTab {
  tab = open_tab("/")
  choose_file(tab, json.encode(samples.small_plan()).replace(before, after).bytes)
  tab
}

test "a job can be added to a file that has the largest id" {
  tab = open_edited_file(`"id":5`, `"id":9223372036854775807`)
  tab.click("Add a job")
  expect tab.count(css(".job")) == 6 and tab.value("Name") == ""
}

test "a closure that names its bay twice has one bay, and keeps it" {
  tab = open_edited_file(`["apse"]`, `["apse","apse"]`)
  tab.click(css(".bar.closure"))
  expect tab.texts(css(".diary li"))[1..] == ["Feast keeps 1 bay clear"]
  expect tab.is_disabled(role(:checkbox, "Apse"))
}

test "starting an empty plan asks first, and offers a file that brings the plan back" {
  tab = open_tab("/")
  tab.click("Add a job")
  choose(tab, "Start an empty plan")
  tab.press("escape")
  tab.reload()
  expect tab.count(css(".job")) == 15

  choose(tab, "Start an empty plan")
  expect tab.texts(css("dialog b")) == ["15 jobs and 2 closures"]
  tab.click(css("dialog button", text: "Save to a file"))
  expect tab.count(css(".job")) == 15
  tab.click("Replace")
  expect tab.count(css(".bar")) == 0
  choose_file(tab, tab.downloads()[0].body)
  expect tab.count(css("dialog")) == 0 and tab.count(css(".job")) == 15
}

fn refusal(field: Str) -> Text {
  "That file has a field that this page doesn't know, “{field}”, so nothing was changed."
}

// The example's file, with Flying buttress a week earlier, and `curing` in place of its own.
fn earlier_buttress(curing: Str) -> List<u8> {
  json.encode(example.plan())
    .replace(`"start":27,"weeks":13,"cure_weeks":8`, `"start":26,"weeks":13` + curing)
    .into_bytes()
}

test "a misspelled curing time is refused, and one that's left out is four weeks" {
  tab = open_tab("/")
  choose_file(tab, earlier_buttress(`,"cure_week":8`))
  expect total(tab) == "€746,530"
  expect tab.is_visible(refusal("cure_week")) and tab.count(css("dialog")) == 0

  choose_file(tab, earlier_buttress(`,"cure_weeks":8`))
  expect total(tab) == "€747,010"
  expect tab.texts(css(".finding")) == ["Flying buttress Its curing runs 4 weeks into winter."]

  choose_file(tab, earlier_buttress(""))
  tab.click("Replace")
  tab.click(job("Flying buttress"))
  expect tab.value("Weeks to cure") == "4" and tab.count(css(".flagged")) == 0
}

test "a file is refused whichever of its fields is misspelled" {
  set_time_limit(120s)
  tab = open_small_plan()
  var plan = samples.small_plan()
  for id in 3..=5 { plan.remove_job(id) }
  plan.set_awaited(2, [1])
  text = json.encode(plan)
  var tried = 0
  for end in 0..text.size {
    if not text[end..].starts_with(`":`) { continue }
    name = text[..end].cut_last('"').1 else panic("a name begins with a quote")
    choose_file(tab, "{text[..end]}{end}{text[end..]}".bytes)
    expect tab.is_visible(refusal("{name}{end}"))
    tab.click("Dismiss")
    tried += 1
  }

  expect tried == 42 and tab.count(css("dialog")) == 0 and tab.is_disabled("Undo")
}

test "the first unknown field in the file is named, whatever else is wrong with it" {
  tab = open_small_plan()
  for text in [
    `{"jobs":[{"start":-1},{"zinc":null}],"apse":1,"settings":{"lime":1}}`,
    `{"zinc":{"lime":1},"jobs":[{"apse":1}]}`,
    `{"closures":[{"bays":[{"zinc":[]}],"trade":"survey"}]}`,
  ] {
    choose_file(tab, text.bytes)
    expect tab.is_visible(refusal("zinc"))
    tab.click("Dismiss")
  }
}

test "a job's field isn't known in a closure" {
  tab = open_edited_file(`"bays"`, `"cure_weeks":4,"bays"`)
  expect tab.is_visible(refusal("cure_weeks")) and tab.count(css(".job")) == 14
}

test "a file that writes a whole number with a point opens" {
  expect total(open_edited_file(`"start":20`, `"start":20.0`)) == "€74,800"
}

test "a long unknown name stays inside its notice" {
  tab = open_edited_file("teams", "x".repeat(200))
  expect tab.is_visible(refusal("x".repeat(200))) and not tab.overflows_horizontally(css(".toast"))
}

test "a file with a loop, or a link to a job that isn't there, is refused and says which" {
  tab = open_small_plan()
  for (link, fault) in [
    (
      `{"job":1,"waits_for":4}`,
      "a loop in which “Survey the top” waits for “Clean the portal”, which waits for “Gargoyles”, which waits for “Repoint the belfry”, which waits for “Survey the top”",
    ),
    (`{"job":11,"waits_for":11}`, "a loop in which “Gutters” waits for itself"),
    (
      `{"job":11,"waits_for":15}`,
      "a link in which “Gutters” waits for a job that isn't there (id 15)",
    ),
    (
      `{"job":99,"waits_for":11}`,
      "a link in which a job that isn't there (id 99) waits for “Gutters”",
    ),
  ] {
    choose_file(
      tab,
      json.encode(example.plan()).replace(`"links":[`, `"links":[` + link + ",").bytes,
    )
    expect tab.is_visible("That file has {fault}, so nothing was changed.")
    expect tab.count(css("dialog")) == 0 and tab.count(css(".job")) == 5
    tab.click("Dismiss")
  }
}

// The example's file, with `levels` in place of each closure's own.
fn example_file(levels: Str) -> List<u8> {
  (text, own) = (json.encode(example.plan()), `,"levels":[1,2,3,4,5,6]`)
  expect text.split_text(own).list().size == 3
  text.replace(own, levels).into_bytes()
}

test "an example from before closures had levels has all six, and still isn't your own work" {
  tab = open_tab("/")
  if each(true, false) {
    tab.store(:unsent, "plan", example_file("").utf8_lossy())
  } else {
    choose(tab, "Start an empty plan")
    choose_file(tab, example_file(""))
  }

  expect total(tab) == "€746,530" and tab.count(css(".alert")) == 0
  choose(tab, "Save to a file")
  expect tab.downloads()[0].text() == json.encode(example.plan())
  choose(tab, "Start an empty plan")
  expect tab.count(css("dialog")) == 0 and tab.count(css(".job")) == 0
}

test "a file whose closure has no level, or one outside 1 to 6, is refused" {
  tab = open_small_plan()
  for levels in ["[]", "[7]", "[0]", "[3,7]", "[-1]", "[2.5]"] {
    choose_file(tab, example_file(`,"levels":` + levels))
    expect tab.is_visible("That file isn't a plan from this page, so nothing was changed.")
    expect tab.count(css("dialog")) == 0 and tab.count(css(".job")) == 5
    tab.click("Dismiss")
  }

  expect tab.is_disabled("Undo")
  choose_file(tab, example_file(`,"levels":[6]`))
  expect tab.count(css("dialog")) == 1
}
