import json
import test_tabs { BrowserTab, TabStorageArea, css, open_tab }
import ./pages { choose }
import ./rules/samples { small_plan }

with test_tabs

const warning = css(".alert.warning")

fn cut_short() -> Text {
  whole = json.encode(small_plan())
  whole.first_bytes(whole.size - 1)
}

test "a damaged plan can be saved to a file, through edits and reloads, until it's discarded" {
  tab = open_tab("/")
  tab.store(:unsent, "plan", cut_short())
  tab.reload()
  tab.click("Add a job")
  tab.reload()
  expect tab.count(css(".job")) == 15 and tab.count(warning) == 1
  tab.click("Save its text to a file")
  expect tab.downloads()[0].body == cut_short().bytes and tab.count(warning) == 1
  tab.click("Discard it")
  expect tab.count(warning) == 0
  tab.reload()
  expect tab.count(css(".job")) == 15 and tab.count(warning) == 0
}

// The text of the file that each warning gives.
fn offered(tab: BrowserTab) -> List<Text> {
  earlier = tab.downloads().size
  for i in 1..=tab.count(warning) {
    tab.click(css(":nth-child({i} of .alert.warning) button", text: "Save its text to a file"))
  }

  tab.downloads()[earlier..].map(file => file.text())
}

// Earlier versions of the page saved in `:local`, and left a text that they'd saved over at
// "plan.unread".
test "damaged text is offered exactly, wherever it's stored and whatever becomes of the plan" {
  set_time_limit(180s)
  tab = open_tab("/")
  text = each("", "\u{feff} \{\"façade\":\r\n\u{0}⛪\n")
  tab.store(each(TabStorageArea.unsent, TabStorageArea.local), each("plan", "plan.unread"), text)
  tab.reload()
  expect offered(tab) == [text] and tab.has_text(warning, "This is the example.")
  tab.click("Add a job")
  expect offered(tab) == [text] and not tab.has_text(warning, "example")
  choose(tab, "Start an empty plan")
  tab.click("Replace")
  tab.reload()
  expect offered(tab) == [text]
  tab.click("Discard it")
  tab.reload()
  expect offered(tab) == [] and tab.count(css(".job")) == 0
}

test "a second damaged plan doesn't take the place of the first, and is discarded by itself" {
  tab = open_tab("/")
  for text in ["first", "second"] {
    tab.store(:unsent, "plan", text, is_heard: false)
    tab.click("Add a job")
  }

  expect offered(tab) == ["first", "second"]
  tab.click(css(".alert.warning:first-child button", text: "Discard it"))
  expect tab.is_enabled("Undo")
  tab.reload()
  expect offered(tab) == ["second"]
}

test "discarding before any edit keeps the plan that's shown, which needn't be the example" {
  tab = open_tab("/")
  (good, damaged) = each(
    (TabStorageArea.local, TabStorageArea.unsent),
    (TabStorageArea.unsent, TabStorageArea.unsent),
    (TabStorageArea.local, TabStorageArea.local),
  )
  tab.store(good, "plan", json.encode(small_plan()))
  tab.store(damaged, "plan", cut_short())
  expect tab.count(css(".job")) == 5 and not tab.has_text(warning, "example")
  tab.click("Discard it")
  expect tab.count(css(".job")) == 5 and tab.count(warning) == 0
  tab.reload()
  expect tab.count(css(".job")) == 5 and tab.count(warning) == 0
}

test "a discard is seen in every tab" {
  first = open_tab("/")
  first.store(:unsent, "plan", cut_short())
  second = open_tab("/")
  second.click("Add a job")
  expect offered(first) == [cut_short()]
  second.click("Discard it")
  expect first.count(warning) == 0 and first.count(css(".job")) == 15
}

test "a tab that has missed a change discards only the text that it warned of" {
  tab = open_tab("/")
  tab.store(:unsent, "plan", cut_short())
  newer = each([json.encode(small_plan()), "other damage"])
  tab.store(:unsent, "plan.unread", cut_short(), is_heard: false)
  tab.store(:unsent, "plan", newer, is_heard: false)
  tab.click("Discard it")
  expect tab.stored_keys(:unsent) == ["plan"] and tab.stored(:unsent, "plan") == newer
}

test "while the browser can't save, the text is still offered, and a discard keeps the edits" {
  tab = open_tab("/")
  tab.store(:unsent, "plan", cut_short())
  tab.set_storage_full(true)
  tab.click("Add a job")
  expect offered(tab) == [cut_short()]
  tab.click("Discard it")
  expect tab.count(css(".job")) == 15 and tab.count(warning) == 0
}
