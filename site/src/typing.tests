import test_tabs { BrowserTab, css, open_tab, role, wait }
import ./pages { drag_to_week, job, open_small_plan, place }

with test_tabs

test "a half-typed name goes to its own job when another is picked up" {
  tab = open_small_plan()
  tab.click(job("Louvers"))
  tab.type("Name", "Shutters")
  tab.click(job("Portal"))
  expect tab.value("Name") == "Portal"
  expect place(tab, job("Shutters")) == "weeks 70..74, levels 3-3"
}

test "a half-typed length is kept when its own job is dragged" {
  tab = open_small_plan()
  tab.click(job("Louvers"))
  tab.type("Weeks of work", "9")
  drag_to_week(tab, job("Louvers"), 50.0)
  expect place(tab, job("Louvers")) == "weeks 50..59, levels 3-3"
}

test "a finger that drags another job doesn't lose a half-typed name" {
  tab = open_small_plan()
  tab.click(job("Louvers"))
  tab.type("Name", "Shutters")
  tab.finger_down(job("Portal"), 5.0, 8.0)
  tab.finger_move(job("Portal"), 100.0, 8.0)
  tab.finger_up()
  expect tab.value("Name") == "Portal" and tab.is_visible(job("Shutters"))
}

test "a name that's been typed is kept when Escape closes its job" {
  tab = open_small_plan()
  tab.click("Add a job")
  tab.type("Name", "Shutters")
  tab.press("escape")
  expect tab.count(css(".editor")) == 0 and tab.is_visible(job("Shutters"))
}

// Every way of leaving an editor while one of its fields has the focus.
type Exit = close | escape | other_job | gap | new_job | reload | close_tab

fn leave(tab: BrowserTab, exit: Exit) {
  match exit {
    :close => tab.click("Close")
    :escape => tab.press("escape")
    :other_job => tab.click(job("Portal"))
    :gap => tab.click(css("[data-verdict=rebuild]"))
    :new_job => tab.click("Add a job")
    :reload => tab.reload()
    :close_tab => tab.close()
  }
}

test "what's been typed is saved, however its editor is left" {
  set_time_limit(300s)
  (field, text) = each(("Name", "Shutters"), ("Weeks of work", "9"))
  tab = open_small_plan()
  tab.click(job("Louvers"))
  tab.type(field, text)
  leave(tab, each(Exit.all))
  later = open_tab("/")
  later.click(css("#job-3"))
  expect later.value(field) == text
}

test "Close works at the first click, even if what was typed changes the bill" {
  tab = open_small_plan()
  tab.click(job("Louvers"))
  tab.type("Weeks of work", "9")
  tab.click("Close")
  expect tab.count(css(".editor")) == 0
}

test "a length that's refused is still reported when another job is picked" {
  tab = open_small_plan()
  tab.click(job("Louvers"))
  tab.type("Weeks of work", "40")
  tab.click(job("Portal"))
  expect tab.has_text(css("body"), "would run past the end of the plan")
}

test "a refusal names its item, is seen however the editor is left, and then goes" {
  set_time_limit(300s)
  tab = open_small_plan()
  tab.click(job("Louvers"))
  tab.type("Weeks of work", "40")
  leave(tab, each(Exit.close, Exit.escape, Exit.other_job, Exit.gap, Exit.new_job))
  refusal = "“Louvers” would run past the end of the plan, so it wasn't changed."
  expect tab.is_visible(refusal)
  tab.set_frame_rate(4)
  wait(10s)
  expect not tab.is_visible(refusal)
}

test "half a week isn't saved, and Close says so" {
  tab = open_small_plan()
  tab.click(job("Belfry"))
  tab.type("Weeks to cure", "18.5")
  tab.click("Close")
  expect tab.count(css(".editor")) == 0 and tab.is_disabled("Undo")
  expect tab.count(role(:alert), showing: "Weeks to cure") == 1
}
