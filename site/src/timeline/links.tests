import test_tabs { BrowserTab, css }
import ../example
import ../pages { children, job, open_example, open_with }
import ../rules/work { Job }

with test_tabs

fn arrows(tab: BrowserTab, kind: Str = ".link-arrow") -> List<Text> {
  children(tab, ".links", kind).map(arrow => tab.name_of(arrow))
}

test "only the selected job's links are drawn, both ways, and one that's broken stands out" {
  tab = open_example()
  expect arrows(tab) == []
  tab.click(job("Gargoyles"))
  expect arrows(tab)
    == ["Gargoyles waits for Repoint the belfry", "Clean the portal waits for Gargoyles"]
  for _ in 0..4 { tab.press("right") }
  expect arrows(tab, kind: ".broken") == []
  tab.press("right")
  expect arrows(tab, kind: ".broken") == ["Clean the portal waits for Gargoyles"]
  tab.click(job("Gutters"))
  expect arrows(tab) == []
}

test "an arrow runs from the end of one bar to the start of the other, past lanes with extra rows" {
  var plan = example.plan()
  plan.put_job(Job { ..plan.jobs[6], id: 17, name: "Aisle plinth" })
  plan.set_awaited(12, [17])
  tab = open_with(plan)
  tab.click(each("1×", "2×"))
  tab.click(job("Pinnacles"))
  (earlier, later) = (tab.bounding_box(job("Aisle plinth")), tab.bounding_box(job("Pinnacles")))
  line = tab.bounding_box(css(".link-arrow line"))
  misses = [
    line.x - (earlier.x + earlier.width),
    line.y - (earlier.y + earlier.height / 2.0),
    line.x + line.width - later.x,
    line.y + line.height - (later.y + later.height / 2.0),
  ]

  expect misses.all(pixels => pixels.abs() < 2.0)
}
