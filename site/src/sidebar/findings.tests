import test_tabs { BrowserTab, css }
import ../pages { job, open_example }

with test_tabs

// Starts a job on that day, and reads back the total and all that's flagged.
fn start_on(tab: BrowserTab, name: Str, day: Str) -> List<Text> {
  tab.click(job(name))
  tab.type("Starts", day)
  tab.click("Close")
  tab.texts(css(".total")) + tab.texts(css(".finding"))
}

const buttress = "Flying buttress Its curing runs 5 weeks into winter."

test "the rose window and the statues are flagged until the statues are only curing" {
  tab = open_example()
  expect start_on(tab, "Rose window", "Sep 18, 2028") == [
    "€724,300",
    buttress,
    "Rose window “Gable statues” is at work overhead.",
    "Gable statues It's at work overhead of “Rose window”.",
  ]

  expect start_on(tab, "Rose window", "Sep 25, 2028") == ["€724,990", buttress]
}
