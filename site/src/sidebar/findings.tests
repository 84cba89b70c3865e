import test_tabs { BrowserTab, css }
import ../pages { job, open_example }

with test_tabs

// Starts a job on that day, and reads back the total and all that's flagged.
fn start_on(tab: BrowserTab, name: Str, day: Str) -> List<Text> {
  tab.click(job(name))
  tab.type("Starts", day)
  tab.click("Close")
  tab.texts(css(".total")) + tab.texts(css(".finding"))
}

const buttress = "Flying buttress Its curing runs 5 weeks into winter."

test "the portal and the gargoyles are flagged until the gargoyles have cured" {
  tab = open_example()
  expect tab.texts(css(".total")) + tab.texts(css(".finding")) == ["€746,530", buttress]
  expect start_on(tab, "Clean the portal", "Jul 24, 2028") == [
    "€744,230",
    "Gargoyles “Clean the portal” waits for it, but starts 1 week too soon.",
    "Clean the portal It waits for “Gargoyles”, but starts 1 week too soon.",
    buttress,
  ]

  tab.click("Jobs")
  expect tab.texts(css(".ledger .badge")) == ["Out of season", "Out of order", "Out of order"]
  tab.click("Idle gaps")
  expect start_on(tab, "Clean the portal", "Jul 31, 2028") == ["€744,690", buttress]
  expect start_on(tab, "Clean the portal", "Jun 26, 2028")[1..] == [
    "Gargoyles It's at work above “Clean the portal”. “Clean the portal” waits for it, but starts 5 weeks too soon.",
    "Clean the portal “Gargoyles” is at work overhead. It waits for “Gargoyles”, but starts 5 weeks too soon.",
    buttress,
  ]
}

test "the rose window and the statues are flagged until the statues are only curing" {
  tab = open_example()
  expect start_on(tab, "Rose window", "Sep 18, 2028") == [
    "€724,300",
    buttress,
    "Rose window “Gable statues” is at work overhead.",
    "Gable statues It's at work above “Rose window”.",
  ]

  expect start_on(tab, "Rose window", "Sep 25, 2028") == ["€724,990", buttress]
}
