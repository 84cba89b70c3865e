import test_tabs { BrowserTab, css }
import ../pages { open_example, start_on, total }

with test_tabs

// The total, and all that's flagged.
fn findings(tab: BrowserTab) -> List<Text> { [total(tab)] + tab.texts(css(".finding")) }

fn findings_after(tab: BrowserTab, name: Str, monday: Str) -> List<Text> {
  start_on(tab, name, monday)
  tab.click("Close")
  findings(tab)
}

const buttress = "Flying buttress Its curing runs 5 weeks into winter."

test "the portal and the gargoyles are flagged until the gargoyles have cured" {
  tab = open_example()
  expect findings(tab) == ["€746,530", buttress]
  expect findings_after(tab, "Clean the portal", "Jul 24, 2028") == [
    "€744,230",
    "Gargoyles “Clean the portal” waits for it, but starts 1 week too soon.",
    "Clean the portal It waits for “Gargoyles”, but starts 1 week too soon.",
    buttress,
  ]

  tab.click("Jobs")
  expect tab.texts(css(".ledger .badge")) == ["Out of season", "Out of order", "Out of order"]
  tab.click("Idle gaps")
  expect findings_after(tab, "Clean the portal", "Jul 31, 2028") == ["€744,690", buttress]
  expect findings_after(tab, "Clean the portal", "Jun 26, 2028")[1..] == [
    "Gargoyles It's at work above “Clean the portal”. “Clean the portal” waits for it, but starts 5 weeks too soon.",
    "Clean the portal “Gargoyles” is at work overhead. It waits for “Gargoyles”, but starts 5 weeks too soon.",
    buttress,
  ]
}

test "the rose window and the statues are flagged until the statues are only curing" {
  tab = open_example()
  expect findings_after(tab, "Rose window", "Sep 18, 2028") == [
    "€724,300",
    buttress,
    "Rose window “Gable statues” is at work overhead.",
    "Gable statues It's at work above “Rose window”.",
  ]

  expect findings_after(tab, "Rose window", "Sep 25, 2028") == ["€724,990", buttress]
}
