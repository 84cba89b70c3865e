# Reviews

## 2027-01-09, of 6c20088

I ran the built site in Chromium, and found three bugs, all in the use of the mouse. I found no wrong price, flag or scaffold.

### What I tried

- 200 generated plans, through "Open", against a model of my own that searches every height in every week. Totals, flagged jobs, safe starts, the cheapest start's saving and 162 accepted proposals all agreed with it. The years and the rentals added up.
- Files that were cut short, in Latin-1, or had a byte order mark, repeated keys, ids or links, the extreme ids, odd names or wrong levels. Odd numbers in the fields, in English and French.
- Two tabs, a frozen tab, a tab closed or reloaded in mid-word, a killed browser, two damaged plans, replacing a plan and getting it back, touch on a phone, and pressing buttons twice.
- Proposals for 60 jobs: in one bay, with every possible link, and with up to 300 closures. The slowest took 7 s.

### Bugs, worst first

Each starts from the example, at €746,530, in a window of 1440 by 900 unless it says otherwise.

**1. A double click on a dialog's button adds a job to the plan.**

- Input: "Propose a plan", and then double-click Accept.
- Right answer: 14 jobs and the €669,840 that was shown. README.md says that Accept "changes just the starts that were listed, gives the total that was shown, and is one step of Undo".
- What it did: it also saved a 15th job, "New job", in the Choir from Sep 10, 2029, and opened its card. The total was €689,070. The notice said "Moved 12 jobs. Undo brings back what was here", but one Undo gave €669,840.
- Cancel does it too, though it should change nothing. So do Save and Cancel in "Prices and seasons", and Replace and Cancel in the question about replacing a plan. It depends on where the button lies: Save and Cancel did it in all five window sizes that I tried, and Accept in three.
- In a page test that runs in Chromium, `tab.resize(1440, 900); tab.click("Prices and seasons"); wait(1s); tab.double_click("Cancel")` gives 15 jobs and €787,570.

**2. A closure can't be clicked or dragged if a newer one covers its weeks, even at other levels.** The last session's note mentions this, but README.md doesn't.

- Input, at 1440 by 1100: tick only level 3 for Easter. Add a closure, "Procession", in the Transept and the Choir from Apr 3, 2028 for 3 weeks, with only level 1. Click Easter's shaded level 3, and then drag it into November 2027.
- Right answer: Easter's card opens, and Easter moves. The ticket says "I can still see, click and drag the closure in each of its bays". Now that closures have levels, two in one bay and the same weeks are an ordinary plan.
- What it did: it opened Procession's card and moved Procession, which changed the total to €742,030. No pixel of Easter takes a click in either bay, even while it's selected, and the two names are printed on top of each other. A 21-week closure of level 5 hides Easter in that bay in the same way. No table lists the closures, so it can only be reached by the keyboard, or by moving the other away.

**3. A double click doesn't add a job at a level that a closure leaves free.**

- Input, at 1440 by 1100: tick levels 3 to 6 for Light show, and double-click level 1 of the West tower in July 2029.
- Right answer: a new job there. The page says "Double-click a bay, at any height, to add a job there", and that spot is unshaded and free for work, as in the ticket's case 4.
- What it did: it opened Light show's card, and added nothing. The ticket does want a closure to be clickable where it has no levels, so the owner may accept this one.

### For the owner to decide

README.md names each of these gaps but the last. I tried them, and they could cost a user something.

- **Your own prices can be lost without a question.** In an empty plan, save an erection price of €5,555, choose "Load the example" and reload. Nothing is asked, and the price is €4,000 for good.
- **A second proposal can beat the first.** After Accept, proposing again saved more in all eight crowded plans that I tried (40 jobs, two teams). It was under €2,000 each time, except that one third try saved €13,580. The dialog doesn't say that another try may help.
- **A proposal can move work into the past.** Its week starts as the plan's first, so Accept can move a job that's finished or under way, unless you pick a later week or pin it.
- **Going back to an older version of the page loses the ticks.** With only level 3 ticked for Easter, one edit in the version before this ticket brought back all six, and €4,500, with no warning then or later. An old tab that had merely been left open lost no ticks: it said that it couldn't save.
- **One flagged job can keep a whole scaffold up through a closure.** Tick only level 1 for Easter, and put a level 1 survey in the Transept for just those three weeks. Levels 2–3 now stay up as well. The survey is flagged, but nothing says that they stand because of it.
- **Two sentences say more than is so.** With only level 3 ticked, the gap's card says "the bay must be clear", while levels 1–2 stay up. And in the case above, the picture says "Easter keeps 2 bays clear at level 1" over a standing scaffold.
