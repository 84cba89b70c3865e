# Reviews

## 2027-01-09, of 6c20088

I ran the built site in Chromium, and found three bugs, all in the use of the mouse. I found no wrong price, flag or scaffold.

### What I tried

- 200 generated plans, through "Open", against a model of my own that searches every height in every week. Totals, flagged jobs, safe starts, the cheapest start's saving and 162 accepted proposals all agreed with it. The years and the rentals added up.
- Files that were cut short, in Latin-1, or had a byte order mark, repeated keys, ids or links, the extreme ids, odd names or wrong levels. Odd numbers in the fields, in English and French.
- Two tabs, a frozen tab, a tab closed or reloaded in mid-word, a killed browser, two damaged plans, replacing a plan and getting it back, touch on a phone, and pressing buttons twice.
- Proposals for 60 jobs: in one bay, with every possible link, and with up to 300 closures. The slowest took 7 s.

### Bugs, worst first

Each starts from the example, at €746,530, in a window of 1440 by 900 unless it says otherwise.

**1. A double click on a dialog's button adds a job to the plan.**

- Input: "Propose a plan", and then double-click Accept.
- Right answer: 14 jobs and the €669,840 that was shown. README.md says that Accept "changes just the starts that were listed, gives the total that was shown, and is one step of Undo".
- What it did: it also saved a 15th job, "New job", in the Choir from Sep 10, 2029, and opened its card. The total was €689,070. The notice said "Moved 12 jobs. Undo brings back what was here", but one Undo gave €669,840.
- Cancel does it too, though it should change nothing. So do Save and Cancel in "Prices and seasons", and Replace and Cancel in the question about replacing a plan. It depends on where the button lies: Save and Cancel did it in all five window sizes that I tried, and Accept in three.
- In a page test that runs in Chromium, `tab.resize(1440, 900); tab.click("Prices and seasons"); wait(1s); tab.double_click("Cancel")` gives 15 jobs and €787,570.

**2. A closure can't be clicked or dragged if a newer one covers its weeks, even at other levels.** The last session's note mentions this, but README.md doesn't.

- Input, at 1440 by 1100: tick only level 3 for Easter. Add a closure, "Procession", in the Transept and the Choir from Apr 3, 2028 for 3 weeks, with only level 1. Click Easter's shaded level 3, and then drag it into November 2027.
- Right answer: Easter's card opens, and Easter moves. The ticket says "I can still see, click and drag the closure in each of its bays". Now that closures have levels, two in one bay and the same weeks are an ordinary plan.
- What it did: it opened Procession's card and moved Procession, which changed the total to €742,030. No pixel of Easter takes a click in either bay, even while it's selected, and the two names are printed on top of each other. A 21-week closure of level 5 hides Easter in that bay in the same way. No table lists the closures, so it can only be reached by the keyboard, or by moving the other away.

**3. A double click doesn't add a job at a level that a closure leaves free.**

- Input, at 1440 by 1100: tick levels 3 to 6 for Light show, and double-click level 1 of the West tower in July 2029.
- Right answer: a new job there. The page says "Double-click a bay, at any height, to add a job there", and that spot is unshaded and free for work, as in the ticket's case 4.
- What it did: it opened Light show's card, and added nothing. The ticket does want a closure to be clickable where it has no levels, so the owner may accept this one.

### For the owner to decide

README.md names each of these gaps but the last. I tried them, and they could cost a user something.

- **Your own prices can be lost without a question.** In an empty plan, save an erection price of €5,555, choose "Load the example" and reload. Nothing is asked, and the price is €4,000 for good.
- **A second proposal can beat the first.** After Accept, proposing again saved more in all eight crowded plans that I tried (40 jobs, two teams). It was under €2,000 each time, except that one third try saved €13,580. The dialog doesn't say that another try may help.
- **A proposal can move work into the past.** Its week starts as the plan's first, so Accept can move a job that's finished or under way, unless you pick a later week or pin it.
- **Going back to an older version of the page loses the ticks.** With only level 3 ticked for Easter, one edit in the version before this ticket brought back all six, and €4,500, with no warning then or later. An old tab that had merely been left open lost no ticks: it said that it couldn't save.
- **One flagged job can keep a whole scaffold up through a closure.** Tick only level 1 for Easter, and put a level 1 survey in the Transept for just those three weeks. Levels 2–3 now stay up as well. The survey is flagged, but nothing says that they stand because of it.
- **Two sentences say more than is so.** With only level 3 ticked, the gap's card says "the bay must be clear", while levels 1–2 stay up. And in the case above, the picture says "Easter keeps 2 bays clear at level 1" over a standing scaffold.

## 2027-01-09, a second look, of 0eaadc9

I ran the built site in Chromium, and looked where the review above didn't. I found six more bugs, of which the last two are minor. The code hasn't changed since that review, so its three are still open.

### What I tried

- Fingers that wobble, swipe or pinch, on emulated phones and tablets. I had no real device.
- Ctrl+Z from each kind of field and on a French keyboard, held keys, 1,000 Undos, typing during Play, and a half-typed field followed by another control.
- Bars that are partly scrolled out of view, the wheel during a drag, seven window sizes, and seven languages and time zones.
- Storage that's full or blocked, Back after another tab's change, and two tabs that change the season at once.
- Proposals with prices of 0 and €1,000,000, with the server stopped, and with the week changed 104 times in a row. None that I checked moved a job for nothing.
- Sorting each column, and the tables and the scaffolder's file for 200 jobs. The file's 175 rentals added up to the bill.

### Bugs, worst first

Each starts from the example, at €746,530. The window is 1440 by 900 unless it says otherwise.

**1. One tap on a job can delete it, or pin it.**

- Input, on a touch screen of 820 by 1180: tap the middle of Parapet, with the finger moving one pixel before it lifts.
- Right answer: its card opens and nothing changes, as happens if the finger is perfectly still.
- What it did: the card rose under the finger, and the same tap pressed its Delete. A notice said so, the total was €683,010, and after a reload Parapet was gone for good.
- The tap presses whatever part of the card comes to lie there, often with no notice. At 768 by 1024, a tap on Rose window pinned it, and one on Easter in the Choir unticked its level 2. At 390 by 844, scrolled down by 227 pixels, a tap on Flying buttress's curing deleted it. Other taps landed in a field or a list.
- In a page test that runs in Chromium, `tab.resize(820, 1000); tab.finger_down(job("Parapet"), 50.0, 6.0); tab.finger_move(job("Parapet"), 50.0, 7.0); tab.finger_up()` gives €683,010.

**2. A tap that slips three pixels changes a job's dates, without a word.**

- Input, on a touch screen of 390 by 844: scroll Repoint the belfry into the top half, and tap it, with the finger slipping three pixels to the right.
- Right answer: its card opens, and it still starts on May 24, 2027. Chromium itself counts this as a tap, and sends a click.
- What it did: it saved a start of May 31, at €746,690. A slip of eight pixels, which is still a tap, gave Jun 7. So looking at a job on a phone can move it.

**3. Ctrl+Z after adding a link keeps the link, and takes back an earlier change.**

- Input: click Aisle wall, type 18 for "Weeks to cure" and press Enter. It's flagged for frost, at €748,650. Choose Survey the top in "Waits for", press Ctrl+Z, and close the card.
- Right answer: the link goes, and the 18 weeks stay. The page's list of keys says that Ctrl+Z is Undo, and it's that after a tick or a choice of trade.
- What it did: the link stayed, and the curing went back to 4 weeks and was saved. The frost flag went, and the total was €746,530, after a reload too.

**4. The scaffolder's file will garble its levels in Excel.**

- Input: Rentals, and "Download for the scaffolder".
- Right answer: a file that shows "West tower, levels 1–2" in a spreadsheet. `stet doc csv.Writer.for_people` says that Excel shows such characters incorrectly unless the file begins with a byte order mark.
- What it did: the file is UTF-8 with no such mark, and 10 of its 13 rentals have that dash. Read as Windows-1252, the first is "West tower, levels 1â€“2". There's no Excel here, so I saw only the bytes and that reading of them.

**5. A length that isn't a whole number can be dropped without a word.**

- Input: click Aisle wall, type 18.5 for "Weeks to cure", and then click Parapet or press Escape.
- Right answer: a notice that it wasn't saved, as there is after Enter, Tab or Close. README.md says that what you type "is saved when you leave its field, even by Escape".
- What it did: it showed no notice. The job kept 4 weeks and had no flag, though 18 weeks already run into winter.

**6. A job doesn't go back up if its card was closed in between.**

- Input: move Survey the top to the Apse, close its card, click it again, and move it back to the West tower.
- Right answer: level 6, and €746,530. README.md says "It goes back up if the next change takes it to a higher bay", and nothing else was changed.
- What it did: it stayed at level 3, at €737,570. The owner may prefer to change that sentence.

### For the owner to decide

- **A pinch moves a job.** At 390 by 844, spreading two fingers, with the first on Repoint the belfry, didn't zoom. It moved the job from May 24 to Mar 22, 2027, and saved that. A swipe upward from a job opened its card, and didn't scroll the page.
- **A short mortar job is stretched when you mean to move it.** Give Aisle wall 2 weeks of work, and drag the middle of that work ten weeks to the right. It keeps its start, and has 12 weeks of work. With 3 weeks it moves.
- **A suggestion can change as it's clicked.** Type 10 for Parapet's weeks, and go straight to the button that says Jun 28, 2027. The job moves to Jul 3, 2028. That's the cheapest start for its new length, but it isn't the date that was offered.
- **The built page doesn't open from a folder.** It says "This page doesn't run from a file. Put it on a web server." SPEC.md and README.md say "with no server", which a foreman could take to mean that he needs none.
