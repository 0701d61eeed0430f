# Reviews

## 2027-01-09, at b9deff8
Two small bugs. I found no way to overload a hiker, overfill a need or be shown another family's limit.

### What I tried
- **The built server,** with 31 families, 66 hikers and 80 loans full of ties. Its plans matched a separate model, with marks, and with "Own gear first" off and on. Also 30 loans racing for the last need, calls with no account, and a kill and restart.
- **Chromium,** at desk and phone width: printing to A4, light and dark, the menus for moving gear, typing in a sorted and paged table of limits, and random steps as a leader and a parent.
- **Scenes:** saves that are slow, lost or offline, odd weights and dates, an undo after a heavier loan, removals after setting off, a leader who is demoted with a page open, and inviting or joining twice.

### Bugs
**1. Removing a hiker during a trip marks their family's own gear as "Back home", for good.**
- *Input:* Nils Berg carries the Bergs' saw. The leader presses "We've set off". The same day, they remove Nils under Families, and accept the question, which says "Their limits are erased, and their gear is unplaced."
- *Right:* the saw is unplaced, as the question says, or is with the Bergs. Nobody has ticked it off, so by NOTES.md a leader can still record who has it, as when it stays in the forest with the Eks.
- *Seen:* while the trip is "In the forest", the Bergs' list says "Back home". The saw is on neither "Who carries" nor "Going home", though it's counted in "Placed 1 of 1". A request to record that the Eks have it is refused with "That has already gone home.", and one to take the tick back with "Nobody is listed as carrying that." So nobody can be reminded of it.

**2. An ordinary family's printed list runs onto a second sheet that doesn't say whose it is.**
- *Input:* the first family lends two items, and has two hikers who each carry one item of another family's. Each item has a label, each lender a phone number, and the trip a message of one line. The leader prints "Every family" from Chromium, on A4.
- *Right:* NOTES.md gives each family its own sheet, with the trip's name and date. If a list needs two, the leader has to be able to tell whose the second is.
- *Seen:* the first sheet ends with the heading "Give back afterward" and nothing under it. The two items to give back are alone on the next, with no family, trip or heading. The 31 families' lists took 53 sheets.

### For the owner to decide
The program does what README.md or NOTES.md says in the first six, but each could hurt someone.
- **Gear can be forgotten on the first day.** Nobody pressed "We've set off", and that evening Liv's parent changed her pack from 3 kg to 4 kg. With no warning, the Bergs' stove came off her, and they were never reminded of it.
- **A trip that's rained off still leaves at midnight,** unless its date is changed by then. It can't be postponed afterward, families are reminded to return gear that never left home, and it can't be deleted until that's all ticked off.
- **A second "Start over" loses the hand-made plan, even if it changes nothing.** The first one's reply was lost, and the page said that it might not have been saved. The leader pressed it again once the network was back, and the undo then brought back only the app's own plan.
- **An undo can unplace one family's gear because another's got heavier.** Liv had the Eks' axe and the Bergs' saw. After a "Start over", the Eks changed the axe from 1 kg to 1.8 kg. The undo gave her the axe and left the saw unplaced. This is the second open question in NOTES.md.
- **A borrower can end the lender's reminder.** When the Eks ticked off the Bergs' stove, it left the Bergs' first screen, and nothing asked them whether they had it.
- **A lender can measure a child's room.** README.md's seven loans gave Liv's 4.3 kg exactly. NOTES.md accepts that, though SPEC.md keeps limits private.
- **A row can leave the table of limits while it's being filled in.** With more than 25 hikers, sorted by "Limit", saving a limit can move its row to another page. An own pack that's typed next, after Tab, goes nowhere.
