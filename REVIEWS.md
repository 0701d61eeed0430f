# Reviews

## 2027-01-09, at b9deff8
Two small bugs. I found no way to overload a hiker, overfill a need or be shown another family's limit.

### What I tried
- **The built server,** with 31 families, 66 hikers and 80 loans full of ties. Its plans matched a separate model, with marks, and with "Own gear first" off and on. Also 30 loans racing for the last need, calls with no account, and a kill and restart.
- **Chromium,** at desk and phone width: printing to A4, light and dark, the menus for moving gear, typing in a sorted and paged table of limits, and random steps as a leader and a parent.
- **Scenes:** saves that are slow, lost or offline, odd weights and dates, an undo after a heavier loan, removals after setting off, a leader who is demoted with a page open, and inviting or joining twice.

### Bugs
**1. Removing a hiker during a trip marks their family's own gear as "Back home", for good.**
- *Input:* Nils Berg carries the Bergs' saw. The leader presses "We've set off". The same day, they remove Nils under Families, and accept the question, which says "Their limits are erased, and their gear is unplaced."
- *Right:* the saw is unplaced, as the question says, or is with the Bergs. Nobody has ticked it off, so by NOTES.md a leader can still record who has it, as when it stays in the forest with the Eks.
- *Seen:* while the trip is "In the forest", the Bergs' list says "Back home". The saw is on neither "Who carries" nor "Going home", though it's counted in "Placed 1 of 1". A request to record that the Eks have it is refused with "That has already gone home.", and one to take the tick back with "Nobody is listed as carrying that." So nobody can be reminded of it.

**2. An ordinary family's printed list runs onto a second sheet that doesn't say whose it is.**
- *Input:* the first family lends two items, and has two hikers who each carry one item of another family's. Each item has a label, each lender a phone number, and the trip a message of one line. The leader prints "Every family" from Chromium, on A4.
- *Right:* NOTES.md gives each family its own sheet, with the trip's name and date. If a list needs two, the leader has to be able to tell whose the second is.
- *Seen:* the first sheet ends with the heading "Give back afterward" and nothing under it. The two items to give back are alone on the next, with no family, trip or heading. The 31 families' lists took 53 sheets.

### For the owner to decide
The program does what README.md or NOTES.md says in the first six, but each could hurt someone.
- **Gear can be forgotten on the first day.** Nobody pressed "We've set off", and that evening Liv's parent changed her pack from 3 kg to 4 kg. With no warning, the Bergs' stove came off her, and they were never reminded of it.
- **A trip that's rained off still leaves at midnight,** unless its date is changed by then. It can't be postponed afterward, families are reminded to return gear that never left home, and it can't be deleted until that's all ticked off.
- **A second "Start over" loses the hand-made plan, even if it changes nothing.** The first one's reply was lost, and the page said that it might not have been saved. The leader pressed it again once the network was back, and the undo then brought back only the app's own plan.
- **An undo can unplace one family's gear because another's got heavier.** Liv had the Eks' axe and the Bergs' saw. After a "Start over", the Eks changed the axe from 1 kg to 1.8 kg. The undo gave her the axe and left the saw unplaced. This is the second open question in NOTES.md.
- **A borrower can end the lender's reminder.** When the Eks ticked off the Bergs' stove, it left the Bergs' first screen, and nothing asked them whether they had it.
- **A lender can measure a child's room.** README.md's seven loans gave Liv's 4.3 kg exactly. NOTES.md accepts that, though SPEC.md keeps limits private.
- **A row can leave the table of limits while it's being filled in.** With more than 25 hikers, sorted by "Limit", saving a limit can move its row to another page. An own pack that's typed next, after Tab, goes nowhere.

## 2027-01-09, at 1c9d29e
A second look, at what the review above left out. Four small bugs, all in how text is shown or compared. I found no wrong plan and no lost saved data. No code has changed since that review, so its two bugs stand.

### What I tried
- **The built server:** upgrading data from each of the three earlier saved layouts, with a page left open. Also a data file cut short, which it refuses, a mail relay that's down across a restart, a new ADMIN_EMAIL, and 200 hikers with 500 loans and 101 trips, where no step took a second.
- **Chromium,** at desk and phone width: long names, labels, addresses and messages, double clicks, Back and Forward between trips, and two leaders editing one family's parents. Also signing out in another tab, and a parent who is disabled or taken out of their family with a page open.
- **Scenes:** a newcomer's screen, pages left open past midnight or offline, leaving a weight half typed, a leader and a parent changing one weight, searching the limits, and a plan made wholly by hand.

### Bugs
**1. On a phone, a leader can't see whose account they're letting into a family.**
- *Input:* katarina.lindqvist1982@hotmail.com and katarina.lindqvist1982@hotline.example both join as "Katarina Lindqvist". The leader opens Families on a screen 390 px wide.
- *Right:* "Waiting for a family" shows each whole address. Anyone can join under any name, so only the address tells a parent from a stranger, and the choice gives away a child's limit.
- *Seen:* both rows read "Katarina Lindqvist, katarina.lindqvist1982@hot…". Choosing Berg for the second asked nothing, and that account could then read Nils's limit. Addresses are cut from about 30 characters. They're whole under Accounts.

**2. "How to recognize it" is cut off on the screen, for the family that has to recognize it.**
- *Input:* the Eks lend a stove with the label "Green bag marked Ek, with two pots, a pan and a grip", which is 52 of the 100 characters allowed. Nils Berg carries it.
- *Right:* the Bergs can read the whole label on their list.
- *Seen:* it ends in "…" on Gear and in both places on their Packing list, at 390 px and at 1440 px. Pointing at it shows no more. It's only whole on paper, and under "Going home" once the trip has left. In the reminders on a phone, the trip name "Tyresta nationalpark, Stensjöns lägerplats" hid the label altogether.

**3. A map link in a trip's message pushes that trip's screens off the side of a phone.**
- *Input:* the message is `Meet here: https://www.google.com/maps/place/Tyresta+nationalpark/@59.1689,18.2367,14z`. The leader opens the trip at 390 px, in Chromium's phone mode, and presses "We've set off".
- *Right:* the link wraps, and the page fits the screen.
- *Seen:* the page is 574 px wide. The question and its button "Yes, we've left" are cut off by the screen's edge, and the bar with Trips and Families is out of sight. A link of 161 characters made every tab 1,242 px wide, for parents too.

**4. A stray space in a family's name defeats the order of names, and the rule that no two are alike.**
- *Input:* with Berg and Ek there, the leader adds " Öst" with a space before it, "van Dijk", and `van  Dijk` with two spaces.
- *Right:* by NOTES.md, Öst is last, and the second van Dijk is refused, as "Berg " is.
- *Seen:* Families reads Öst, Berg, Ek, van Dijk, van Dijk, with no sign of the spaces.

### For the owner to decide
None of these breaks a rule in README.md or NOTES.md, but each could hurt someone.
- **The trip can leave without its stove, while the plan looks complete.** The Bergs withdrew the only stove on the first morning. "Who carries" then said "Shared out" and "Placed 3 of 3", and "We've set off" said "0 items have no carrier". Neither says that a need is unfilled, and nobody is mailed.
- **A typing slip takes a child's gear off for good.** A parent typed 35 for an own pack of 3,5 kg. It was saved with no question, and correcting it at once left the stove unplaced. Staying home has the same effect, and asks first.
- **An own pack that's typed isn't saved until Enter is pressed or the field is left,** and there's no Save button. A parent typed 4 kg over Liv's 3 kg, and put the page away. She kept the 1.5 kg stove, which with that pack is 0.5 kg over her limit. They were only told when they next opened the trip.
- **A plan that's made wholly by hand never tells a lender that their gear is unplaced.** The leader placed gear from the menus, and never pressed "Share out the gear". The Eks' canoe fitted nobody, and their list still said "Not shared out yet" after the trip was home.
