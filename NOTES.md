# Notes

## Open questions about the spec
There are none.

## Who may see and do what
- **A visitor** can sign in or create an account, and sees nothing else.
- **A newcomer** sees nothing of the school until a leader makes them a parent in a family.
- **A parent** sees the trips, the gear lists, who lends what, and each family's names and phone
  number. For their own families, they say who is coming, enter what the packs weigh, lend gear, see
  the limits and the list of what to bring, carry and return, and tick off what has gone home.
- **A leader** keeps the families, plans trips, lists the gear, marks it "Adults only", sets limits,
  switches "Own gear first", shares the gear out, undoes a "Start over", says that a trip has set
  off, and records who took gear home. They see everything, and can do for any family what its
  parents can.
- **An admin** is a leader who also gives out roles.

## Rules that must always hold
1. Nobody is given gear to carry that takes them over their limit, which includes their own pack.
2. The app places adults-only items first and then the rest, each group heaviest first. Each goes to
   whoever has the most room left of those who may carry it. With "Own gear first", that's chosen
   among its lender's family, if one of them may carry it and has room.
3. A sharing out leaves an item unplaced only if nobody who may carry it has room. It's listed as
   unplaced, and never dropped from the list.
4. Two families can't both fill the last need for an item.
5. Only a leader and a hiker's own parents see that hiker's limit, or what their own pack weighs.
6. Only a leader changes the families, the trips and the gear lists, sets a limit, or hands out gear.
7. Only its own family or a leader changes a pack or a loan.
8. From the moment a trip has left, by the button or at midnight, the app doesn't forget who has
   someone's gear until it's back home.
9. A parent is told who has an item only if their own family lends it, carries it or has it.
10. What was lent doesn't become something else.
11. No child ever has adults-only gear in their pack, whatever is changed and in whatever order.
12. An undo changes nothing but who carries what, and only on its own trip.
13. After an undo, every loan is still listed, with its earlier carrier or as unplaced.
14. Whatever someone has typed can be read whole, on a phone and at a desk, and never makes the page
    wider than the screen.
15. Gear only becomes "Back home" when a person ticks it off.
16. An undo never gives back a loan that has got heavier since its "Start over". The one exception is
    a plan that an older release remembered without its weights, where such a loan goes back as any
    other does.

## Other rules that people will notice
- A trip has left once a leader presses "We've set off" on its first day, by Swedish time, or else
  at midnight after that day. The button asks first, says how many items have no carrier, and can't
  be undone. Pressing it for a trip that has left changes nothing.
- A trip that has left can't be edited or postponed, and its lists are closed. Reminders and ticks
  begin, and only a leader can change who has an item.
- Once a trip has left, a leader may record that any family has any item that isn't ticked off,
  whatever it weighs. It's then in nobody's pack, and isn't unplaced. That family takes the carrier's
  place until the leader names another, or moves the item to a hiker who has room.
- A hiker's room is their limit less their own pack. If either hasn't been entered, they're given
  nothing.
- A leader may move any item, within the limits. Moving an adults-only item to a child is refused,
  saying why, even after the trip has left. Any family may be recorded as having it.
- "Adults only" is a mark on a need, and "Own gear first" is a switch on a trip. Both start off, can
  be changed until the trip leaves, and are copied when a trip is planned from an earlier one.
- "Own gear first" decides each item at its turn, and saves no room for a family's own gear.
- Everyone sees the mark on the gear list, and beside each such item in the plan and the families'
  lists, on paper too.
- Marking a need unplaces those of its loans that children carry, and tells the leader how many.
  Removing the mark moves nothing, and nor does the switch.
- Changing an adult to a child is never refused for the gear's sake. On trips that haven't left,
  their adults-only items become unplaced. On those that have, the items are recorded as being with
  their family, even if they're ticked off, and ticks stay as they were. Changing back moves nothing.
- Removing a hiker does the same with all that they carry, and the question before it says so. It's
  refused while they carry gear that's owed.
- An adults-only item that has no carrier and fits no adult is shown to the leader with "No adult has
  room", in place of "Doesn't fit".
- Until a trip leaves, the leader's plan shows "To hand over", which is how many items are carried by
  a family other than their lender's. Parents don't see it.
- Every hiker starts out as coming on each trip that hasn't left.
- In a tie, the item that was lent first is placed first, with an adult before a child, and then by
  first name.
- Gear is only placed when a leader asks. "Place the rest" keeps what has a carrier, and "Start
  over" doesn't. Nobody is mailed when their list changes.
- "Undo start over" is offered to every leader from a "Start over" until it's used or the trip leaves,
  and is refused at other times. Another "Start over" replaces the plan that's remembered, and "Place
  the rest" doesn't. A trip that's planned from an earlier one has nothing to undo.
- An undo asks first, and gives each item back to whoever carried it just before the latest "Start
  over", whatever has been moved since. What had no carrier then, or has been lent since, is unplaced.
  The leader is told how many items changed carrier, counting those that gained or lost one.
- An undo is never refused for the gear's sake. An item is unplaced if its earlier carrier has been
  removed, is staying home, or is a child and it's now adults only. A hiker who no longer has room for
  the rest sheds gear as they would for a lower limit.
- An undo also leaves unplaced a loan that weighs more than it did at the "Start over", even if it
  would fit or has been placed since. It takes no room from the others. One that weighs the same again,
  or less, goes back as usual.
- A lower limit, a heavier pack or staying home is never refused for the gear's sake. The hiker sheds
  the lightest item that's enough, or else their heaviest, until they're within their limit.
- An own pack that's over the limit by itself is saved, and shown as over.
- A loan whose weight goes up is always unplaced, so that a lender can't measure a child's room just
  by editing it.
- A lender is told who carries their gear. What they can work out from that about a hiker's room is
  acceptable, so long as README.md says it.
- So is what a parent can work out from "Adults only" and "Own gear first", such as who has the axe.
- Rule 9 covers whether an item is home too. So a trip's "still to go home" counts only their own
  families' part for a parent, and everything for a leader.
- A need can't be lowered below what's been lent. Removing it removes its loans.
- A need that has loans can't be renamed, even to mend its spelling, until they're withdrawn.
- Gear that its own family carried or has doesn't have to be returned. For the rest, either family
  or a leader can tick it off, or take the tick back.
- Each family's printed list begins a new sheet, and gives the trip's message once, at the top. One
  with two hikers, two loans and two items to carry fits on a sheet of A4.
- A longer list runs on, and each of its sheets names the family, the trip and the date. No item is
  split between sheets, and no heading is left alone at the foot of one.
- Families and hikers are listed by name, with a trip's adults before its children. Å, Ä and Ö follow
  Z in that order, whatever their case, and É counts as E. A tie for gear goes by the same order.
- Other accented letters come between Z and Å. A table that's sorted by a column of names puts them
  where English would.
- No two families have the same name. An account may be a parent in several.
- A family can only be removed after its hikers, and not while it owes gear or is owed any. Its loans
  go with it, and what it has given back stays ticked off.
- Weights are typed in kg, with a comma or a point, or as in "450 g". They go up to 100 kg.
