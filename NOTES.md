# Notes

## Open questions about the spec
There are none.

## Rules that must always hold
1. Nobody is given gear to carry that takes them over their limit, which includes their own pack.
2. The app places adults-only items first and then the rest, each group heaviest first. Each goes to
   whoever has the most room left of those who may carry it. With "Own gear first", that's chosen
   among its lender's family, if one of them may carry it and has room.
3. A sharing out leaves an item unplaced only if nobody who may carry it has room. It's listed as
   unplaced, and never dropped from the list.
4. Two families can't both fill the last need for an item.
5. Only a leader and a hiker's own parents see that hiker's limit, or what their own pack weighs.
   What others can work out from the plan is acceptable, so long as README.md says it.
6. Only a leader changes the families, the trips and the gear lists, sets a limit, or hands out gear.
7. Only its own family or a leader changes a pack or a loan.
8. From the moment a trip has left, by the button or at midnight, the app doesn't forget who has
   someone's gear until it's back home. Gear only becomes "Back home" when a person ticks it off.
9. A parent is told who has an item, and whether it's home, only if their own family lends it,
   carries it or has it. So for a parent, "still to go home" counts only those items.
10. What was lent doesn't become something else.
11. No child ever has adults-only gear in their pack, whatever is changed and in whatever order.
12. An undo changes nothing but who carries what, and only on its own trip. Every loan is still
    listed, with its earlier carrier or as unplaced. One that weighs more than it did at the "Start
    over" never goes back, unless an older release remembered the plan without its weights.
13. Whatever someone has typed can be read whole, on a phone and at a desk, and never makes the page
    wider than the screen.

## Other rules that people will notice
### People
- A visitor can only sign in or create an account. A parent sees the trips, the gear lists, who lends
  what, and each family's names and phone number. Only an admin gives out roles.
- No two families have the same name. An account may be a parent in several.
- A family can only be removed after its hikers. Its loans go with it, and what it has given back
  stays ticked off. The question before removing a hiker says what becomes of their gear.
- Changing an adult to a child is never refused for the gear's sake. Their adults-only items go as a
  removed hiker's gear does, even if they're ticked off. Changing back moves nothing.
- Families and hikers are listed by name, with a trip's adults before its children. Case doesn't
  count, É counts as E, and Å, Ä and Ö come last, in that order.

### Trips, needs and loans
- Every hiker starts out as coming on each trip that hasn't left. "Adults only" and "Own gear first"
  start off.
- A trip that's planned from an earlier one copies its gear list with the marks, its limits and "Own
  gear first". It has no loans, no pack weights and nothing to undo.
- A need can't be lowered below what's been lent. Removing it removes its loans.
- "Adults only" is shown beside each such item in the plan and the families' lists, on paper too.
  Marking a need tells the leader how many items lost their carrier.
- Weights are typed in kg, with a comma or a point, or as in "450 g". They go up to 100 kg.

### Who carries what
- A hiker whose limit or own pack hasn't been entered is given nothing. An own pack that's over the
  limit by itself is saved, and shown as over.
- Gear is only placed when a leader asks, and nobody is mailed when their list changes. Nothing is
  called unplaced until the trip's gear has first been shared out.
- In a tie, the item that was lent first is placed first, with the hiker who is listed first.
- "Own gear first" decides each item at its turn, and saves no room for a family's own gear.
- A move by hand that would break rule 1 or 11 is refused, saying why. An item with no carrier that
  fits nobody is shown with "Doesn't fit", or with "No adult has room" if it's for adults only.
- Until a trip leaves, a leader is shown "To hand over", which is how many items are carried by a
  family other than their lender's.
- A lower limit, a heavier pack or staying home is never refused for the gear's sake. The hiker sheds
  the lightest item that's enough, or else their heaviest, until they're within their limit. In a
  tie, the one that was lent first goes.
- A loan whose weight goes up is always unplaced, so that a lender can't measure a child's room just
  by editing it.
- Any leader may undo a "Start over", and is asked first. Moves made since are undone too, and the
  leader is told how many items changed, gained or lost a carrier. What may not go back takes no
  room, and a hiker who has too little for the rest sheds gear as for a lower limit.

### Once a trip has left
- "We've set off" is offered on a trip's first day, by Swedish time. It asks first, and says how many
  items have no carrier. Pressing it for a trip that has left changes nothing.
- The trip can't be edited, and only a leader can change who has an item. They may record that any
  family has any item that isn't ticked off, whatever it weighs and even if it's for adults only.
  It isn't unplaced then, and that family takes the carrier's place until it's moved again.
- Gear that its own family carried or has doesn't have to be returned. For the rest, either family
  or a leader can tick it off, or take the tick back.

### On paper
- Each family's list begins a new sheet, and gives the trip's message once, at the top. One with two
  hikers, two loans and two items to carry fits on a sheet of A4.
- A longer list runs on, and each of its sheets names the family, the trip and the date. No item is
  split between sheets, and no heading is left alone at the foot of one.
