# Notes

## Open questions about the spec
- **When has a trip left? Please decide before the first real trip.** We take it to be midnight
  after its first day, so that packs can be weighed that morning. But the gear is in other people's
  packs all that day, and rule 8 doesn't protect it yet. If Liv goes home ill that evening with the
  Bergs' stove, and her father switches off "Coming", nobody is ever reminded of the stove, and a
  leader can't give it back to her. He is warned. A heavier pack or loan, a lower limit, a withdrawn
  loan, "Start over" or a removal can lose it too, with no such warning. We suggest a button with
  which a leader says that they've set off. A time of departure would also do, or closing the lists
  the night before, which rules out changes that morning.
- **May a leader record who has gear, even over their limit, once the trip has left?** We take it
  that rule 1 still holds. So if a parent drives an unplaced canoe home, it can't be recorded, and
  nobody is reminded. The alternative is to keep "who has it" apart from "who carries it".
- **Is it acceptable that a lender can work out a hiker's room?** A parent who lends items of
  well-chosen weights can read it off their list after one sharing out (README.md). With a guess at
  the hiker's own pack, that gives the limit. It follows from placing by room and naming the carrier,
  so we take rule 5 to be about what's shown. Hiding carriers from lenders would only blur it, since
  "unplaced" tells much the same.
- **May a need be renamed after something has been lent for it?** We allow it, for typing mistakes.
  Its loans take the new name, so changing "Stove" to "Axe" tells the stove's lender to bring an axe
  of that weight. The alternative is to have the loans withdrawn first.
- **Does a limit include the hiker's own pack?** We take it that it does, so room is the limit less
  the own pack. A hiker whose limit or own pack hasn't been entered is given nothing.
- **May a lender know who carries their gear?** We take it that they must, to hand it over and get
  it back.
- **May the leader overrule the app?** We take it that they may move any item, within the limits.

## Who may see and do what
- **A visitor** can sign in or create an account, and sees nothing else.
- **A newcomer** sees nothing of the school until a leader makes them a parent in a family.
- **A parent** sees the trips, the gear lists, who lends what, and each family's names and phone
  number. For their own families, they say who is coming, enter what the packs weigh, lend gear, see
  the limits and the list of what to bring, carry and return, and tick off what has gone home.
- **A leader** keeps the families, plans trips, lists the gear, sets limits and shares the gear out.
  They see everything, and can do for any family what its parents can.
- **An admin** is a leader who also gives out roles.

## Rules that must always hold
1. Nobody is given shared gear that takes them over their limit.
2. The app places the heaviest item first, each with the hiker who has the most room left.
3. Gear that doesn't fit is listed as unplaced. It's never dropped from the list.
4. Two families can't both fill the last need for an item.
5. Only a leader and a hiker's own parents see that hiker's limit, or what their own pack weighs.
6. Only a leader changes the families, the trips and the gear lists, sets a limit, or hands out gear.
7. Only its own family or a leader changes a pack or a loan.
8. Once a trip has left, the app doesn't forget who has someone's gear until it's back home.

## Other rules that people will notice
- A trip's lists stay open through its first day, by Swedish time. After that it has left, and can't
  be edited or postponed. Gear can then only be ticked off, or moved by a leader within the limits.
- Every hiker starts out as coming on each trip that hasn't left.
- In a tie, the item that was lent first is placed first, with an adult before a child, and then by
  first name. An item isn't steered to its lender's own child.
- Gear is only placed when a leader asks. "Place the rest" keeps what has a carrier, and "Start
  over" doesn't. Nobody is mailed when their list changes.
- A lower limit, a heavier pack or staying home is never refused for the gear's sake. The hiker sheds
  the lightest item that's enough, or else their heaviest, until they're within their limit.
- An own pack that's over the limit by itself is saved, and shown as over.
- A loan whose weight goes up is always unplaced, so that a lender can't measure a child's room just
  by editing it.
- A parent is told who carries an item, or whether it's home, only if their family lends it or
  carries it. So a trip's "still to go home" counts only those for a parent, and all for a leader.
- A need can't be lowered below what's been lent. Removing it removes its loans.
- Gear that its own family carried doesn't have to be returned. For the rest, either family or a
  leader can tick it off, or take the tick back.
- Names are sorted by character, so Ä comes before Å.
- No two families have the same name. An account may be a parent in several.
- A family can only be removed after its hikers, and its loans go with it.
- Weights are typed in kg, with a comma or a point, or as in "450 g". They go up to 100 kg.
