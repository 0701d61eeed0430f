# Who Carries the Stove

This web app divides a forest school's shared camping gear by what each hiker can carry, and gets it all home again.

A leader lists the gear and sets each hiker's limit. Parents say what they can lend and what their child's own pack weighs. The app places the heaviest items first, each with whoever has the most room left, and lists what doesn't fit. Each family gets a list of what to bring, carry and give back, and is reminded until everything is home. [NOTES.md](NOTES.md) has the finer rules.

## A first trip
You need Stet, and Node 22.15 or later. Start the server from this folder:

    ADMIN_EMAIL=you@example.com ADMIN_PASSWORD=pine-cone-kettle stet run --watch

Open http://127.0.0.1:8081 and sign in with that address and password. The admin is a leader and can act for any family, so you can do all of this alone.

1. Under **Families**, press **Add a family** and save Berg. Press **Add a hiker** and save Nils. Add the family Ek and their child Liv in the same way.
2. Under **Trips**, press **Plan a trip**. Call it Tyresta, make today in Sweden its first day, and press **Save**.
3. Under **Gear**, type Tent and press **Add to the list**. Press **We can lend one**, enter 2.5 kg, choose Ek and press **Lend it**. In the same way, add a Stove of 1.5 kg, lent by Berg.
4. Under **Limits**, give Nils a limit of 8 kg and an own pack of 4 kg, and give Liv 5 kg and 3 kg. Press Enter after each.
5. Under **Who carries**, press **Share out the gear**. Nils has the most room, so he gets the tent, and carries "6.5 kg of 8 kg". Liv then has the most, so she gets the stove.
6. Under **Packing list**, choose Berg. They bring the stove "For Liv Ek to carry", Nils carries the tent, and afterward they give back "Tent to Ek". **Print** puts the list on paper.
7. Press **We've set off** and then **Yes, we've left**. That closes the lists and begins the reminders.
8. Under **Going home**, tick **Returned** for both items. The packing lists now say "Back home".

Parents create their own accounts or are invited under **Accounts**, and see nothing until a leader puts them in a family. Their reminders are on their first screen. Until mail is set up, the server prints it. Any admin can demote or disable the others.

## Changing the plan
The menu beside an item moves it to another hiker. Once the trip has left, it can also record that **A family has it**, as when it goes home in their car.

Until then, **Place the rest** places what has no carrier, **Start over** shares everything out again, and **Undo start over** brings back the plan from before that. **Mark as adults only**, in a need's menu, keeps that gear off children. **Own gear first** gives each item to its lender's family if they can carry it.

## What to watch for
**If nobody presses "We've set off", the trip only leaves at midnight after its first day, and until then who has an item can be forgotten.** Staying home takes gear off its carrier, after a warning. So can a heavier pack or loan, a lower limit, a withdrawn loan, "Start over" or undoing it, a new "Adults only" mark, changing an adult to a child or a removal, with no such warning. Once the trip has left, a leader can record who has it, if the loan is still there.

- "Who carries" and "We've set off" don't say that a need is unfilled, so look under "Gear" before you leave.
- A typed own pack isn't saved until Enter is pressed or the field is left. A slip such as 35 for 3.5 sheds gear, and correcting it doesn't bring the gear back.
- A second "Start over" loses the hand-made plan, since an undo goes back only one step.
- A trip that's rained off still leaves at midnight, unless its date is changed by then.
- A stray space in a family's name upsets the order of names, and lets two names look alike.

## What another family can learn about a hiker
They're never shown the hiker's limit, what their own pack weighs, or their room, which is the one less the other. Nor are they told who has gear that they don't lend, carry or have, or whether it's home.

They are told who carries what they lent, and which loans are unplaced. That gives room away, which the school accepts. With no marks and "Own gear first" off:
- Whoever carries their item had room for it. If the app placed it, that hiker had no less room left than their own child. If an item is left unplaced by a sharing out, nobody had room for it.
- If the app gives their own child an item, nobody had more room left. A parent chooses what that child's pack is said to weigh, so they can test a figure at each sharing out without lending anything.
- **A lender who chooses the weights can measure a hiker's room.** Lend 6.4, 3.2, 1.6, 0.8, 0.4, 0.2 and 0.1 kg on a trip where one other hiker has room, and one sharing out gives that hiker exactly their 4.3 kg. More hikers blur this, and each new sharing out sharpens it. It takes a leader to share out, and the leader sees those loans.
- If their item comes off a hiker's back, they can guess that the hiker's room shrank, or that the hiker is staying home.

Everyone sees which gear is marked **"Adults only"**, and which hikers are adults. For that gear, the points above are about the adults alone, and a parent can work out more:
- **If only one adult is coming, that adult has the axe,** and every other marked item that's placed, whoever lent it. They had room for all of those together, and not for one that a sharing out left unplaced. With several adults, it's one of them. The app doesn't say who is coming, but parents often know.
- A lender of marked gear can measure an adult's room as above, and the children don't blur it.
- The loans that become unplaced when a need is marked were with children, and those that stay placed are with adults. Those that become unplaced when an adult is changed to a child were with that hiker.

**"Own gear first"** isn't shown to parents, but it's no secret, since it's sent to their page. While it's on:
- Another family's placed item is probably with that family, and with a known hiker if they only have one who may carry it.
- If the app gives a parent's hiker another family's item, nobody in that family who may carry it had room left for it. For a family with one hiker, that's an upper bound on their room.
- An item that goes to its lender's own family says nothing about anyone else's room. For those that go to another, the points above still hold.

Parents aren't sent the plan that's remembered for **"Undo start over"**, or told that there is one, but they may remember their own part of it:
- If their item goes back, that hiker still has room for it. That doesn't say who has the most.
- If it's left unplaced and hasn't got heavier, they can guess that the hiker's room shrank, or that the hiker isn't coming.
- A loan that has got heavier never goes back, so it tells its lender nothing about the hiker's room. The exception is a plan that an older release remembered, which has no weights.

Of a hiker's figures, the plan goes by room alone, so it doesn't tell a 5 kg limit with a 3 kg pack from a 9 kg limit with a 7 kg one. But the limit is at least the room, and someone who knows what the pack weighs can add the two.

## What's proved, and what's only tested
The proofs are about the server, and go by the limits and weights as they were saved. They trust Stet's store and sign-in, and most say what a request does if it's accepted. A rule that *always* holds is proved of every change, even one that's added later, and is also checked before each is saved. Each rule below is proved, apart from what's said to be only tested or checked.

**Limits.** Shared gear always leaves a hiker within their limit, counting their own pack, and one who is staying home carries none. That assumes that a loan weighs something. Refusing one that doesn't, and which items a hiker sheds, are only tested.

**Needs.** There are always at most as many loans as are needed, so two families can't both fill the last need. A loan always keeps its need, and that need keeps its name.

**Adults only.** Marked gear is always off children's backs. A new mark, or changing an adult to a child, moves only the gear that it has to. Removing a mark or switching "Own gear first" moves nothing. Neither the mark nor the switch can be changed once the trip has left.

**Sharing out.** It keeps every loan, leaves other trips alone, and leaves an item unplaced only if nobody who may carry it has room. "Place the rest" moves nothing that has a carrier. The step that places and saves the gear follows rule 2 in NOTES.md, and a leader's plan lists every loan with whoever has it. That the buttons give that step all of the hikers at once, how ties are broken, and the families' lists are only tested.

**Undoing.** "Start over" remembers who carried each item and what it weighed. A leader's undo is accepted just when there's such a plan and the trip hasn't left. It uses the plan up, and changes nothing else but that trip's carriers. An item goes back unless it had no carrier, it has got heavier, or its hiker has gone, may not carry it or has no room left. Then it's unplaced. A plan that an older release saved has no weights to compare. That a leader's other edits leave the plan alone is only tested.

**Getting gear home.** A trip can't set off before its first day, and setting off changes no loan. A trip that has left always stays so, and only then can gear be with a family and in nobody's pack. From then on, gear is always with a hiker or a family for as long as it's owed, and its trip, that hiker and the two families can't be removed. A removed hiker's gear is with their family if the trip has left, and is otherwise unplaced. A change to a tick always leaves the rest of the school alone, so no removal or move makes anything "Back home". Which gear is owed, the reminders, and that a tick changes just the item that was asked for are only tested.

**Who may change what.** It's always a leader who sets a limit, hands out gear, or changes a family, a hiker, a trip or a need. A parent always leaves other families' packs and loans alone, except that an item which their own family carries or has may lose its carrier or change its tick. That only a leader sets someone else's name is checked on every change, and not proved.

**Privacy.** While who carries what stays the same, a hiker's limit, their pack's weight and whether they're coming make no difference to another family's replies from the seven queries in src/privacy.stet. How long a reply takes isn't covered. None of a parent's six requests about packs, loans and ticks reads another family's figures. A parent's plan and reminders list only what their own family lends, carries or has. It's only tested that no other reply says who has an item, and that a whole trip gives away no more than the section above says.

These proofs rest on four checks, which panic and save nothing if they fail. A need has no loans when it's copied or removed, and a hiker carries nothing on a trip when they join it or are removed from it. That those checks pass is only tested. Data that another release saved isn't covered, though its limits, needs, marks and loads are checked when the server starts.

**Take everything else as only tested.** That includes accepting valid requests, reading a typed weight, the counts that are shown, copying a trip, dates, the order of names, who is a parent in a family, accounts, races, crashes and the whole page. src/season.tests plays drawn seasons and compares the server with the plain school in src/model.tests. Layout and printing are measured in Chromium alone, which the tests need. A browser that doesn't repeat a table's header on paper would name a family only on its first sheet.

## Changing the code
Start in src/ with rows.stet (what's saved), state.stet and rules.stet (what every change is held to), access.stet (who may see what) and placing.stet (who carries what). The screens are in site/src/, and [AGENTS.md](AGENTS.md) has the conventions. To check a change, run `stet prove --thorough` and `stet test --thorough --scripts`. After changing a saved type, run `stet accept`.

The page uses Stet's look, icons, avatar, data_table, dialog, toasts, tabs, menus, tooltips and MultiSelect. It leaves these parts:
- data_table's grid, for the limits. A field in each row suits a phone, and asks what to keep if two people change it at once.
- extra/sortable, for moving gear. A pack's items have no order, and a menu can show who has room.

## Putting it online
Stet's pages are experimental, and `stet doc KNOWN.pages` lists their known bugs.

For a hosting service, run `stet release --verify --target x86_64-linux-gnu` and then `stet deploy docker`, which adds a Dockerfile and out/backup. Ship everything in out/, and give it these settings. `stet doc DEPLOY BACKUPS` has the rest.
- HOST=0.0.0.0 serves other machines, and PORT is 8080 by default. HOSTS lists the names that people call it by, separated by commas, such as notes.example.com or a router's nas.lan or nas.fritz.box. The server refuses any other, apart from an address or a local name such as localhost.
- STET_BEHIND_PROXY=https says that a proxy in front of it handles TLS. With no proxy, as on a local network, set it to `none`. Passwords and cookies then travel unencrypted.
- DATA is the folder that it saves in, which has to be on a disk that lasts. After the first start, set DATA_THERE=1, so that it won't start empty if that disk is missing. Back it up with `out/backup --from FOLDER --to NEW_FOLDER`, and never with cp. Do that before an upgrade too, since an earlier release may refuse what a later one saved.
- ADMIN_EMAIL and ADMIN_PASSWORD add an admin. Use an address that's yours, since its mail can reset the password. If no admin can sign in, a new address adds another.
- SMTP is the mail relay's HOST:PORT, and SMTP_LOGIN is user:password@HOST if it needs a login. MAIL_FROM is the sender's address, and SITE_URL is where a mail's links lead.
