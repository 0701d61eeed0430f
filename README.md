# Who Carries the Stove

A forest school divides its shared camping gear by what each hiker can carry, and gets it all home again.

A leader lists the gear and sets each hiker's limit. Parents say what they can lend and what their child's own pack weighs. The app places the heaviest items first, each with whoever has the most room left, and lists what doesn't fit. Each family gets a list, which prints, of what to bring, carry and give back, and is reminded until everything is home. [NOTES.md](NOTES.md) has the rules.

Until a trip leaves, a leader has two controls over who gets what. **"Adults only"**, in a need's menu on the gear list, keeps that gear off children and has it placed before the rest. **"Own gear first"**, beside the buttons for sharing out, gives an item to its lender's own family if one of them may carry it and has room. "To hand over" counts the items that another family carries, so that plans can be compared.

If a new plan is worse, **"Undo start over"** brings back the one from just before the latest "Start over", with the moves that had been made by hand. It goes back one step, and is offered until it's used or the trip leaves. The limits and the marks still hold, so an item that its earlier carrier can no longer take is left unplaced. So is a loan that has got heavier.

On a trip's first day, a leader presses "We've set off", which closes the lists and begins the reminders. From then on, under "Who carries", they can also record that a family has an item, as when it goes home in their car. If a hiker is removed, what they carried is recorded as being with their family.

**If nobody presses the button, the trip only leaves at midnight, and until then who has an item can be forgotten.** Staying home takes gear off its carrier, after a warning. So can a heavier pack or loan, a lower limit, a withdrawn loan, "Start over" or undoing it, a new "Adults only" mark, changing an adult to a child or a removal, with no such warning. Once the trip has left, a leader can record who has it, if the loan is still there.

## Starting it
You need Stet, and Node 22.15 or later.

    ADMIN_EMAIL=you@example.com ADMIN_PASSWORD=… stet run --watch

Open http://127.0.0.1:8081 and sign in as that admin, who is also a leader. Add the families, and plan a trip. Parents create their own accounts or are invited under Accounts, and see nothing until you put them in a family. Until mail is set up, the server prints it. Any admin can demote or disable the others.

To check a change, run `stet prove --thorough` and `stet test --thorough --scripts`. After changing a saved type, run `stet accept`.

## What another family can learn about a hiker
They're never shown the hiker's limit, what their own pack weighs, or their room, which is the one less the other. Nor are they told who has gear that they don't lend, carry or have, or whether it's home.

They are told who carries what they lent, and which loans are unplaced. That gives room away, which the school accepts. With no marks and "Own gear first" off:
- Whoever carries their item had room for it. If the app placed it, that hiker had no less room left than their own child. If an item is left unplaced by a sharing out, nobody had room for it.
- If the app gives their own child an item, nobody had more room left. A parent chooses what that child's pack is said to weigh, so they can test a figure at each sharing out without lending anything.
- **A lender who chooses the weights can measure a hiker's room.** Lend 6.4, 3.2, 1.6, 0.8, 0.4, 0.2 and 0.1 kg on a trip where one other hiker has room, and one sharing out gives that hiker exactly their 4.3 kg. More hikers blur this, and each new sharing out sharpens it. It takes a leader to share out, and the leader sees those loans.
- If their item comes off a hiker's back, they can guess that the hiker's room shrank, or that the hiker is staying home.

Everyone sees which gear is marked **"Adults only"**, and which hikers are adults. For that gear, the points above are about the adults alone, and a parent can work out more:
- **If only one adult is coming, that adult has the axe,** and every other marked item that's placed, whoever lent it. They had room for all of those together, and not for one that a sharing out left unplaced. With several adults, it's one of them. The app doesn't say who is coming, but parents often know.
- A lender of marked gear can measure an adult's room as above, and the children don't blur it.
- The loans that become unplaced when a need is marked were with children, and those that stay placed are with adults. Those that become unplaced when an adult is changed to a child were with that hiker.

**"Own gear first"** isn't shown to parents, but it's no secret, since it's sent to their page. While it's on:
- Another family's placed item is probably with that family, and with a known hiker if they only have one who may carry it.
- If the app gives a parent's hiker another family's item, nobody in that family who may carry it had room left for it. For a family with one hiker, that's an upper bound on their room.
- An item that goes to its lender's own family says nothing about anyone else's room. For those that go to another, the points above still hold.

Parents aren't sent the plan that's remembered for **"Undo start over"**, or told that there is one, but they may remember their own part of it:
- If their item goes back, that hiker still has room for it. That doesn't say who has the most.
- If it's left unplaced and hasn't got heavier, they can guess that the hiker's room shrank, or that the hiker isn't coming.
- A loan that has got heavier never goes back, so it tells its lender nothing about the hiker's room. The exception is a plan that an older release remembered, which has no weights.

Of a hiker's figures, the plan goes by room alone, so it doesn't tell a 5 kg limit with a 3 kg pack from a 9 kg limit with a 7 kg one. But the limit is at least the room, and someone who knows what the pack weighs can add the two.

## What's proved, and what isn't
The proofs are about the server. They trust Stet's store to keep the data, and its sign-in to say who is calling. Most say what a request does if it's accepted, and not that it will be. They go by the limits and weights as they were saved.

So these are only tested, for all the rules below:
- That valid requests are accepted, and that a limit or a weight is read and saved as it was typed.
- Every count that's shown, such as "To hand over", or how many items didn't fit, have no carrier or changed carrier.
- Working out the date in Sweden, and looking up who is a parent in a family.

**Proved of every change,** including any that's added later. Each is also checked before a change is saved.
- Nobody is given gear that takes them over their limit, counting their own pack, and a hiker who is staying home carries none. A loan that weighed nothing would escape this, and refusing one is only tested.
- The load that's recorded for a hiker is the weight of their gear.
- No child has adults-only gear in their pack, on any trip, even if it's ticked off.
- No more is lent than is needed, so two families can't both fill the last need.
- A loan stays with its need, and a need that has loans keeps its name.
- A trip that has left, by the button or at midnight, can't be reopened.
- From then on, gear that's owed keeps its lender, and is with a hiker or a family until it's ticked off. Meanwhile the trip, that hiker and the two families can't be removed. A leader can change who has it, and if that's the lender's own family, nothing is owed. Which gear counts as owed, and the reminders, are only tested.
- A change that ticks gear off, or takes a tick back, changes nothing else about the families, hikers, trips, packs or gear. So a removal, a move or an edit can't make anything "Back home". That the request for a tick changes just the one that was asked for is only tested.
- Gear can be with a family, and on nobody's back, only once its trip has left.
- A hiker and their pack always belong to the same family, and gear that's handed to the hiker is recorded as being with that family.
- A parent can't set a limit, hand out gear, say that a family has it, or set off. Nor can they change a family, a trip, a need, "Adults only", "Own gear first" or the plan that an undo brings back.
- A parent can't change another family's pack or loan. The exception is an item that their own family carries or has, which can lose its carrier, or gain or lose its tick.

Four changes keep these rules by checking first, and panic and save nothing if the check fails. A need must have no loans when it's copied or removed, and a hiker must carry nothing on a trip when they join it or are removed from it. That those checks pass is only tested. Data that another release saved isn't covered by the proofs, though its limits, needs, marks and loads are checked when the server starts.

**Proved of setting off and taking gear home**
- "We've set off" is refused before the first day. When it's accepted, the trip has left and no item has changed. For a trip that has already left, it's accepted and changes nothing.
- When a leader records that a family has an item, it's with that family and no hiker, and every loan is otherwise as it was. Refusing an item that's ticked off is only tested.
- Removing a hiker takes all that they carry out of their packs, and changes no other loan. Each item is then with their family if its trip has left, and otherwise unplaced, and its tick is as it was.

**Proved of "Adults only" and "Own gear first"**
- Neither can be changed once the trip has left. A change that's accepted is saved as asked. Copying them to a new trip is only tested.
- Marking a need takes its loans off children, and changes no other loan. Removing the mark changes no loan, and nor does switching "Own gear first".
- Changing an adult to a child takes just their adults-only items out of their packs. Each is then unplaced, or with their family if its trip has left, and its tick is as it was. No other edit of a hiker changes a loan.

**Proved of sharing out**
- A hiker's room for shared gear is their limit less their own pack. They have none if either is missing, or if they're staying home.
- After "Place the rest" or "Start over", every loan is still there, and only its carrier may have changed. An item is unplaced only if nobody who may carry it has room.
- "Place the rest" leaves alone what has a carrier, "Start over" first takes everything off, and neither touches another trip's gear.
- Adults-only items are placed first and then the rest, each group heaviest first. Each goes to whoever has the most room left of those who may carry it. With "Own gear first", that's chosen among the lender's family, if one of them may carry it and has room. This is proved of the step that places the gear and saves it. That the buttons run that step with all of the trip's hikers at once, and how ties are broken, are only tested.
- The plan that a leader is sent has every loan, with its mark and its tick, and with whoever has it or as unplaced. The families' lists are only tested.

**Proved of undoing "Start over"**
- "Start over" remembers just who carried each of the trip's items, and what each weighed, in place of any earlier plan. "Place the rest" leaves what's remembered alone. That a leader's other changes do too, and that a new trip has nothing to undo, are only tested.
- A leader's undo is accepted just when a plan is remembered and the trip hasn't left, and it uses that plan up. Who is offered the button is only tested.
- It changes nothing else but who carries what, and only on its own trip. Every loan is still there, with its earlier carrier or with nobody.
- A loan that weighs more than the plan remembers is left with nobody. A plan that an older release saved remembers no weights, so this says nothing of it.
- Any other item that had a carrier is left without one only if that hiker is no longer on the trip, may not carry it, or has no room for it beside what they got back. Which items a hiker sheds is only tested.

**Proved of privacy**
- A hiker's limit, their pack's weight and whether they're coming reach other families only through the plan. While who carries what stays the same, changing those makes no difference to what another family gets from the seven queries about the school. src/privacy.stet lists them, and a new one has to be added there. How long a reply takes isn't covered.
- A parent's plan and reminders list only items that their own family lends, carries or has. That no other reply gives away who has an item is only tested.
- None of the six changes that a parent can make to packs, loans and ticks looks at another family's limit or pack weight.
- One function gives out those figures, and only to leaders and that family's parents. No other code can read them, except the module that holds the rules.

**Only checked on every change:** that only a leader sets someone else's name.

**Also only tested**
- That each valid request has the right effect. src/season.tests plays drawn seasons of lending, withdrawing, weighing, staying home, renaming, marking, switching, changes of age, sharing out, undoing, setting off, moves, taking gear home, ticks, removals, restarts and trips that leave at midnight. After each request it compares what a leader and a parent are shown with the plain school in src/model.tests.
- That a whole trip tells another family no more than the section above says. Tests compare all that they're sent under different limits and pack weights, before a trip and during its reminders and ticks.
- That a family isn't told where other families' gear is. In the drawn seasons, a request that changes nothing that a family may know has to leave its replies from those seven queries just as they were.
- Accounts, dates, races, lost replies, crashes and screens that are out of date.
- The order of names.
- Everything on the page. Its layout is measured in Chromium, which the tests therefore need, and in no other browser.
- That typed text is shown whole and fits the screen. src/reading.tests fills every field, and measures the screens, menus and questions at 390 and 1440 px. A one-line field scrolls while it's edited.
- How the lists are split into sheets. test/sheets.mjs prints them to A4 from the built server, and reads each sheet. A browser that doesn't repeat a table's header on paper would name the family on its first sheet only.

## Reading the code
Start in src/ with rows.stet (what's saved), state.stet and rules.stet (what every change is held to), access.stet (who may see what) and placing.stet (who carries what). facts.stet and privacy.stet are only for the proofs. The screens are in site/src/. The .tests files share the small school in src/school.tests.

The page uses Stet's look, icons, avatar, data_table, dialog, toasts, tabs, menus, tooltips and MultiSelect. It leaves these parts:
- data_table's grid, for the limits. A field in each row suits a phone, and asks what to keep if two people change it at once.
- extra/sortable, for moving gear. A pack's items have no order, and a menu can show who has room.

## Putting it online
Stet's pages are experimental, and `stet doc KNOWN.pages` lists their known bugs.

For a hosting service, run `stet release --verify --target x86_64-linux-gnu` and then `stet deploy docker`, which adds a Dockerfile and out/backup. Ship everything in out/, and give it these settings. `stet doc DEPLOY BACKUPS` has the rest.
- HOST=0.0.0.0 serves other machines, and PORT is 8080 by default. HOSTS lists the names that people call it by, separated by commas, such as notes.example.com or a router's nas.lan or nas.fritz.box. The server refuses any other, apart from an address or a local name such as localhost.
- STET_BEHIND_PROXY=https says that a proxy in front of it handles TLS. With no proxy, as on a local network, set it to `none`. Passwords and cookies then travel unencrypted.
- DATA is the folder that it saves in, which has to be on a disk that lasts. After the first start, set DATA_THERE=1, so that it won't start empty if that disk is missing. Back it up with `out/backup --from FOLDER --to NEW_FOLDER`, and never with cp. Do that before an upgrade too, since an earlier release may refuse what a later one saved.
- ADMIN_EMAIL and ADMIN_PASSWORD add an admin. Use an address that's yours, since its mail can reset the password. If no admin can sign in, a new address adds another.
- SMTP is the mail relay's HOST:PORT, and SMTP_LOGIN is user:password@HOST if it needs a login. MAIL_FROM is the sender's address, and SITE_URL is where a mail's links lead.
