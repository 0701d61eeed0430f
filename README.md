# Who Carries the Stove

A forest school divides its shared camping gear by what each hiker can carry, and gets it all home again.

A leader lists the gear and sets each hiker's limit. Parents say what they can lend and what their child's own pack weighs. The app places the heaviest items first, each with whoever has the most room left, and lists what doesn't fit. Each family gets a list, which prints, of what to bring, carry and give back, and is reminded until everything is home. [NOTES.md](NOTES.md) has the rules.

## Starting it
You need Stet, and Node 22.15 or later.

    ADMIN_EMAIL=you@example.com ADMIN_PASSWORD=… stet run --watch

Open http://127.0.0.1:8081 and sign in as that admin, who is also a leader. Add the families, and plan a trip. Parents create their own accounts or are invited under Accounts, and see nothing until you put them in a family. Until mail is set up, the server prints it. Any admin can demote or disable the others.

To check a change, run `stet prove --thorough` and `stet test --thorough --scripts`. After changing a saved type, run `stet accept`.

## What's proved, and what isn't
**Proved**
- Given weights and each hiker's room, the placing takes every item once, heaviest first, and gives it to someone with the most room left. It overloads nobody, and leaves an item unplaced only if nobody has room for it. Gathering its input and saving its answer are only tested.
- A hiker's allowance for shared gear is their limit less their own pack, and nothing if either is missing or they're staying home.
- No call by a parent can change a limit, a family, a trip or a need, hand out gear, or change another family's pack. Nor can it change another family's loan, except for the carrier and the "returned" tick of one that their own family carries. Looking up who is a parent in a family is only tested.
- Every change keeps each hiker's recorded load equal to the weight of their gear.
- The one function that gives out a limit does so for leaders and that family's parents, and nobody else. The compiler checks that only it and the module that holds the rules can open a saved pack.

**Checked on every change,** which isn't saved if it fails. That no call tries is only tested.
- No gear takes a hiker over their limit.
- No more is lent than is needed.
- Gear that has left isn't forgotten until it's home.

**Only tested**
- That no reply gives a limit away indirectly. A test compares all that another family is sent under two limits that lead to the same plan.
- Dates, reminders, races, lost replies, crashes and screens that are out of date.
- Everything on the page.

## Reading the code
Start in src/ with rows.stet (what's saved), state.stet and rules.stet (what every change is held to), access.stet (who may see what) and placing.stet (who carries what). The screens are in site/src/. The .tests files share the small school in src/school.tests.

The page uses Stet's look, icons, avatar, data_table, dialog, toasts, tabs, menus, tooltips and MultiSelect. It leaves these parts:
- data_table's grid, for the limits. A field in each row suits a phone, and asks what to keep if two people change it at once.
- extra/sortable, for moving gear. A pack's items have no order, and a menu can show who has room.

## Putting it online
Stet's pages are experimental, and `stet doc KNOWN.pages` lists their known bugs.

For a hosting service, run `stet release --verify --target x86_64-linux-gnu` and then `stet deploy docker`, which adds a Dockerfile and out/backup. Ship everything in out/, and give it these settings. `stet doc DEPLOY BACKUPS` has the rest.
- HOST=0.0.0.0 serves other machines, and PORT is 8080 by default. HOSTS lists the names that people call it by, separated by commas, such as notes.example.com or a router's nas.lan or nas.fritz.box. The server refuses any other, apart from an address or a local name such as localhost.
- STET_BEHIND_PROXY=https says that a proxy in front of it handles TLS. With no proxy, as on a local network, set it to `none`. Passwords and cookies then travel unencrypted.
- DATA is the folder that it saves in, which has to be on a disk that lasts. After the first start, set DATA_THERE=1, so that it won't start empty if that disk is missing. Back it up with `out/backup --from FOLDER --to NEW_FOLDER`, and never with cp.
- ADMIN_EMAIL and ADMIN_PASSWORD add an admin. Use an address that's yours, since its mail can reset the password. If no admin can sign in, a new address adds another.
- SMTP is the mail relay's HOST:PORT, and SMTP_LOGIN is user:password@HOST if it needs a login. MAIL_FROM is the sender's address, and SITE_URL is where a mail's links lead.
