@import "stet/look";

@palette { color: #2f6b47; gray: warm }

:root {
  --font-heading: "Iowan Old Style", "Palatino Linotype", Georgia, serif;
  --font-size: 15px;
  --radius: 10px;
  --night: #1b3d30;
  --moss: #7fae86;
  --ember: #e08a3c;
}

/* What someone has typed may have no spaces, as a link has none. */
body { overflow-wrap: anywhere }

/* The look keeps these to one line, but what someone has typed has to be read whole. */
.list small, .limits td:first-child, .returns td { white-space: normal }
[role=menuitem], [role=option], select, .confirm-buttons > button {
  max-width: 100%;
  height: auto;
  padding-block: 0.3rem;
  white-space: normal;
}

.account-link { text-decoration: none }
.form-dialog { width: 28rem }
.form-dialog > h2 { margin-block-end: 1rem }
[role=tablist] { flex-wrap: wrap; row-gap: 0 }
.sign-in button { width: 100% }
.picker { gap: 0.4rem }
.short-form { max-width: 28rem }

.field-pair { display: grid; grid-template-columns: 2fr 1fr; gap: 1rem }

/* Trips */
main > header.banner {
  align-items: start;
  align-content: start;
  min-height: 10.5rem;
  padding: 1.5rem 1.5rem 4.5rem;
  border-radius: calc(var(--radius) * 1.6);
  background: var(--night) url(./forest.svg) 70% bottom / auto 8.5rem repeat-x;
}
.banner h1 { color: #f7f1df; font-size: 2rem }
.banner hgroup p { color: #cfe0d2 }
.banner > .badge { margin-block-start: 0.2rem }
.message {
  border-inline-start: 3px solid var(--ember);
  padding-inline-start: 0.75rem;
  white-space: pre-line;
}
.set-off > p { flex: 99 1 18rem }
.set-off > button { flex: 1 0 auto; min-height: 3rem }
.trip-card { color: inherit; text-decoration: none }
.trip-card:hover { border-color: var(--primary) }
.trip-card progress { width: 100% }
.day {
  display: grid;
  width: 3.25rem;
  margin-inline-end: 0.5rem;
  padding-block: 0.3rem;
  border-radius: var(--radius);
  background: color-mix(in srgb, var(--ember) 20%, var(--card));
  font-size: 0.75rem;
  line-height: 1.2;
  text-align: center;
  text-transform: uppercase;
}
.day b { font-size: 1.4rem }

/* Cards */
.cards {
  display: grid;
  gap: 1rem;
  grid-template-columns: repeat(auto-fill, minmax(min(19rem, 100%), 1fr));
}
.wide-cards { grid-template-columns: repeat(auto-fill, minmax(min(26rem, 100%), 1fr)) }
.cards > .card { display: flex; flex-direction: column; gap: 0.75rem }
.card-title { display: flex; align-items: start; gap: 0.5rem }
.card-title > div { flex: 1; min-width: 0 }
.card-title small { display: block; color: var(--muted-foreground) }
.card-title :is(h2, h3, p), .card > h2 { margin-block: 0 }
.card > .list { margin-block: -0.25rem }
.card-foot { margin-block-start: auto }
.attention {
  border-color: var(--ember);
  background: color-mix(in srgb, var(--ember) 8%, var(--card));
}

/* The gear list */
.new-need { display: grid; grid-template-columns: 1fr 6rem; align-items: start; gap: 0.75rem }
.new-need > button { margin-block-start: 1.65rem }
.new-need > .form-error { grid-column: 1 / -1 }
.open-slot {
  width: 100%;
  border: 1px dashed var(--primary);
  background: none;
  box-shadow: none;
  color: var(--primary-text);
}
@media (width >= 48rem) { .new-need { grid-template-columns: 1fr 6rem 1fr auto } }
@media (width < 48rem) { .new-need > :nth-child(n + 3) { grid-column: 1 / -1; margin: 0 } }

/* Packs */
.stats > div { border-block-start: 0; padding-block-start: 0 }
.hint { display: flex; align-items: center; gap: 0.5rem }
.hint svg { flex: none }
.hiker-name { margin-inline-end: 0.5rem; font-weight: 500 }
.weight-form { display: inline-grid; min-width: 6.5rem; max-width: 14rem; white-space: normal }
.weight-form .input { width: 6.5rem }
.weight-form input { min-width: 0; text-align: end }
.rucksack { flex: none; width: 4.75rem; height: auto; margin-inline-end: 0.5rem }
.rucksack .seam {
  fill: none;
  stroke: var(--foreground);
  stroke-width: 3;
  stroke-linecap: round;
  stroke-linejoin: round;
}
.rucksack .contents { clip-path: inset(0 round 16px) fill-box }
.empty-fill { fill: var(--muted) }
.own-fill { fill: var(--moss) }
.shared-fill { fill: var(--ember) }
.key span { display: inline-block; margin-inline-end: 0.6rem }
.key span::before { content: "■ " / ""; color: var(--moss) }
.key span + span::before { color: var(--ember) }
.list b { font-weight: 600 }
.list b:has(+ .adults-only) { margin-inline-end: 0.5rem }
.list:empty { display: none }
@media (width < 30rem) {
  /* A warning beside an unplaced item would leave its name and label just a few letters a line. */
  .waiting li:has(> .badge) { flex-wrap: wrap; justify-content: end }
  .waiting li:has(> .badge) > div { flex-basis: 100% }
}

/* A family's list */
.family-list { display: grid; gap: 1rem; margin-block-end: 1rem; counter-reset: step }
.sheet-title { grid-column: 1 / -1 }
.sheet-title > h2 { margin: 0; font-size: 1.4rem }
@media screen { .sheet-trip, .sheet-message { display: none } }
.family-list > .card { align-self: start; margin: 0 }
.step { display: flex; align-items: center; gap: 0.6rem; font-size: 1.1rem }
.step::before {
  counter-increment: step;
  content: counter(step);
  width: 1.6rem;
  border-radius: 50%;
  background: color-mix(in srgb, var(--ember) 25%, var(--card));
  font: 600 0.85rem/1.6rem var(--font-sans);
  text-align: center;
}
.own-hiker + .own-hiker { border-block-start: 1px solid var(--border); padding-block-start: 1rem }
.pack-controls { padding: 0.5rem 0.75rem; border-radius: var(--radius); background: var(--muted) }
.phone { display: block; width: fit-content; font-size: 0.85rem }
@media (width >= 60rem) { .family-list { grid-template-columns: 1fr 1.3fr 1fr } }

/* Going home */
.returns b { font-weight: 500 }
.returns small { display: block; color: var(--muted-foreground) }
.returns input { width: 1.4rem; height: 1.4rem }

@media print {
  .no-print, [role=tablist] { display: none }
  main > header.banner { min-height: 0; padding: 0; background: none }
  .banner h1, .banner hgroup p { color: black }

  /* Each family's list names the trip and gives its message itself. */
  main:has(.family-list) > :is(header.banner, .message) { display: none }

  /* The bar would take room from the first sheet, and the padding could spill onto a blank one. */
  .shell:has(.family-list) > header { display: none }
  main:has(.family-list) { padding-block: 0 }

  /* A list is laid out as a table, since a table's header is repeated on each of its sheets. */
  .family-list { display: table; width: 100%; margin: 0 }
  .family-list + .family-list { break-before: page }
  .sheet-title { display: table-header-group; break-inside: avoid }
  .sheet-trip { padding-block: 0.25rem 0.5rem }
  .family-list :is(li, .card-title, p.muted) { break-inside: avoid }
  .family-list :is(.step, .card-title) { break-after: avoid }

  /* An ordinary list fits on one sheet if it has less air, and its type can stay as it is. */
  .family-list > .card { display: block; padding: 0.75rem 0 0; border: 0; box-shadow: none }
  .family-list .step { margin-block-end: 0.25rem }
  .family-list .own-hiker { display: block; padding-block-start: 0.4rem }
  .family-list .list { display: block; margin: 0 }
  .family-list li { padding-block: 0.3rem }
  .family-list .rucksack { width: 2.5rem }
  .family-list :is(.total, .key, .phone) { display: inline-block; margin-inline-end: 0.75rem }
}

/* Signing in */
.doorway {
  min-height: 100dvh;
  display: grid;
  grid-template-columns: minmax(0, 25rem);
  place-content: center;
  gap: 1.5rem;
  padding: 2rem 1rem 11rem;
  background: var(--night) url(./forest.svg) 55% bottom / auto 15rem repeat-x;
}
.doorway > header { color: #f7f1df; text-align: center }
.doorway > header strong { display: block; font: 600 2rem/1.6 var(--font-heading) }
.sign-in { width: 100% }
.signed-out { visibility: hidden }
.sign-in-again { width: 26rem; border: 0; background: none; box-shadow: none }
.sign-in-again[open] { display: grid; gap: 1rem }
.sign-in-again > .row { order: -1 }
.sign-in-again::backdrop { background: var(--background) }
fieldset[name=code] { display: contents }
