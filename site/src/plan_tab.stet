// The leader's view of who carries what.
import locale
import ../../share/weights { kg }
import ../../src/families { ListedFamily }
import ../../src/gear { Gear }
import ../../src/packs { ListedPack }
import ../../src/plan { Plan }
import ../../src/trips { ListedTrip }
import ./gear_parts { carried_by, is_family, is_waiting }
import ./movable_gear { Destinations, MovableGear }
import ./pack_parts { PackHeading }
import ./share_controls { ShareControls }
import ./waiting_gear { WaitingGear }

pub view PlanTab(trip: ListedTrip, families: List<ListedFamily>) {
  live loaded = Server.plan.of_trip(trip.id)

  whole = @loaded else return
  coming = whole.packs.filter(pack => pack.is_coming)
  waiting = whole.gear.filter(is_waiting)
  taken = whole.gear.filter(item => item.holder is some(holder) and is_family(holder))
  destinations = Destinations { coming, families, has_left: not trip.is_open }

  <Totals trip={trip} whole={whole} placed={whole.gear.size - waiting.size}/>
  if trip.is_open {
    <ShareControls trip={trip}/>
    <NotReady coming={coming}/>
  }
  if not waiting.is_empty() {
    <WaitingGear stage={trip.stage} waiting={waiting} destinations={destinations}/>
  }
  <div class="cards">
    for pack in coming {
      <CarrierCard pack={pack} items={carried_by(pack, whole.gear)} destinations={destinations}/>
    }
    for family in families {
      theirs = taken.filter(item => item.holder?.family.id == family.id)
      if theirs.is_empty() { continue }
      <TakenCard name={family.details.name} items={theirs} destinations={destinations}/>
    }
  </div>
}

view Totals(trip: ListedTrip, whole: Plan, placed: Int) {
  <dl class="stats">
    <div><dt>"Hikers"</dt><dd>"{whole.packs.count(pack => pack.is_coming)}"</dd></div>
    <div><dt>"Shared gear"</dt><dd>{kg(whole.gear.sum(item => item.grams))}</dd></div>
    <div><dt>"Placed"</dt><dd>"{placed} of {whole.gear.size}"</dd></div>
    <div><dt>"Room to spare"</dt><dd>{kg(whole.packs.sum(pack => pack.room))}</dd></div>
    if trip.is_open {
      // What's handed over before the trip is what will be owed after it.
      <div class="hand-over"><dt>"To hand over"</dt><dd>"{trip.progress.owed}"</dd></div>
    }
  </dl>
}

view NotReady(coming: List<ListedPack>) {
  names = coming.filter(pack => pack.limit is none or pack.own is none).map(pack => pack.name)

  if names.is_empty() { return }
  <p class="alert warning">
    "Nothing goes to {locale.list(names, :disjunction)} until both their limit and their own pack are entered."
  </p>
}

view CarrierCard(pack: ListedPack, items: List<Gear>, destinations: Destinations) {
  <article class="card carrier" aria-label={pack.name}>
    <PackHeading pack={pack}/>
    if items.is_empty() { <p class="muted">"No shared gear."</p> }
    <MovableGear items={items} destinations={destinations}/>
  </article>
}

view TakenCard(name: Str, items: List<Gear>, destinations: Destinations) {
  <article class="card taken">
    <div class="card-title"><div><h3>"With {name}"</h3><small>"In nobody's pack"</small></div></div>
    <MovableGear items={items} destinations={destinations}/>
  </article>
}
