// The leader's view of who carries what.
import calls
import icons { Icon }
import locale
import widgets/dialog
import widgets/menus
import widgets/toasts
import ../../share/weights { kg }
import ../../src/families { ListedFamily }
import ../../src/gear { Gear }
import ../../src/packs { ListedPack }
import ../../src/plan { Plan, Scope }
import ../../src/trips { ListedTrip }
import ./gear_parts { GearRow, carried_by, is_family, is_waiting }
import ./pack_parts { PackHeading }

pub view PlanTab(trip: ListedTrip, families: List<ListedFamily>) {
  live loaded = Server.plan.of_trip(trip.id)

  whole = @loaded else return
  coming = whole.packs.filter(pack => pack.is_coming)
  waiting = whole.gear.filter(is_waiting)
  taken = whole.gear.filter(item => item.holder is some(holder) and is_family(holder))

  <Totals trip={trip} whole={whole}/>
  if trip.is_open {
    <ShareButtons trip={trip}/>
    <NotReady coming={coming}/>
  }
  if not waiting.is_empty() {
    <Waiting trip={trip} waiting={waiting} coming={coming} families={families}/>
  }
  <div class="cards">
    for pack in coming {
      carried = carried_by(pack, whole.gear)
      <article class="card carrier" aria-label={pack.name}>
        <PackHeading pack={pack}/>
        if carried.is_empty() { <p class="muted">"No shared gear."</p> }
        <ul class="list">
          for item in carried {
            <GearRow item={item}>
              <MoveMenu trip={trip} item={item} coming={coming} families={families}/>
            </GearRow>
          }
        </ul>
      </article>
    }
    for family in families {
      theirs = taken.filter(item => item.holder?.family.id == family.id)
      if theirs.is_empty() { continue }
      <article class="card taken">
        <div class="card-title">
          <div><h3>"With {family.details.name}"</h3><small>"In nobody's pack"</small></div>
        </div>
        <ul class="list">
          for item in theirs {
            <GearRow item={item}>
              <MoveMenu trip={trip} item={item} coming={coming} families={families}/>
            </GearRow>
          }
        </ul>
      </article>
    }
  </div>
}

view Totals(trip: ListedTrip, whole: Plan) {
  placed = whole.gear.count(item => not is_waiting(item))

  <dl class="stats">
    <div><dt>"Hikers"</dt><dd>"{whole.packs.count(pack => pack.is_coming)}"</dd></div>
    <div><dt>"Shared gear"</dt><dd>{kg(whole.gear.sum(item => item.grams))}</dd></div>
    <div><dt>"Placed"</dt><dd>"{placed} of {whole.gear.size}"</dd></div>
    <div><dt>"Room to spare"</dt><dd>{kg(whole.packs.sum(pack => pack.room))}</dd></div>
    if trip.is_open {
      // What's handed over before the trip is what will be owed after it.
      <div class="hand-over"><dt>"To hand over"</dt><dd>"{trip.progress.owed}"</dd></div>
    }
  </dl>
}

view ShareButtons(trip: ListedTrip) {
  live is_own_gear_first =
    Server.trips.set_own_gear_first.pending_for(trip.id)?.is_on else trip.is_own_gear_first

  fn share(scope: Scope) {
    unplaced = await Server.plan.share_out(trip.id, scope)
    if unplaced == 0 {
      toasts.show("Everything has a carrier.", kind: :success)
    } else {
      toasts.show("{unplaced.with_noun("item", "items")} didn't fit.", kind: :warning)
    }
  }

  fn start_over() {
    detail = "Any family's list may change, and what you've moved by hand is placed again too."
    if await dialog.confirm("Share out everything again?", detail: detail, accept: "Share again") {
      await share(:everything)
    }
  }

  fn undo_start_over() {
    detail = "Each item goes back to whoever had it before the latest “Start over”, if they can "
      + "still carry it and it hasn't got heavier. The rest is unplaced, and what's been moved by "
      + "hand since is undone too."
    if await dialog.confirm(
      "Bring back the earlier plan?",
      detail: detail,
      accept: "Bring it back",
    ) {
      changed = await Server.plan.undo_start_over(trip.id)
      toasts.show("{changed.with_noun("item", "items")} changed carrier.")
    }
  }

  is_done = trip.stage is :shared_out and trip.progress.waiting == 0

  <div class="row no-print">
    <button
      class="primary"
      disabled={trip.progress.lent == 0 or is_done}
      on.click={await share(:the_rest)}
    >
      <Icon name={icons.scale}/>
      if trip.stage is :gathering { "Share out the gear" } else { "Place the rest" }
    </button>
    if trip.stage is :shared_out {
      <button on.click={await start_over()}>"Start over"</button>
    }
    if trip.may_undo_start_over {
      <button on.click={await undo_start_over()}>"Undo start over"</button>
    }
    <label>
      <input
        type="checkbox"
        role="switch"
        checked={@is_own_gear_first}
        on.change={Server.trips.set_own_gear_first(trip.id, checked)}
      />
      "Own gear first"
    </label>
  </div>
  <p class="muted method no-print">{method(trip.has_adults_only, @is_own_gear_first)}</p>
}

// Explains how the gear is shared out.
table method(has_adults_only: Bool, is_own_gear_first: Bool) -> Str {
  false | false => "The heaviest goes first, each to whoever has the most room left."
  false | true  => "The heaviest goes first, each to its lender's family if one of them has room, or else to whoever has the most room left."
  true  | false => "Adults-only gear is placed first, with adults, and then the rest. In each group the heaviest goes first, to whoever may carry it and has the most room left."
  true  | true  => "Adults-only gear is placed first, with adults, and then the rest. In each group the heaviest goes first, to its lender's family if one who may carry it has room, or else to whoever may and has the most room left."
}

view NotReady(coming: List<ListedPack>) {
  names = coming.filter(pack => pack.limit is none or pack.own is none).map(pack => pack.name)

  if names.is_empty() { return }
  <p class="alert warning">
    "Nothing goes to {locale.list(names, :disjunction)} until both their limit and their own pack are entered."
  </p>
}

view Waiting(
  trip: ListedTrip,
  waiting: List<Gear>,
  coming: List<ListedPack>,
  families: List<ListedFamily>,
) {
  most_room = coming.map(pack => pack.room).max() else 0
  adults_room = coming.filter(pack => pack.age is :adult).map(pack => pack.room).max() else 0

  <div class="card stack waiting" class.attention={trip.stage is not :gathering}>
    <h2>
      if trip.stage is :gathering { "Not shared out yet" } else { "Unplaced" }
    </h2>
    <ul class="list">
      for item in waiting {
        <GearRow item={item}>
          if item.is_adults_only and item.grams > adults_room {
            <span class="badge warning">"No adult has room"</span>
          } else if item.grams > most_room {
            <span class="badge warning">"Doesn't fit"</span>
          }
          <MoveMenu trip={trip} item={item} coming={coming} families={families}/>
        </GearRow>
      }
    </ul>
    <p class="muted">
      "The most that anyone has to spare is {kg(most_room)}."
      if waiting.any(item => item.is_adults_only) { " For an adult, it's {kg(adults_room)}." }
    </p>
  </div>
}

view MoveMenu(
  trip: ListedTrip,
  item: Gear,
  coming: List<ListedPack>,
  families: List<ListedFamily>,
) {
  live decision = calls.deciding_on(item)

  if item.is_returned or (coming.is_empty() and trip.is_open) { return }
  <menus.Menu
    class="ghost icon small no-print"
    aria-label="Move {item.name} from {item.lender.name}"
  >
    view label() { <Icon name={icons.arrow_right_left}/> }
    if not trip.is_open {
      <menus.Submenu>
        view label() { "A family has it" }
        for family in families {
          <menus.MenuItem on.click={await Server.plan.leave_with(@decision.seen, family.id)}>
            {family.details.name}
          </menus.MenuItem>
        }
      </menus.Submenu>
    }
    for pack in coming if pack.hiker_id != item.holder?.hiker_id {
      is_too_young = item.is_adults_only and pack.age is :child
      <menus.MenuItem
        disabled={is_too_young or pack.room < item.grams}
        on.click={await Server.plan.hand_over(@decision.seen, pack.hiker_id)}
      >
        if is_too_young {
          "{pack.name} {pack.family} · a child, and this is for adults only"
        } else {
          "{pack.name} {pack.family} · {kg(pack.room)} to spare"
        }
      </menus.MenuItem>
    }
    if item.holder is not none and trip.is_open {
      <menus.MenuItem on.click={await Server.plan.take_off(@decision.seen)}>
        "Nobody for now"
      </menus.MenuItem>
    }
  </menus.Menu>
}
