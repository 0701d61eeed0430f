// The buttons and the switch with which a leader shares out the gear.
import icons { Icon }
import widgets/dialog
import widgets/toasts
import ../../src/plan { Scope }
import ../../src/trips { ListedTrip }

pub view ShareControls(trip: ListedTrip) {
  live is_own_gear_first =
    Server.trips.set_own_gear_first.pending_for(trip.id)?.is_on else trip.is_own_gear_first

  is_done = trip.stage is :shared_out and trip.progress.waiting == 0

  <div class="row no-print">
    <button
      class="primary"
      disabled={trip.progress.lent == 0 or is_done}
      on.click={await share(trip.id, :the_rest)}
    >
      <Icon name={icons.scale}/>
      if trip.stage is :gathering { "Share out the gear" } else { "Place the rest" }
    </button>
    if trip.stage is :shared_out {
      <button on.click={await start_over(trip.id)}>"Start over"</button>
    }
    if trip.may_undo_start_over {
      <button on.click={await undo_start_over(trip.id)}>"Undo start over"</button>
    }
    <label>
      <input
        type="checkbox"
        role="switch"
        checked={@is_own_gear_first}
        on.change={Server.trips.set_own_gear_first(trip.id, checked)}
      />
      "Own gear first"
    </label>
  </div>
  <p class="muted method no-print">{method(trip.has_adults_only, @is_own_gear_first)}</p>
}

fn share(trip_id: Text, scope: Scope) {
  unplaced = await Server.plan.share_out(trip_id, scope)
  if unplaced == 0 {
    toasts.show("Everything has a carrier.", kind: :success)
  } else {
    toasts.show("{unplaced.with_noun("item", "items")} didn't fit.", kind: :warning)
  }
}

fn start_over(trip_id: Text) {
  detail = "Any family's list may change, and what you've moved by hand is placed again too."
  if await dialog.confirm("Share out everything again?", detail: detail, accept: "Share again") {
    await share(trip_id, :everything)
  }
}

fn undo_start_over(trip_id: Text) {
  detail = "Each item goes back to whoever had it before the latest “Start over”, if they can "
    + "still carry it and it hasn't got heavier. The rest is unplaced, and what's been moved by "
    + "hand since is undone too."
  if await dialog.confirm("Bring back the earlier plan?", detail: detail, accept: "Bring it back") {
    changed = await Server.plan.undo_start_over(trip_id)
    toasts.show("{changed.with_noun("item", "items")} changed carrier.")
  }
}

// Explains the order in which the gear is shared out, and who gets each item.
fn method(has_adults_only: Bool, is_own_gear_first: Bool) -> Text {
  order = if has_adults_only {
    "Adults-only gear is placed first, with adults, and then the rest. In each group the heaviest goes first,"
  } else {
    "The heaviest goes first, each"
  }

  relative = if has_adults_only { "one who may carry it" } else { "one of them" }
  own_family: Text = if is_own_gear_first {
    "to its lender's family if {relative} has room, or else "
  } else {
    ""
  }

  anyone = match (has_adults_only, is_own_gear_first) {
    (false, _) => "whoever"
    (true, false) => "whoever may carry it and"
    (true, true) => "whoever may and"  // "Carry it" has just been said.
  }

  "{order} {own_family}to {anyone} has the most room left."
}
