// The reminder, on the first screen, of gear that still has to go home.
import widgets/toasts
import ../../src/returns { Errand }
import ./parts { PhoneLink }

pub view Errands(errands: List<Errand>) {
  <div class="card stack attention errands">
    <h2>"Still to go home"</h2>
    <ul class="list">
      for errand in errands key errand.gear.id { <ErrandRow errand={errand}/> }
    </ul>
  </div>
}

view ErrandRow(errand: Errand) {
  item = errand.gear
  holder = item.holder else return

  <li>
    <div>
      <b>
        if errand.is_ours {
          "{item.name}: get it back from {holder.name}"
        } else {
          "{item.name}: give it back to {item.lender.name}"
        }
      </b>
      <small>
        {errand.trip} if not item.label.is_blank() { " · {item.label}" }
      </small>
      <PhoneLink number={if errand.is_ours { holder.family.phone } else { item.lender.phone }}/>
    </div>
    <button aria-label="{item.name} is returned" on.click={tick_off(item.id, item.name)}>
      "It's returned"
    </button>
  </li>
}

// This is outside the row, so that Undo outlasts it.
action tick_off(id: Text, name: Text) {
  skip if running for id

  await Server.returns.set_returned(id, true)
  offer_undo(id, name)
}

// The other family may take the tick back meanwhile, so this mustn't hold up the next press.
action offer_undo(id: Text, name: Text) {
  overlap if running

  if await toasts.show_with_button("{name} is home.", "Undo") {
    await Server.returns.set_returned(id, false)
  }
}
