// Each family's list of what to bring, what to carry and whom to return it to.
import icons { Icon }
import ../../share/weights { kg }
import ../../src/families { ListedFamily }
import ../../src/gear { Gear }
import ../../src/packs { ListedPack }
import ../../src/plan { Plan }
import ../../src/trips { ListedTrip }
import ./gear_parts { GearRow, carried_by, is_family }
import ./pack_forms { ComingSwitch, WeightForm }
import ./pack_parts { PackHeading }
import ./parts { AdultsOnly, PhoneLink }
import ./trip_parts { dates }

pub view ListsTab(trip: ListedTrip, acting_for: List<ListedFamily>) {
  live loaded = Server.plan.of_trip(trip.id)
  var picked_id = ""

  // The family that they picked may since have been removed, or stopped being theirs.
  live chosen_id = acting_for.first_where(family => family.id == @picked_id)?.id else ""

  visible = @loaded else return
  missing = trip.progress.wanted - trip.progress.lent

  <div class="row no-print">
    if acting_for.size > 1 {
      <select aria-label="Whose list" value={@chosen_id} on.change={@picked_id = value}>
        <option value="">"Every family"</option>
        for family in acting_for { <option value={family.id}>{family.details.name}</option> }
      </select>
    }
    if missing > 0 and trip.is_open {
      <a class="button" href="/trips/{trip.id}?tab=gear">
        <Icon name={icons.hand_helping}/>
        "{missing.with_noun("thing is", "things are")} still needed"
      </a>
    }
    <button class="ghost end" on.click={Window.print()}><Icon name={icons.printer}/>"Print"</button>
  </div>
  if acting_for.is_empty() { <p class="empty">"There are no families yet."</p> }
  for family in acting_for if @chosen_id == "" or @chosen_id == family.id {
    <FamilyList trip={trip} family={family} visible={visible}/>
  }
}

view FamilyList(trip: ListedTrip, family: ListedFamily, visible: Plan) {
  packs = visible.packs.filter(pack => pack.family_id == family.id)
  lent = visible.gear.filter(item => item.lender.id == family.id)
  borrowed =
    visible.gear.filter(item => item.holder?.family.id == family.id and item.lender.id != family.id)

  <article class="family-list" aria-label={family.details.name}>
    <div class="sheet-title">
      <h2>{family.details.name}</h2>
      <p class="sheet-trip"><b>{trip.details.name}</b>" · {dates(trip.details)}"</p>
    </div>
    if not trip.details.message.is_blank() {
      <p class="message sheet-message">{trip.details.message}</p>
    }
    <div class="card stack bring">
      <h3 class="step">"Bring from home"</h3>
      if lent.is_empty() { <p class="muted">"No shared gear to bring."</p> }
      <ul class="list">
        for item in lent { <BringRow item={item}/> }
      </ul>
    </div>
    <div class="card stack carry">
      <h3 class="step">"Carry on the trail"</h3>
      if packs.is_empty() {
        <p class="muted">"Nobody in this family is on this trip."</p>
      }
      for pack in packs {
        <OwnHiker trip={trip} pack={pack} carried={carried_by(pack, visible.gear)}/>
      }
    </div>
    <div class="card stack give-back">
      <h3 class="step">"Give back afterward"</h3>
      if borrowed.is_empty() {
        <p class="muted">
          if trip.stage is :gathering { "Nothing so far." } else { "Nothing to give back." }
        </p>
      }
      <ul class="list">
        for item in borrowed { <GiveBackRow item={item}/> }
      </ul>
    </div>
  </article>
}

view BringRow(item: Gear) {
  <li>
    <div>
      <b>{item.name}</b> <AdultsOnly is_marked={item.is_adults_only}/>
      <small>{item.label}</small>
      <p class.warning={item.is_unplaced}>
        match item.holder {
          _ if item.is_returned => "Back home"
          some(holder) if is_family(holder) => "With {holder.name}"
          some(holder) => "For {holder.name} to carry"
          none if item.is_unplaced => "Unplaced, so ask a leader"
          none => "Not shared out yet"
        }
      </p>
    </div>
    <span class="number">{kg(item.grams)}</span>
  </li>
}

view OwnHiker(trip: ListedTrip, pack: ListedPack, carried: List<Gear>) {
  <div class="stack own-hiker">
    <PackHeading pack={pack}/>
    if trip.is_open {
      <div class="row pack-controls no-print">
        <label><ComingSwitch trip={trip} pack={pack}/>"Coming"</label>
        if pack.is_coming {
          <div class="row end">"Own pack" <WeightForm trip={trip} pack={pack} figure={:own}/></div>
        }
      </div>
    }
    if carried.is_empty() and pack.is_coming {
      <p class="muted">
        if trip.stage is :gathering {
          "The gear hasn't been shared out yet."
        } else {
          "No shared gear to carry."
        }
      </p>
    }
    <ul class="list">
      for item in carried { <GearRow item={item}/> }
    </ul>
  </div>
}

view GiveBackRow(item: Gear) {
  <li>
    <div>
      <b>"{item.name} to {item.lender.name}"</b> <AdultsOnly is_marked={item.is_adults_only}/>
      <small>{item.label}</small>
      <PhoneLink number={item.lender.phone}/>
    </div>
    if item.is_returned { <span class="badge success">"Returned"</span> }
  </li>
}
