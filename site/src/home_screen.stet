// The first screen lists the trips.
import locale
import ../../src/account
import ../../src/returns
import ../../src/trips { ListedTrip }
import ./errands { Errands }
import ./setting_off { SetOff }
import ./shell { Shell }
import ./trip_forms { NewTrip }
import ./trip_parts { StageBadge, dates }

view Home() at "/" in Shell {
  live listed = await Server.trips.list()
  live to_return = await Server.returns.errands()
  live is_leader = await Server.account.is_leader()
  live coming = @listed.filter(trip => trip.stage is not :home)
  live earlier = @listed.filter(trip => trip.stage is :home).reversed()
  var is_adding = false

  <title>"Trips"</title>
  <header class="banner dark">
    <hgroup>
      <h1>"Trips"</h1><p>"What to bring, what to carry, and whom to give it back to."</p>
    </hgroup>
    if @is_leader {
      <button class="primary" on.click={@is_adding = true}>"Plan a trip"</button>
    }
  </header>
  for trip in @coming { <SetOff trip={trip}/> }
  if not @to_return.is_empty() { <Errands errands={@to_return}/> }
  if @coming.is_empty() {
    <div class="empty">
      <p>"No trip is planned yet."</p>
      if @is_leader {
        <p>"Check " <a href="/families">"the families"</a> ", and then plan one."</p>
      }
    </div>
  }
  <div class="cards wide-cards">
    for trip in @coming { <TripCard trip={trip}/> }
  </div>
  if not @earlier.is_empty() {
    <section>
      <h2>"Earlier trips"</h2>
      <ul class="list earlier">
        for trip in @earlier {
          <li>
            <div>
              <a href="/trips/{trip.id}">{trip.details.name}</a><small>{dates(trip.details)}</small>
            </div>
            <StageBadge trip={trip}/>
          </li>
        }
      </ul>
    </section>
  }
  if @is_adding {
    <NewTrip others={@listed} on.close={@is_adding = false}/>
  }
}

view TripCard(trip: ListedTrip) {
  (details, progress) = (trip.details, trip.progress)

  <a class="card trip-card" href="/trips/{trip.id}" aria-label="Open {details.name}">
    <div class="card-title">
      <span class="day" aria-hidden="true">
        {locale.date(details.starts_on, :short_month)}<b>"{details.starts_on.day}"</b>
      </span>
      <div><h2>{details.name}</h2><small>{dates(details)}</small></div>
    </div>
    <progress
      class="card-foot"
      aria-label="Gear lent"
      value={progress.lent}
      max={max(1, progress.wanted)}
    ></progress>
    <div class="row">
      <span class="muted">
        if progress.wanted == 0 {
          "No gear listed yet"
        } else {
          "{progress.lent} of {progress.wanted} lent"
        }
      </span>
      <span class="end"><StageBadge trip={trip}/></span>
    </div>
  </a>
}
