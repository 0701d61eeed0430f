// One trip, with a tab for each job.
import widgets/menus
import ../../src/account
import ../../src/trips { ListedTrip }
import ./parts { MoreMenu }
import ./shell { Shell }
import ./trip_forms { TripEditor }
import ./trip_parts { StageBadge, dates }

view TripScreen(id: Text) at "/trips/{id}" in Shell {
  live trip = await Server.trips.one(id)
  live is_leader = await Server.account.is_leader()

  <title>{@trip.details.name}</title>
  <TripBanner trip={@trip} is_leader={@is_leader}/>
}

view TripBanner(trip: ListedTrip, is_leader: Bool) {
  var is_editing = false

  <header class="banner dark">
    <hgroup><h1>{trip.details.name}</h1><p>{dates(trip.details)}</p></hgroup>
    <StageBadge trip={trip}/>
    if is_leader {
      <MoreMenu about="this trip">
        <menus.MenuItem disabled={not trip.is_open} on.click={@is_editing = true}>
          "Edit"
        </menus.MenuItem>
      </MoreMenu>
    }
  </header>
  if not trip.details.message.is_blank() { <p class="message">{trip.details.message}</p> }
  if @is_editing { <TripEditor trip={trip} on.close={@is_editing = false}/> }
}
