// How a trip is described, both in the list and on its own screen.
import locale
import ../../src/trips { ListedTrip, TripDetails }

pub fn dates(trip: TripDetails) -> Text {
  "{locale.date(trip.starts_on, :full)} · {trip.nights.with_noun("night", "nights")}"
}

pub view StageBadge(trip: ListedTrip) {
  progress = trip.progress

  match trip.stage {
    :gathering => <span class="badge">"Gathering gear"</span>
    :shared_out if progress.waiting > 0 => <span class="badge warning">
      "{progress.waiting} unplaced"
    </span>
    :shared_out => <span class="badge success">"Shared out"</span>
    :away => <span class="badge primary">"In the forest"</span>
    :home if progress.owed > 0 => <span class="badge warning">
      "{progress.owed} still to go home"
    </span>
    :home => <span class="badge success">"Nothing left to return"</span>
  }
}
