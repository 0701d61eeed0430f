// The button with which a leader says that a trip has left.
import calls { Seen }
import icons { Icon }
import widgets/dialog
import ../../src/trips { ListedTrip }

pub view SetOff(trip: ListedTrip) {
  action set_off() {
    skip if running

    waiting = trip.progress.waiting
    question: Text = "Have you set off for {trip.details.name}?"
    detail = "{waiting.with_noun("item has", "items have")} no carrier. "
      + "The lists close and the reminders begin. This can't be undone."
    if await dialog.confirm(question, detail: detail, accept: "Yes, we've left") {
      // allow(unchecked-edit): This is the number that the question gave, and no refresh changes it.
      await Server.trips.set_off(trip.id, Seen.of(waiting))
    }
  }

  if not trip.may_set_off { return }
  <div class="card row attention set-off no-print">
    <p>
      <b>"{trip.details.name} begins today."</b>
      " Say when you leave, so that nobody's gear is forgotten."
    </p>
    <button class="primary" on.click={set_off()}>
      <Icon name={icons.footprints}/>"We've set off"
    </button>
  </div>
}
