// Getting everything home after a trip.
import calls
import server/backend { Now, Tx, User }
import server/private_rows
import ./access
import ./gear { Gear }
import ./rows { Item }
import ./state { State }

// `is_ours` tells gear that the user is waiting for from gear that they have to give back.
pub data Errand { gear: Gear, trip: Text, is_ours: Bool }

// Gives what the user's families owe or are owed, from every trip that has left.
export query errands(user: User, db: State, now: Now) -> List<Errand> {
  claim if succeeds {
    every errand in result { access.may_trace(db, user, errand.gear.id) }
  }

  viewer = access.viewer(db, user)
  var found = List<Errand>()
  for (trip_id, trip) in db.trips.all().to_list() {
    if not trip.has_left(now) { continue }
    for (id, item) in db.items_on(trip_id) {
      if not (item.is_owed() and access.is_involved(db, viewer, item)) { continue }
      is_ours = db.is_parent(viewer.id, item.lender_id)
      found.push(Errand { gear: gear.describe(db, id, item), trip: trip.name, is_ours })
    }
  }

  found
}

export mutation set_returned(edit db: State, edit tx: Tx, id: Text, is_returned: Bool) {
  claim never uses private_rows.read_as

  item = access.item_to_return(db, access.actor(db, tx), id)
  if not db.has_left(item.trip_id, tx.now) {
    fail calls.invalid("Gear can be ticked off once the trip has left.")
  }

  if item.carrier is none { fail calls.invalid("Nobody is listed as carrying that.") }
  db.items.put(id, Item { ..item, is_returned })
}
