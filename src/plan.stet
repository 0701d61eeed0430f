// Who carries what on a trip.
import calls { Seen }
import server/backend { Staff, Tx, User }
import ./access
import ./gear { Gear }
import ./packs { ListedPack }
import ./placing { Piece }
import ./rows { Trip }
import ./state { State }

pub data Plan { packs: List<ListedPack>, gear: List<Gear> }

// A leader gets the whole plan, and a parent only their families' part. The heaviest gear is first.
export query of_trip(user: User, db: State, trip_id: Text) -> Plan {
  viewer = access.viewer(db, user)
  visible =
    access.traceable_items(db, viewer, trip_id).map(((id, item)) => gear.describe(db, id, item))
  Plan { packs: packs.visible(db, viewer, trip_id), gear: visible.sorted_by(it => -it.grams) }
}

// Families may have packed already, so `:the_rest` leaves alone what has a carrier.
pub type Scope = the_rest | everything

// Returns how many items didn't fit.
export mutation share_out(
  _: Staff,
  edit db: State,
  edit tx: Tx,
  trip_id: Text,
  scope: Scope,
) -> Int {
  trip = db.open_trip(trip_id, tx.now)
  if scope is :everything {
    for (item_id, _) in db.items_on(trip_id) {
      invariant db.lends_no_more(old db) and db.overloads_nobody_new(old db)

      db.take_off(item_id)
    }
  }

  hikers = packs.visible(db, access.actor(db, tx), trip_id)
  placements = placing.place(waiting_pieces(db, trip_id), hikers.map(hiker => hiker.room))
  for placement in placements {
    invariant db.lends_no_more(old db) and db.overloads_nobody_new(old db)

    if placement.carrier is some(i) { db.hand_to(placement.piece.id, hikers[i].hiker_id) }
  }

  db.trips.put(trip_id, Trip { ..trip, is_shared_out: true })
  placements.count(placement => placement.carrier is none)
}

fn waiting_pieces(db: State, trip_id: Str) -> List<Piece> {
  waiting = db.items_on(trip_id).filter(((_, item)) => item.needs_carrier())
  waiting.map(((id, item)) => Piece { id, grams: item.grams })
}

// Gear changes hands on the trail too, so this still works once the trip has left.
export mutation hand_over(_: Staff, edit db: State, seen: Seen<Gear>, hiker_id: Text) {
  id = seen.value.id
  item = db.item(id)
  seen.check_unchanged(gear.describe(db, id, item))
  if item.is_returned { fail calls.invalid("That has already gone home.") }
  db.hand_to(id, hiker_id)
}

export mutation take_off(_: Staff, edit db: State, edit tx: Tx, seen: Seen<Gear>) {
  id = seen.value.id
  item = db.item(id)
  _ = db.open_trip(item.trip_id, tx.now)
  seen.check_unchanged(gear.describe(db, id, item))
  db.take_off(id)
}
