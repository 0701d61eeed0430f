// Who carries what on a trip.
import calls { Seen }
import server/backend { Staff, Tx, User }
import ./access
import ./gear { Gear }
import ./packs { ListedPack }
import ./roles { Role }
import ./rows { Carrier, Item, Trip }
import ./sharing
import ./state { State }
import ./undo

pub data Plan { packs: List<ListedPack>, gear: List<Gear> }

// A leader gets the whole plan, and a parent only their families' part. The heaviest gear is first.
export query of_trip(user: User, db: State, trip_id: Text) -> Plan {
  // A leader is shown every loan on the trip.
  claim if succeeds and user.role >= Role.leader.rank() {
    every id: Text {
      if db.items.row(id) is some(item) and item.trip_id == trip_id {
        any shown in result.gear { gear.shows_item(db, id, item, shown) }
      }
    }
  }

  claim if succeeds {
    every shown in result.gear { access.may_trace(db, user, shown.id) }
  }

  viewer = access.viewer(db, user)
  visible =
    access.traceable_items(db, viewer, trip_id).map(((id, item)) => gear.describe(db, id, item))
  Plan { packs: packs.visible(db, viewer, trip_id), gear: visible.sorted_by(it => -it.grams) }
}

// Families may have packed already, so `:the_rest` leaves alone what has a carrier.
pub type Scope = the_rest | everything

// Returns how many items didn't fit.
export mutation share_out(
  _: Staff,
  edit db: State,
  edit tx: Tx,
  trip_id: Text,
  scope: Scope,
) -> Int {
  // Every loan is still there, and only its carrier may have changed.
  claim if succeeds { db.has_same_loans(old db) }

  // Other trips are left alone, and so is whatever has a carrier, unless they're starting over.
  claim if succeeds {
    every id: Text {
      if (old db).items.row(id) is some(item)
          and (item.trip_id != trip_id or (scope is :the_rest and item.carrier is not none)) {
        db.items.row(id) == item
      }
    }
  }

  claim if succeeds and scope is :everything {
    State.forget_all_carriers(trip_id: trip_id) returned _
  }

  // "Start over" remembers the plan that it replaces, and "Place the rest" remembers nothing.
  claim if succeeds and scope is :everything {
    db.earlier_plans.row(trip_id) is some(earlier) and (old db).has_plan(trip_id, earlier)
  }

  claim every id: Text {
    (id == trip_id and scope is :everything)
      or identical(db.earlier_plans.row(id), (old db).earlier_plans.row(id))
  }

  // What's left without a carrier is shown as unplaced, and nobody who may carry it has room.
  claim if succeeds { db.trips.row(trip_id)?.is_shared_out == true }
  claim if succeeds and tx.role >= Role.leader.rank() { db.has_no_room_for_waiting(trip_id) }

  trip = db.open_trip(trip_id, tx.now)
  if scope is :everything {
    db.earlier_plans.put(trip_id, undo.plan_to_remember(db, trip_id))
    db.forget_all_carriers(trip_id)
  }

  hikers = packs.visible(db, access.actor(db, tx), trip_id)
  left_over = sharing.place_waiting(edit db, trip_id, hikers)
  db.trips.put(trip_id, Trip { ..trip, is_shared_out: true })
  left_over
}

// Brings back the plan from just before the latest "Start over", as far as the limits, the marks
// and the loans' weights still allow. Returns how many items changed carrier.
export mutation undo_start_over(_: Staff, edit db: State, edit tx: Tx, trip_id: Text) -> Int {
  // It's never refused for the gear's sake.
  claim succeeds
    == ((old db).trips.row(trip_id) is some(trip)
      and not trip.has_left(tx.now)
      and (old db).earlier_plans.row(trip_id) is not none)

  // It's used up, and changes nothing else but who carries what on this trip.
  claim if succeeds {
    every id: Text {
      identical(
        db.earlier_plans.row(id),
        if id == trip_id { none } else { (old db).earlier_plans.row(id) },
      )
    }
  }

  claim if succeeds {
    db.differs_only_in_plans(old db) and db.keeps_other_trips_gear(old db, trip_id)
  }

  // Each loan is with its earlier carrier or with nobody. It's with nobody if it has got heavier,
  // and otherwise only if it has to be.
  claim if succeeds and (old db).earlier_plans.row(trip_id) is some(earlier) {
    db.has_only_earlier_carriers(trip_id, earlier) and every hiker_id: Text {
      db.packs.row((trip_id, hiker_id)) is none or db.has_all_back((trip_id, hiker_id), earlier)
    }
  }

  _ = db.open_trip(trip_id, tx.now)
  earlier =
    db.earlier_plans.get(trip_id) else fail calls.invalid(`There's no "Start over" to undo.`)
  db.earlier_plans.remove(trip_id)
  undo.restore(edit db, trip_id, earlier)
}

// Gear changes hands on the trail too, so this still works once the trip has left.
export mutation hand_over(_: Staff, edit db: State, seen: Seen<Gear>, hiker_id: Text) {
  _ = to_move(db, seen)
  db.hand_to(seen.value.id, hiker_id)
}

// Gear goes home in whichever car has space, so this takes any weight and any family.
export mutation leave_with(
  _: Staff,
  edit db: State,
  edit tx: Tx,
  seen: Seen<Gear>,
  family_id: Text,
) {
  claim if succeeds {
    db.items.row(seen.value.id)?.carrier == Carrier { hiker_id: none, family_id }
      and db.has_same_loans(old db)
  }

  claim every id: Text {
    id == seen.value.id or db.items.row(id) == (old db).items.row(id)
  }

  if not db.has_left(to_move(db, seen).trip_id, tx.now) {
    fail calls.invalid("Who has an item can be recorded once the trip has left.")
  }

  db.leave_with(seen.value.id, family_id)
}

fn to_move(db: State, seen: Seen<Gear>) -> Item {
  item = db.item(seen.value.id)
  seen.check_unchanged(gear.describe(db, seen.value.id, item))
  if item.is_returned { fail calls.invalid("That has already gone home.") }
  item
}

export mutation take_off(_: Staff, edit db: State, edit tx: Tx, seen: Seen<Gear>) {
  id = seen.value.id
  item = db.item(id)
  _ = db.open_trip(item.trip_id, tx.now)
  seen.check_unchanged(gear.describe(db, id, item))
  db.forget_carrier(id)
}
