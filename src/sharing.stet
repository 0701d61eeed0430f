// Gives a trip's gear to the placing, and saves its answer.
import ./packs { ListedPack }
import ./placing { Bearer, Piece, Placement }
import ./rows { EarlierPlan }
import ./state { State }

pub fn plan_to_remember(db: State, trip_id: Str) -> EarlierPlan {
  claim db.has_plan(trip_id, result)

  var hiker_ids = Map<Text, Text>()
  items = db.items_on(trip_id)
  for done, (item_id, item) in items {
    invariant every i in 0..done { hiker_ids.get(items[i].0) == items[i].1.carrier?.hiker_id }
    invariant every id: Text {
      if hiker_ids.get(id) is some(hiker_id) {
        db.items.row(id) is some(row)
          and row.trip_id == trip_id
          and row.carrier?.hiker_id == hiker_id
      }
    }

    if item.carrier?.hiker_id is some(hiker_id) { hiker_ids[item_id] = hiker_id }
  }

  EarlierPlan { hiker_ids, grams: Map.of(items, ((id, item)) => (id, item.grams)) }
}

// Returns how many items changed carrier.
pub fn restore(edit db: State, trip_id: Str, earlier: EarlierPlan) -> Int {
  claim succeeds and db.only_moves_gear(old db)
  claim db.keeps_other_trips_gear(old db, trip_id)
    and db.has_only_earlier_carriers(trip_id, earlier)
  claim every hiker_id: Text {
    db.packs.row((trip_id, hiker_id)) is none or db.has_all_back((trip_id, hiker_id), earlier)
  }

  items = db.items_on(trip_id)
  prove every (id, item) in items { item.trip_id == trip_id and db.items.row(id) == item }
  take_all_off(edit db, trip_id)
  keys = db.packs.keys_in(:under(trip_id))
  prove keys.all_distinct(key => key.1)
  for done, key in keys {
    invariant db.only_moves_gear(old db) and db.keeps_other_trips_gear(old db, trip_id)
    invariant db.has_only_earlier_carriers(trip_id, earlier)
    invariant every i in 0..done { db.has_all_back(keys[i], earlier) }
    invariant every id: Text {
      if db.items.row(id) is some(item) and item.trip_id == trip_id {
        every i in done..keys.size { item.carrier?.hiker_id != keys[i].1 }
      }
    }

    theirs = items.filter(((id, item)) => earlier.hiker_for(id, item) == key.1)
    prove key.0 == trip_id
    prove every id: Text {
      if (old db).items.row(id) is some(item) and item.trip_id == trip_id {
        earlier.hiker_ids.get(id) != key.1
          or db.has_got_heavier(id, earlier)
          or theirs.has((id, item))
      }
    }

    db.give_back(key, theirs)
  }

  items.count(((id, was)) => db.items.get(id)?.carrier != was.carrier)
}

pub fn take_all_off(edit db: State, trip_id: Str) {
  claim succeeds
  claim every id: Text {
    if db.items.row(id) is some(item) and item.trip_id == trip_id { item.carrier is none }
  }

  claim db.only_moves_gear(old db) and db.keeps_other_trips_gear(old db, trip_id)

  items = db.items_on(trip_id)
  for done, (item_id, _) in items {
    invariant db.only_moves_gear(old db)
    invariant every i in 0..done { db.items.row(items[i].0)?.carrier is none }
    invariant db.keeps_other_trips_gear(old db, trip_id)

    db.take_off(item_id)
  }
}

// Places whatever has no carrier, and returns how many items didn't fit.
pub fn place_waiting(edit db: State, trip_id: Str, hikers: [ListedPack]) -> Int {
  proved require packs.are_true(db, trip_id, hikers)

  // The placing never chooses someone whom hand_to then refuses, and all of its answer is saved.
  claim succeeds
  claim every placement in placing.place(waiting_pieces(old db, trip_id), bearers(hikers)) {
    is_saved(db, placement, hikers)
  }

  claim db.only_moves_gear(old db) and moves_only_waiting(db, old db, trip_id)
  claim db.misplaces_nothing_new(old db)
  claim every id: Text {
    if db.is_waiting(id, trip_id) { fits_nobody(db, trip_id, hikers, id) }
  }

  pieces = waiting_pieces(db, trip_id)
  placements = placing.place(pieces, bearers(hikers))

  // The placements are the waiting items, each of them once.
  prove placements.map(placement => placement.piece).all_distinct(piece => piece.id)
  prove placements.all_distinct(placement => placement.piece.id)
  prove every placement in placements { pieces.has(placement.piece) }
  prove every placement in placements { is_true(db, trip_id, placement.piece) }
  prove every piece in pieces {
    any placement in placements { placement.piece == piece }
  }

  for done, placement in placements {
    invariant db.only_moves_gear(old db) and moves_only_waiting(db, old db, trip_id)
    invariant db.misplaces_nothing_new(old db)
    invariant every i in 0..done { is_saved(db, placements[i], hikers) }
    invariant every i in done..placements.size { db.is_waiting(placements[i].piece.id, trip_id) }
    invariant every h in 0..hikers.size {
      db.room((trip_id, hikers[h].hiker_id)) == hikers[h].room - placing.load(placements[..done], h)
    }

    // Rooms only shrink, so what didn't fit at its turn still doesn't.
    invariant every i in 0..done {
      placements[i].carrier is not none or fits_nobody(db, trip_id, hikers, placements[i].piece.id)
    }

    if placement.carrier is some(i) { db.hand_to(placement.piece.id, hikers[i].hiker_id) }
  }

  placements.count(placement => placement.carrier is none)
}

fn bearers(hikers: [ListedPack]) -> List<Bearer> {
  claim result.size == hikers.size and every i, hiker in hikers {
    result[i].room == hiker.room
      and result[i].is_adult == (hiker.age is :adult)
      and result[i].family_id == hiker.family_id
  }

  hikers.map(hiker => Bearer {
    room: hiker.room,
    is_adult: hiker.age is :adult,
    family_id: hiker.family_id,
  })
}

fn waiting_pieces(db: State, trip_id: Str) -> List<Piece> {
  claim result.all_distinct(piece => piece.id)
  claim every piece in result { is_true(db, trip_id, piece) }
  claim every id: Text {
    if db.is_waiting(id, trip_id) {
      any piece in result { piece.id == id }
    }
  }

  is_own_gear_first = db.trips.get(trip_id)?.is_own_gear_first == true
  waiting = db.items_on(trip_id).filter(((_, item)) => item.needs_carrier())
  waiting.map(((id, item)) => Piece {
    id,
    grams: item.grams,
    is_adults_only: db.is_adults_only(item.need_id),
    first_family: if is_own_gear_first { item.lender_id } else { none },
  })
}

spec fn is_true(db: State, trip_id: Str, piece: Piece) -> Bool {
  is_switched_on = db.trips.row(trip_id)?.is_own_gear_first == true
  db.is_waiting(piece.id, trip_id)
    and db.items.row(piece.id) is some(item)
    and piece.grams == item.grams
    and piece.is_adults_only == db.is_adults_only(item.need_id)
    and piece.first_family == if is_switched_on { some(item.lender_id) } else { none }
}

spec fn is_saved(db: State, placement: Placement, hikers: [ListedPack]) -> Bool {
  db.items.row(placement.piece.id) is some(item) and match placement.carrier {
    some(i) => 0 <= i < hikers.size and item.carrier?.hiker_id == hikers[i].hiker_id
    none => item.carrier is none
  }
}

spec fn moves_only_waiting(db: State, was: State, trip_id: Str) -> Bool {
  every id: Text {
    was.is_waiting(id, trip_id) or db.items.row(id) == was.items.row(id)
  }
}

spec fn fits_nobody(db: State, trip_id: Str, hikers: [ListedPack], item_id: Str) -> Bool {
  every hiker in hikers { db.cannot_take((trip_id, hiker.hiker_id), item_id) }
}
