// Gives a trip's gear to the placing, and saves its answer.
import ./packs { ListedPack }
import ./placing { Bearer, Piece, Placement }
import ./state { State }

// Places whatever has no carrier, and returns how many items didn't fit.
pub fn place_waiting(edit db: State, trip_id: Str, hikers: [ListedPack]) -> Int {
  proved require packs.are_as_saved(db, trip_id, hikers)

  // The placing never chooses someone whom hand_to then refuses, and all of its answer is saved.
  claim succeeds
  claim every placement in placing.place(waiting_pieces(old db, trip_id), bearers(hikers)) {
    is_saved(db, placement, hikers)
  }

  claim db.only_moves_gear(old db) and moves_only_waiting(db, old db, trip_id)
  claim db.misplaces_nothing_new(old db)
  claim every id: Text {
    if db.is_waiting(id, trip_id) { fits_nobody(db, trip_id, hikers, id) }
  }

  pieces = waiting_pieces(db, trip_id)
  placements = placing.place(pieces, bearers(hikers))

  // The placements are the waiting items, each of them once.
  prove placements.map(placement => placement.piece).all_distinct(piece => piece.id)
  prove placements.all_distinct(placement => placement.piece.id)
  prove every placement in placements { pieces.has(placement.piece) }
  prove every placement in placements { is_waiting_piece(db, trip_id, placement.piece) }
  prove every piece in pieces {
    any placement in placements { placement.piece == piece }
  }

  for done, placement in placements {
    invariant db.only_moves_gear(old db) and moves_only_waiting(db, old db, trip_id)
    invariant db.misplaces_nothing_new(old db)
    invariant every i in 0..done { is_saved(db, placements[i], hikers) }
    invariant every i in done..placements.size { db.is_waiting(placements[i].piece.id, trip_id) }
    invariant every h in 0..hikers.size {
      db.room((trip_id, hikers[h].hiker_id)) == hikers[h].room - placing.load(placements[..done], h)
    }

    // Rooms only shrink, so what didn't fit at its turn still doesn't.
    invariant every i in 0..done {
      placements[i].carrier is not none or fits_nobody(db, trip_id, hikers, placements[i].piece.id)
    }

    if placement.carrier is some(i) { db.hand_to(placement.piece.id, hikers[i].hiker_id) }
  }

  placements.count(placement => placement.carrier is none)
}

fn bearers(hikers: [ListedPack]) -> List<Bearer> {
  claim result.size == hikers.size and every i, hiker in hikers {
    result[i].room == hiker.room
      and result[i].is_adult == (hiker.age is :adult)
      and result[i].family_id == hiker.family_id
  }

  hikers.map(hiker => Bearer {
    room: hiker.room,
    is_adult: hiker.age is :adult,
    family_id: hiker.family_id,
  })
}

fn waiting_pieces(db: State, trip_id: Str) -> List<Piece> {
  claim result.all_distinct(piece => piece.id)
  claim every piece in result { is_waiting_piece(db, trip_id, piece) }
  claim every id: Text {
    if db.is_waiting(id, trip_id) {
      any piece in result { piece.id == id }
    }
  }

  is_own_gear_first = db.trips.get(trip_id)?.is_own_gear_first == true
  waiting = db.items_on(trip_id).filter(((_, item)) => item.is_waiting())
  waiting.map(((id, item)) => Piece {
    id,
    grams: item.grams,
    is_adults_only: db.is_adults_only(item.need_id),
    first_family: if is_own_gear_first { item.lender_id } else { none },
  })
}

// It stands for one of the trip's waiting items, with that item's weight, mark and first family.
spec fn is_waiting_piece(db: State, trip_id: Str, piece: Piece) -> Bool {
  is_switched_on = db.trips.row(trip_id)?.is_own_gear_first == true
  db.is_waiting(piece.id, trip_id)
    and db.items.row(piece.id) is some(item)
    and piece.grams == item.grams
    and piece.is_adults_only == db.is_adults_only(item.need_id)
    and piece.first_family == if is_switched_on { some(item.lender_id) } else { none }
}

spec fn is_saved(db: State, placement: Placement, hikers: [ListedPack]) -> Bool {
  db.items.row(placement.piece.id) is some(item) and match placement.carrier {
    some(i) => 0 <= i < hikers.size and item.carrier?.hiker_id == hikers[i].hiker_id
    none => item.carrier is none
  }
}

spec fn moves_only_waiting(db: State, was: State, trip_id: Str) -> Bool {
  every id: Text {
    was.is_waiting(id, trip_id) or db.items.row(id) == was.items.row(id)
  }
}

spec fn fits_nobody(db: State, trip_id: Str, hikers: [ListedPack], item_id: Str) -> Bool {
  every hiker in hikers { db.cannot_take((trip_id, hiker.hiker_id), item_id) }
}
