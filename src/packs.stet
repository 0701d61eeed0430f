// Who is coming on a trip, their limits, and what their own packs weigh.
import calls { Edit }
import unicode
import server/backend { Staff, Tx, User }
import ../share/weights { Grams, Weight }
import ./access
import ./access { Viewer }
import ./rows { Age, Pack }
import ./state { PackKey, State }

pub data ListedPack {
  key hiker_id: Text,
  name: Text,
  age: Age,
  family_id: Text,
  family: Text,
  is_coming: Bool,
  limit: Weight?,
  own: Weight?,
  shared_grams: Int,
  room: Size,
}

// A leader gets everyone's, and a parent only their own families'.
export query list(user: User, db: State, trip_id: Text) -> List<ListedPack> {
  visible(db, access.viewer(db, user), trip_id)
}

// Gives the adults and then the children, each by name.
pub fn visible(db: State, viewer: Viewer, trip_id: Str) -> List<ListedPack> {
  claim if succeeds { are_true(db, trip_id, result) }
  claim if succeeds and viewer.is_leader {
    every id: Text {
      if db.packs.row((trip_id, id)) is not none {
        any pack in result { pack.hiker_id == id }
      }
    }
  }

  keys = db.packs.keys_in(:under(trip_id))
  var packs = List<ListedPack>()
  for done, key in keys {
    invariant are_true(db, trip_id, packs)
    invariant every pack in packs { keys[..done].has((trip_id, pack.hiker_id)) }
    invariant if viewer.is_leader {
      packs.size == done and every i in 0..done { packs[i].hiker_id == keys[i].1 }
    }

    if listed(db, viewer, key) is some(pack) { packs.push(pack) }
  }

  packs.sorted_by(pack => (pack.age is :child, unicode.lower(pack.name)))
}

// Each is on the trip, is listed once, and has the room that's shown.
pub spec fn are_true(db: State, trip_id: Str, packs: [ListedPack]) -> Bool {
  packs.all_distinct(pack => pack.hiker_id) and every pack in packs {
    db.packs.row((trip_id, pack.hiker_id)) is not none
      and pack.room == db.room((trip_id, pack.hiker_id))
  }
}

fn listed(db: State, viewer: Viewer, key: PackKey) -> ListedPack? {
  claim if succeeds and result is some(shown) {
    shown.hiker_id == key.1 and db.packs.row(key) is not none and shown.room == db.room(key)
  }

  claim if succeeds and viewer.is_leader and db.packs.row(key) is not none { result is not none }

  pack = try access.pack(db, viewer, key)
  hiker = db.hiker(key.1)
  ListedPack {
    hiker_id: key.1,
    name: hiker.name,
    age: hiker.age,
    family_id: hiker.family_id,
    family: db.family(hiker.family_id).name,
    is_coming: pack.is_coming,
    limit: as_weight(pack.limit),
    own: as_weight(pack.own_grams),
    shared_grams: db.load(key),
    room: pack.allowance() - db.load(key),
  }
}

fn as_weight(entered: Grams?) -> Weight? { Weight { grams: try entered } }

export mutation set_limit(
  _: Staff,
  edit db: State,
  edit tx: Tx,
  hiker_id: Text,
  trip_id: Text,
  limit: Edit<Weight?>,
) -> Weight? {
  pack = to_change(db, tx, (trip_id, hiker_id))
  typed = limit.over(as_weight(pack.limit))
  db.save_pack((trip_id, hiker_id), Pack { ..pack, limit: typed?.grams })
  typed
}

export mutation set_own_weight(
  edit db: State,
  edit tx: Tx,
  hiker_id: Text,
  trip_id: Text,
  weight: Edit<Weight?>,
) -> Weight? {
  pack = to_change(db, tx, (trip_id, hiker_id))
  typed = weight.over(as_weight(pack.own_grams))
  db.save_pack((trip_id, hiker_id), Pack { ..pack, own_grams: typed?.grams })
  typed
}

export mutation set_coming(
  edit db: State,
  edit tx: Tx,
  hiker_id: Text,
  trip_id: Text,
  is_coming: Bool,
) {
  pack = to_change(db, tx, (trip_id, hiker_id))
  db.save_pack((trip_id, hiker_id), Pack { ..pack, is_coming })
}

fn to_change(db: State, tx: Tx, key: PackKey) -> Pack {
  actor = access.actor(db, tx)
  _ = db.open_trip(key.0, tx.now)
  access.pack(db, actor, key)
    else fail calls.not_found("That isn't one of your hikers on this trip.")
}
