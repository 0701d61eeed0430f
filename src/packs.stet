// Who is coming on a trip, their limits, and what their own packs weigh.
import calls { Edit }
import server/backend { Staff, Tx, User }
import server/private_rows
import ../share/alphabet
import ../share/weights { Grams, Weight }
import ./access
import ./access { Viewer }
import ./rows { Age, Pack }
import ./state { PackKey, State }

pub data ListedPack {
  key hiker_id: Text,
  name: Text,
  age: Age,
  family_id: Text,
  family: Text,
  is_coming: Bool,
  limit: Weight?,
  own: Weight?,
  shared_grams: Int,
  room: Size,
}

// A leader gets everyone's, and a parent only their own families'.
export query list(user: User, db: State, trip_id: Text) -> List<ListedPack> {
  visible(db, access.viewer(db, user), trip_id)
}

// A leader gets every pack on the trip, which is what the placing goes by.
pub fn visible(db: State, viewer: Viewer, trip_id: Str) -> List<ListedPack> {
  claim if succeeds { are_as_saved(db, trip_id, result) }
  claim if succeeds and viewer.is_leader {
    every id: Text {
      if db.packs.row((trip_id, id)) is not none {
        any pack in result { pack.hiker_id == id }
      }
    }
  }

  in_order(db, access.packs_on(db, viewer, trip_id))
}

// Gives the adults and then the children, each by name. privacy.stet relies on its not reading the
// table of packs.
fn in_order(db: State, opened: [(PackKey, Pack)]) -> List<ListedPack> {
  claim if succeeds and opened.all_distinct(row => row.0.1) {
    result.all_distinct(shown => shown.hiker_id)
  }

  claim if succeeds {
    every shown in result {
      any (key, pack) in opened { shows_pack(db, key, pack, shown) }
    }
  }

  claim if succeeds {
    every (key, pack) in opened {
      any shown in result { shows_pack(db, key, pack, shown) }
    }
  }

  packs = opened.map(((key, pack)) => listed(db, key, pack))
  prove packs.size == opened.size
    and every i in 0..packs.size { shows_pack(db, opened[i].0, opened[i].1, packs[i]) }
  packs.sorted_by(pack => (pack.age is :child, alphabet.sort_key(pack.name)))
}

spec fn shows_pack(db: State, key: PackKey, pack: Pack, shown: ListedPack) -> Bool {
  shown.hiker_id == key.1
    and shown.room == pack.allowance() - db.load(key)
    and shows_age_and_family(db, shown)
}

spec fn shows_age_and_family(db: State, shown: ListedPack) -> Bool {
  db.hikers.row(shown.hiker_id) is some(hiker)
    and shown.age == hiker.age
    and shown.family_id == hiker.family_id
}

// Each is on the trip, is listed once, and has the room, the age and the family that are shown.
pub spec fn are_as_saved(db: State, trip_id: Str, packs: [ListedPack]) -> Bool {
  packs.all_distinct(pack => pack.hiker_id) and every pack in packs {
    db.packs.row((trip_id, pack.hiker_id)) is not none
      and pack.room == db.room((trip_id, pack.hiker_id))
      and shows_age_and_family(db, pack)
  }
}

fn listed(db: State, key: PackKey, pack: Pack) -> ListedPack {
  claim if succeeds { shows_pack(db, key, pack, result) }

  hiker = db.hiker(key.1)
  ListedPack {
    hiker_id: key.1,
    name: hiker.name,
    age: hiker.age,
    family_id: hiker.family_id,
    family: db.family(hiker.family_id).name,
    is_coming: pack.is_coming,
    limit: as_weight(pack.limit),
    own: as_weight(pack.own_grams),
    shared_grams: db.load(key),
    room: pack.allowance() - db.load(key),
  }
}

fn as_weight(entered: Grams?) -> Weight? { Weight { grams: try entered } }

export mutation set_limit(
  _: Staff,
  edit db: State,
  edit tx: Tx,
  hiker_id: Text,
  trip_id: Text,
  limit: Edit<Weight?>,
) -> Weight? {
  pack = to_change(db, tx, (trip_id, hiker_id))
  typed = limit.over(as_weight(pack.limit))
  db.save_pack((trip_id, hiker_id), Pack { ..pack, limit: typed?.grams })
  typed
}

export mutation set_own_weight(
  edit db: State,
  edit tx: Tx,
  hiker_id: Text,
  trip_id: Text,
  weight: Edit<Weight?>,
) -> Weight? {
  claim before private_rows.read_as(owner) { access.may_open(old db, old tx, owner) }

  pack = to_change(db, tx, (trip_id, hiker_id))
  typed = weight.over(as_weight(pack.own_grams))
  db.save_pack((trip_id, hiker_id), Pack { ..pack, own_grams: typed?.grams })
  typed
}

export mutation set_coming(
  edit db: State,
  edit tx: Tx,
  hiker_id: Text,
  trip_id: Text,
  is_coming: Bool,
) {
  claim before private_rows.read_as(owner) { access.may_open(old db, old tx, owner) }

  pack = to_change(db, tx, (trip_id, hiker_id))
  db.save_pack((trip_id, hiker_id), Pack { ..pack, is_coming })
}

fn to_change(db: State, tx: Tx, key: PackKey) -> Pack {
  actor = access.actor(db, tx)
  _ = db.open_trip(key.0, tx.now)
  access.pack(db, actor, key)
    else fail calls.not_found("That isn't one of your hikers on this trip.")
}
