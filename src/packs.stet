// Who is coming on a trip, their limits, and what their own packs weigh.
import calls { Edit }
import unicode
import server/backend { Staff, Tx, User }
import ../share/weights { Grams, Weight }
import ./access
import ./access { Viewer }
import ./rows { Age, Pack }
import ./state { PackKey, State }

pub data ListedPack {
  key hiker_id: Text,
  name: Text,
  age: Age,
  family_id: Text,
  family: Text,
  is_coming: Bool,
  limit: Weight?,
  own: Weight?,
  shared_grams: Int,
  room: Size,
}

// A leader gets everyone's, and a parent only their own families'.
export query list(user: User, db: State, trip_id: Text) -> List<ListedPack> {
  visible(db, access.viewer(db, user), trip_id)
}

// Gives the adults and then the children, each by name.
pub fn visible(db: State, viewer: Viewer, trip_id: Str) -> List<ListedPack> {
  packs = db.packs.all().under(trip_id).keys().filter_map(key => listed(db, viewer, key))
  packs.sorted_by(pack => (pack.age is :child, unicode.lower(pack.name)))
}

fn listed(db: State, viewer: Viewer, key: PackKey) -> ListedPack? {
  pack = try access.pack(db, viewer, key)
  hiker = db.hiker(key.1)
  ListedPack {
    hiker_id: key.1,
    name: hiker.name,
    age: hiker.age,
    family_id: hiker.family_id,
    family: db.family(hiker.family_id).name,
    is_coming: pack.is_coming,
    limit: as_weight(pack.limit),
    own: as_weight(pack.own_grams),
    shared_grams: db.load(key),
    room: pack.allowance() - db.load(key),
  }
}

fn as_weight(entered: Grams?) -> Weight? { Weight { grams: try entered } }

export mutation set_limit(
  _: Staff,
  edit db: State,
  edit tx: Tx,
  hiker_id: Text,
  trip_id: Text,
  limit: Edit<Weight?>,
) -> Weight? {
  pack = to_change(db, tx, (trip_id, hiker_id))
  typed = limit.over(as_weight(pack.limit))
  db.save_pack((trip_id, hiker_id), Pack { ..pack, limit: typed?.grams })
  typed
}

export mutation set_own_weight(
  edit db: State,
  edit tx: Tx,
  hiker_id: Text,
  trip_id: Text,
  weight: Edit<Weight?>,
) -> Weight? {
  pack = to_change(db, tx, (trip_id, hiker_id))
  typed = weight.over(as_weight(pack.own_grams))
  db.save_pack((trip_id, hiker_id), Pack { ..pack, own_grams: typed?.grams })
  typed
}

export mutation set_coming(
  edit db: State,
  edit tx: Tx,
  hiker_id: Text,
  trip_id: Text,
  is_coming: Bool,
) {
  pack = to_change(db, tx, (trip_id, hiker_id))
  db.save_pack((trip_id, hiker_id), Pack { ..pack, is_coming })
}

fn to_change(db: State, tx: Tx, key: PackKey) -> Pack {
  actor = access.actor(db, tx)
  _ = db.open_trip(key.0, tx.now)
  access.pack(db, actor, key)
    else fail calls.not_found("That isn't one of your hikers on this trip.")
}
