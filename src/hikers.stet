// The children and adults who go on the school's trips.
import calls { Edit, Seen }
import server/backend { Staff, Tx }
import ../share/alphabet
import ./rows { Age, Hiker, Name }
import ./state { State }

pub data HikerDetails { name: Name, age: Age = :child }
pub data ListedHiker { key id: Text, details: HikerDetails }

pub fn in_family(db: State, family_id: Str) -> List<ListedHiker> {
  theirs = db.hikers.all().to_list().filter(((_, hiker)) => hiker.family_id == family_id)
  listed = theirs.map(((id, hiker)) => ListedHiker { id, details: details_of(hiker) })
  listed.sorted_by(hiker => alphabet.sort_key(hiker.details.name))
}

// A new hiker joins each trip that hasn't left yet.
export mutation add(
  _: Staff,
  edit db: State,
  edit tx: Tx,
  family_id: Text,
  details: HikerDetails,
) -> Text {
  _ = db.family(family_id)
  id = tx.new_id()
  db.hikers.insert(id, Hiker { family_id, name: details.name, age: details.age })
  for trip_id in db.trips.all().keys() {
    invariant db.overloads_nobody_new(old db) and db.only_enrolls(old db)

    if not db.has_left(trip_id, tx.now) { db.enroll((trip_id, id), family_id, limit: none) }
  }

  id
}

export mutation change(
  _: Staff,
  edit db: State,
  edit tx: Tx,
  id: Text,
  details: Edit<HikerDetails>,
) -> HikerDetails {
  saved = db.hiker(id)
  typed = details.over(details_of(saved))
  if saved.age is :adult and typed.age is :child { db.take_adults_gear_from(id, tx.now) }
  db.hikers.put(id, Hiker { ..saved, name: typed.name, age: typed.age })
  typed
}

export mutation remove(_: Staff, edit db: State, edit tx: Tx, seen: Seen<ListedHiker>) {
  id = seen.value.id
  seen.check_unchanged(ListedHiker { id, details: details_of(db.hiker(id)) })
  db.remove_hiker(id, tx.now)
}

fn details_of(hiker: Hiker) -> HikerDetails { HikerDetails { name: hiker.name, age: hiker.age } }
