// The children and adults who go on the school's trips.
import calls { Edit, Seen }
import server/backend { Staff, Tx }
import ../share/alphabet
import ./rows { Age, Hiker, Name }
import ./state { State }

pub data HikerDetails { name: Name, age: Age = :child }
pub data ListedHiker { key id: Text, details: HikerDetails }

pub fn in_family(db: State, family_id: Str) -> List<ListedHiker> {
  theirs = db.hikers.all().to_list().filter(((_, hiker)) => hiker.family_id == family_id)
  listed = theirs.map(((id, hiker)) => ListedHiker { id, details: details_of(hiker) })
  listed.sorted_by(hiker => alphabet.sort_key(hiker.details.name))
}

// A new hiker joins each trip that hasn't left yet.
export mutation add(
  _: Staff,
  edit db: State,
  edit tx: Tx,
  family_id: Text,
  details: HikerDetails,
) -> Text {
  _ = db.family(family_id)
  id = tx.new_id()
  db.hikers.insert(id, Hiker { family_id, name: details.name, age: details.age })
  for trip_id in db.trips.all().keys() {
    invariant db.overloads_nobody_new(old db) and db.only_enrolls(old db)

    if not db.has_left(trip_id, tx.now) { db.enroll((trip_id, id), family_id, limit: none) }
  }

  id
}

export mutation change(
  _: Staff,
  edit db: State,
  edit tx: Tx,
  id: Text,
  details: Edit<HikerDetails>,
) -> HikerDetails {
  // Only an adult who becomes a child loses anything, and only their adults-only gear.
  claim if succeeds {
    every item_id: Text {
      if (old db).items.row(item_id) is some(item) {
        is_now_a_child = (old db).is_adult(id) and result.age is :child
        is_theirs = item.carrier?.hiker_id == id
        db.items.row(item_id)
          == if is_now_a_child and is_theirs and db.is_adults_only(item.need_id) {
            db.out_of_pack(item, tx.now)
          } else {
            item
          }
      }
    }
  }

  saved = db.hiker(id)
  typed = details.over(details_of(saved))
  db.hikers.put(id, Hiker { ..saved, name: typed.name, age: typed.age })
  if saved.age is :adult and typed.age is :child {
    _ = db.take_off_children(db.adults_gear_of(id), tx.now)
  }

  typed
}

export mutation remove(_: Staff, edit db: State, edit tx: Tx, seen: Seen<ListedHiker>) {
  // What they carried only comes out of their packs, and no other loan changes.
  claim if succeeds {
    every item_id: Text {
      if (old db).items.row(item_id) is some(item) {
        is_theirs = item.carrier?.hiker_id == seen.value.id
        db.items.row(item_id) == if is_theirs { db.out_of_pack(item, tx.now) } else { item }
      }
    }
  }

  id = seen.value.id
  seen.check_unchanged(ListedHiker { id, details: details_of(db.hiker(id)) })
  db.remove_hiker(id, tx.now)
}

fn details_of(hiker: Hiker) -> HikerDetails { HikerDetails { name: hiker.name, age: hiker.age } }
