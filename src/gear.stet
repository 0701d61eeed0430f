// An item as it's shown to those who may know where it is.
import ./rows { Carrier, Item }
import ./state { State }

pub data Contact { id: Text, name: Text, phone: Text }

// A hiker who carries the item, or with no `hiker_id`, a family that has it.
pub data Holder { hiker_id: Text?, name: Text, family: Contact }

pub data Gear {
  key id: Text,
  name: Text,
  label: Text,
  grams: Int,
  is_adults_only: Bool,
  lender: Contact,
  holder: Holder?,
  is_unplaced: Bool,
  is_returned: Bool,
}

pub fn describe(db: State, id: Str, item: Item) -> Gear {
  claim if succeeds { shows_item(db, id, item, result) }

  need = db.need(item.need_id)
  Gear {
    id,
    name: need.name,
    label: item.label,
    grams: item.grams,
    is_adults_only: need.is_adults_only,
    lender: contact(db, item.lender_id),
    holder: item.carrier.map(carrier => holder(db, carrier)),
    is_unplaced: db.is_unplaced(item),
    is_returned: item.is_returned,
  }
}

// It's shown with its mark and its tick, and with its carrier or else as unplaced once the trip's
// gear has been shared out.
pub spec fn shows_item(db: State, id: Str, item: Item, shown: Gear) -> Bool {
  is_shared_out = db.trips.row(item.trip_id)?.is_shared_out == true
  shown.id == id
    and shown.is_adults_only == db.is_adults_only(item.need_id)
    and shown.holder?.hiker_id == item.carrier?.hiker_id
    and shown.holder?.family.id == item.carrier?.family_id
    and shown.is_returned == item.is_returned
    and shown.is_unplaced == (item.carrier is none and not item.is_returned and is_shared_out)
}

fn holder(db: State, carrier: Carrier) -> Holder {
  family = contact(db, carrier.family_id)
  hiker_id = carrier.hiker_id else return Holder { hiker_id: none, name: family.name, family }
  Holder { hiker_id, name: "{db.hiker(hiker_id).name} {family.name}", family }
}

fn contact(db: State, id: Str) -> Contact {
  family = db.family(id)
  Contact { id, name: family.name, phone: family.phone }
}
