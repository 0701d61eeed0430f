// Remembers who carries what before a "Start over", and brings that plan back. The two requests are
// in plan.stet.
import ./rows { EarlierPlan, Item }
import ./state { State }

pub fn plan_to_remember(db: State, trip_id: Str) -> EarlierPlan {
  claim db.has_plan(trip_id, result)

  var hiker_ids = Map<Text, Text>()
  items = db.items_on(trip_id)
  for done, (item_id, item) in items {
    invariant every i in 0..done { hiker_ids.get(items[i].0) == items[i].1.carrier?.hiker_id }
    invariant every id: Text {
      if hiker_ids.get(id) is some(hiker_id) {
        db.items.row(id) is some(row)
          and row.trip_id == trip_id
          and row.carrier?.hiker_id == hiker_id
      }
    }

    if item.carrier?.hiker_id is some(hiker_id) { hiker_ids[item_id] = hiker_id }
  }

  EarlierPlan { hiker_ids, grams: Map.of(items, ((id, item)) => (id, item.grams)) }
}

// Gives each hiker back what they can still take of what they had, and unplaces the rest. Returns
// how many items changed carrier.
pub fn restore(edit db: State, trip_id: Str, earlier: EarlierPlan) -> Int {
  claim succeeds and db.only_moves_gear(old db)
  claim db.keeps_other_trips_gear(old db, trip_id)
    and db.has_only_earlier_carriers(trip_id, earlier)
  claim every hiker_id: Text {
    db.packs.row((trip_id, hiker_id)) is none or db.has_all_back((trip_id, hiker_id), earlier)
  }

  items = db.items_on(trip_id)
  prove every (id, item) in items { item.trip_id == trip_id and db.items.row(id) == item }
  db.forget_all_carriers(trip_id)
  keys = db.packs.keys_in(:under(trip_id))
  prove keys.all_distinct(key => key.1)
  for done, key in keys {
    invariant db.only_moves_gear(old db) and db.keeps_other_trips_gear(old db, trip_id)
    invariant db.has_only_earlier_carriers(trip_id, earlier)
    invariant every i in 0..done { db.has_all_back(keys[i], earlier) }
    invariant every id: Text {
      if db.items.row(id) is some(item) and item.trip_id == trip_id {
        every i in done..keys.size { item.carrier?.hiker_id != keys[i].1 }
      }
    }

    theirs = items.filter(((id, item)) => hiker_for(earlier, id, item) == key.1)
    prove key.0 == trip_id
    prove every id: Text {
      if (old db).items.row(id) is some(item) and item.trip_id == trip_id {
        earlier.hiker_ids.get(id) != key.1
          or db.has_got_heavier(id, earlier)
          or theirs.has((id, item))
      }
    }

    db.give_back(key, theirs)
  }

  items.count(((id, was)) => db.items.get(id)?.carrier != was.carrier)
}

// Gives the hiker whom an undo offers the item to. One that has got heavier stays unplaced, as the
// edit itself left it, so that its lender can't measure that hiker's room.
fn hiker_for(earlier: EarlierPlan, item_id: Str, item: Item) -> Text? {
  if earlier.grams.get(item_id) is some(was) and item.grams > was { return none }
  earlier.hiker_ids.get(item_id)
}
