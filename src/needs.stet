// A trip's gear list: what's needed, and what has been lent for each need.
import calls { Edit, Seen }
import server/backend { Staff, Tx, User }
import ./access
import ./access { Viewer }
import ./loans { Loan }
import ./rows { Name, Need, Quantity, Remark }
import ./state { State }

pub data NeedDetails { name: Name, wanted: Quantity = 1, remark: Remark = "" }
pub data ListedNeed { key id: Text, details: NeedDetails, is_adults_only: Bool, loans: List<Loan> }

export query list(user: User, db: State, trip_id: Text) -> List<ListedNeed> {
  viewer = access.viewer(db, user)
  db.needs_on(trip_id).map(((id, _)) => listed(db, viewer, id))
}

fn listed(db: State, viewer: Viewer, id: Str) -> ListedNeed {
  lent = db.lent_for(id).map(item_id => loans.listed(db, viewer, item_id))
  need = db.need(id)
  ListedNeed { id, details: details_of(need), is_adults_only: need.is_adults_only, loans: lent }
}

fn details_of(need: Need) -> NeedDetails {
  NeedDetails { name: need.name, wanted: need.wanted, remark: need.remark }
}

export mutation add(
  _: Staff,
  edit db: State,
  edit tx: Tx,
  trip_id: Text,
  details: NeedDetails,
) -> Text {
  _ = db.open_trip(trip_id, tx.now)
  NeedDetails { name, wanted, remark } = details
  id = tx.new_id()
  save(edit db, id, Need { trip_id, name, wanted, remark })
  id
}

export mutation change(
  _: Staff,
  edit db: State,
  edit tx: Tx,
  id: Text,
  details: Edit<NeedDetails>,
) -> NeedDetails {
  saved = db.need(id)
  _ = db.open_trip(saved.trip_id, tx.now)
  typed = details.over(details_of(saved))
  NeedDetails { name, wanted, remark } = typed
  save(edit db, id, Need { ..saved, name, wanted, remark })
  typed
}

// Returns how many items lost their carrier. It takes no Seen, since the mark is wanted whoever has
// just been given the gear.
export mutation set_adults_only(
  _: Staff,
  edit db: State,
  edit tx: Tx,
  id: Text,
  is_adults_only: Bool,
) -> Int {
  claim if succeeds { db.needs.row(id)?.is_adults_only == is_adults_only }
  claim if (old db).needs.row(id) is some(need) and (old db).has_left(need.trip_id, tx.now) {
    fails
  }

  // Only a new mark moves anything, and only that need's loans, and only off children.
  claim if succeeds {
    every item_id: Text {
      if (old db).items.row(item_id) is some(item) {
        is_with_child = item.carrier?.hiker_id is some(hiker_id) and not db.is_adult(hiker_id)
        db.items.row(item_id)
          == if is_adults_only and item.need_id == id and is_with_child {
            db.out_of_pack(item, tx.now)
          } else {
            item
          }
      }
    }
  }

  saved = db.need(id)
  _ = db.open_trip(saved.trip_id, tx.now)
  lost = if is_adults_only { db.take_off_children(db.lent_for(id), tx.now) } else { 0 }
  save(edit db, id, Need { ..saved, is_adults_only })
  lost
}

// Its loans go with it, so the leader has to have seen them all.
export mutation remove(_: Staff, edit db: State, edit tx: Tx, seen: Seen<ListedNeed>) {
  id = seen.value.id
  _ = db.open_trip(db.need(id).trip_id, tx.now)
  seen.check_unchanged(listed(db, access.actor(db, tx), id))
  db.remove_need(id, tx.now)
}

pub fn save(edit db: State, id: Str, need: Need) {
  lent = db.lent_count(id)
  if need.wanted < lent {
    fail calls.invalid("{lent} have been lent already. Withdraw a loan first.")
  }

  // Its loans go by its name, so a lent stove would become an axe.
  if lent > 0 and db.needs.get(id) is some(saved) and saved.name != need.name {
    fail calls.invalid(
      "{saved.name} can't be renamed while it has loans. They have to be withdrawn first."
    )
  }

  db.needs.put(id, need)
}
