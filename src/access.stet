// Who may see and do what. Queries and mutations don't test the user themselves. They take `Staff`
// if they're only for leaders, and otherwise begin here.
import calls
import server/backend { Tx, User }
import server/private_rows
import ./roles { Role }
import ./rows { Item, Pack }
import ./state { PackKey, State }

// A leader, or a parent in one of the families. Only this module can make one.
pub check Viewer { pub readonly id: Text, pub readonly is_leader: Bool }

pub fn viewer(db: State, user: User) -> Viewer { admit(db, user.id, user.role) }

// The same for a mutation. It goes by the transaction's user, as the rules do.
pub fn actor(db: State, tx: Tx) -> Viewer { admit(db, tx.user_id, tx.role) }

fn admit(db: State, id: Str, rank: Int) -> Viewer {
  is_leader = rank >= Role.leader.rank()
  if not is_leader and not db.families.all().values().any(family => family.parent_ids.has(id)) {
    fail calls.forbidden("You've joined. Now ask a leader to add you to your family.")
  }

  Viewer { id, is_leader }
}

pub fn may_act_for(db: State, who: Viewer, family_id: Str) -> Bool {
  who.is_leader or db.is_parent(who.id, family_id)
}

pub fn check_acts_for(db: State, who: Viewer, family_id: Str) {
  _ = db.family(family_id)
  if not may_act_for(db, who, family_id) {
    fail calls.forbidden("Only that family's parents or a leader can do that.")
  }
}

pub fn own_loan(db: State, who: Viewer, item_id: Str) -> Item {
  item = db.item(item_id)
  check_acts_for(db, who, item.lender_id)
  item
}

// Gives the items whose carrier they may know. A parent doesn't get the whole plan, since the order
// in which it was dealt would rank the other children by their limits.
pub fn traceable_items(db: State, who: Viewer, trip_id: Str) -> List<(Text, Item)> {
  claim if who.is_leader {
    every id: Text {
      if db.items.row(id) is some(item) and item.trip_id == trip_id { result.has((id, item)) }
    }
  }

  db.items_on(trip_id).filter(((_, item)) => who.is_leader or is_involved(db, who, item))
}

pub fn item_to_return(db: State, who: Viewer, item_id: Str) -> Item {
  item = db.item(item_id)
  if who.is_leader or is_involved(db, who, item) { return item }
  fail calls.forbidden("Only its lender, the family that has it or a leader can tick that off.")
}

// Whether one of their own families lends the item, carries it or has it.
pub fn is_involved(db: State, who: Viewer, item: Item) -> Bool {
  db.is_parent(who.id, item.lender_id)
    or (item.carrier is some(carrier) and db.is_parent(who.id, carrier.family_id))
}

// Gives none if there's no such pack, or if it isn't theirs to see.
pub fn pack(db: State, who: Viewer, key: PackKey) -> Pack? {
  claim (result is not none)
    == (db.packs.get(key) is some(row)
      and (who.is_leader
        or (db.families.get(row.owner) is some(family) and family.parent_ids.has(who.id))))

  stored = try db.packs.get(key)
  if not may_act_for(db, who, stored.owner) { return none }
  try stored.read(private_rows.read_as(stored.owner))
}

// Gives those of a trip's packs that are theirs to see.
pub fn packs_on(db: State, who: Viewer, trip_id: Str) -> List<(PackKey, Pack)> {
  keys = db.packs.keys_in(:under(trip_id))
  only_opened(keys.map(key => (key, pack(db, who, key))))
}

fn only_opened(rows: [(PackKey, Pack?)]) -> List<(PackKey, Pack)> {
  claim if rows.all_distinct(row => row.0.1) { result.all_distinct(row => row.0.1) }
  claim every (key, opened) in result { rows.has((key, some(opened))) }
  claim every (key, tried) in rows {
    if tried is some(opened) { result.has((key, opened)) }
  }

  rows.filter_map(((key, opened)) => (key, try opened))
}

// A query that says who has an item claims this of each one. It goes by the saved rows, and not by
// is_involved, so that a mistake there can't change the rule too.
pub spec fn may_trace(db: State, user: User, item_id: Str) -> Bool {
  user.role >= Role.leader.rank()
    or (db.items.row(item_id) is some(item) and any id: Text {
      (item.lender_id == id or item.carrier?.family_id == id)
        and db.families.row(id) is some(family)
        and family.parent_ids.has(user.id)
    })
}

// A mutation that needs a pack claims this of each one that it opens.
pub spec fn may_open(db: State, tx: Tx, family_id: Str) -> Bool {
  tx.role >= Role.leader.rank() or db.is_parent(tx.user_id, family_id)
}
