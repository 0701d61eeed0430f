// These tests break each rule on purpose. The mutations never do, so nothing else would notice if a
// rule were weakened or removed.
import time
import ./rows { Age }

pub const liv: PackKey = ("lake", "liv")
const livs_pack = Pack { limit: 5000, own_grams: 3000 }

pub const stove = Item {
  trip_id: "lake",
  need_id: "stoves",
  lender_id: "berg",
  grams: 2000,
  carrier: Carrier { hiker_id: "liv", family_id: "ek" },
}

// Ann Berg has lent the only stove, and it takes Bo Ek's daughter Liv exactly to her limit.
pub fn sample_state() -> State {
  var db = State {}
  db.families.insert("berg", Family { name: "Berg", parent_ids: ["ann"] })
  db.families.insert("ek", Family { name: "Ek", parent_ids: ["bo"] })
  db.hikers.insert("liv", Hiker { family_id: "ek", name: "Liv", age: :child })
  db.hikers.insert("nils", Hiker { family_id: "berg", name: "Nils", age: :child })
  db.trips.insert("lake", Trip { name: "Lake", starts_on: time.date(Moment.epoch()) })
  db.needs.insert("stoves", Need { trip_id: "lake", name: "Stove", wanted: 1 })
  db.items.insert("stove", stove)
  db.packs.insert(liv, Private("ek", livs_pack))
  db.packs.insert(("lake", "nils"), Private("berg", Pack { limit: 6000, own_grams: 500 }))
  db.loads.insert(liv, 2000)
  db
}

// Makes one change, and runs the rules on it. `later` is how long after the trip's first day began.
fn is_allowed(
  user_id: Str,
  later: Duration = 0s,
  before: State = sample_state(),
  make_edit: fn(edit State),
) -> Bool {
  role = if user_id == "leader" { Role.leader } else { Role.parent }
  var after = copy before, tx = saved_state.fake_tx(user_id, Moment.epoch() + later, role.rank())
  make_edit(edit after)
  saved_state.run_rules(before, after, edit tx)
  tx.broken_rule is none
}

fn force_pack(edit db: State, pack: Pack) { db.packs.put(liv, Private("ek", pack)) }

fn force_stove(edit db: State, changed: Item?) {
  db.items.remove("stove")
  db.loads.remove(liv)
  item = changed else return
  db.items.put("stove", item)
  if item.carrier?.hiker_id is not none { db.loads.put(liv, item.grams) }
}

test "only a leader can set someone else's name" {
  user = each("ann", "bo", "leader")
  expect is_allowed(user, db => db.names.put("ann", "Ann")) == (user != "bo")
}

test "only a leader changes the families, the trips and the gear lists" {
  user = each("bo", "leader")
  tents = Need { trip_id: "lake", name: "Tent", wanted: 1 }
  expect is_allowed(user, db => db.families.remove("berg")) == (user == "leader")
  expect is_allowed(user, db => db.hikers.remove("liv")) == (user == "leader")
  expect is_allowed(user, db => db.trips.remove("lake")) == (user == "leader")
  expect is_allowed(user, db => db.needs.put("tents", tents)) == (user == "leader")
}

test "only a leader changes the plan that an undo brings back" {
  user = each("bo", "leader")
  expect is_allowed(user, db => db.earlier_plans.put("lake", EarlierPlan { hiker_ids: Map() }))
    == (user == "leader")
}

test "a parent changes only their own family's packs, and never a limit" {
  user = each("ann", "bo", "leader")
  (lighter, stronger) = (Pack { ..livs_pack, own_grams: 2500 }, Pack { ..livs_pack, limit: 6000 })
  expect is_allowed(user, db => force_pack(edit db, lighter)) == (user != "ann")
  expect is_allowed(user, db => force_pack(edit db, stronger)) == (user == "leader")
  expect not is_allowed("bo", db => db.packs.put(liv, Private("berg", livs_pack)))
}

test "a parent changes only their own family's loans" {
  user = each("ann", "bo", "cy")
  (lighter, returned) = (Item { ..stove, grams: 1000 }, Item { ..stove, is_returned: true })
  expect is_allowed(user, db => force_stove(edit db, none)) == (user == "ann")
  expect is_allowed(user, db => force_stove(edit db, lighter)) == (user == "ann")
  expect is_allowed(user, db => force_stove(edit db, returned)) == (user != "cy")
  expect not is_allowed(user, db => force_stove(edit db, Item { ..stove, lender_id: "ek" }))
}

test "only a leader hands out gear" {
  user = each("ann", "leader")
  weightless = Item { ..stove, grams: 0, carrier: Carrier { hiker_id: "nils", family_id: "berg" } }
  expect is_allowed(user, db => force_stove(edit db, weightless)) == (user == "leader")
}

test "a pack belongs to its hiker's family" {
  family = each("berg", "ek")
  is_hers = family == "ek"
  expect is_allowed("leader", db => db.packs.put(("hill", "liv"), Private(family, Pack {})))
    == is_hers
  expect is_allowed("leader", db => db.packs.put(liv, Private(family, livs_pack))) == is_hers
  renamed = Hiker { family_id: family, name: "Livia", age: :child }
  expect is_allowed("leader", db => db.hikers.put("liv", renamed)) == is_hers
}

test "a carrier is listed under their own family" {
  family_id = each("berg", "ek")
  weightless = Item { ..stove, grams: 0, carrier: Carrier { hiker_id: "nils", family_id } }
  expect is_allowed("leader", db => force_stove(edit db, weightless)) == (family_id == "berg")
  refiled = Item { ..stove, carrier: Carrier { hiker_id: "liv", family_id } }
  expect is_allowed("leader", db => force_stove(edit db, refiled)) == (family_id == "ek")
}

test "gear is only left with one of the families, and only once its trip has left" {
  family_id = each("berg", "ek", "nobody")
  taken = Item { ..stove, grams: 100_000, carrier: Carrier { hiker_id: none, family_id } }
  expect not is_allowed("leader", db => force_stove(edit db, taken))
  expect not is_allowed("ann", 24h, db => force_stove(edit db, taken))
  expect is_allowed("leader", 24h, db => force_stove(edit db, taken)) == (family_id != "nobody")
}

test "what was lent doesn't become something else" {
  axes = Need { trip_id: "lake", name: "Axe", wanted: 1 }
  expect not is_allowed("leader", db => db.needs.put("stoves", axes))
  expect not is_allowed("leader", db => {
    db.needs.put("axes", axes)
    force_stove(edit db, Item { ..stove, need_id: "axes" })
  })

  expect is_allowed("leader", db => {
    force_stove(edit db, none)
    db.needs.put("stoves", axes)
  })
}

test "gear that has left isn't forgotten until it's home" {
  forgotten: Item? =
    each(none, some(Item { ..stove, carrier: none }), some(Item { ..stove, lender_id: "ek" }))
  expect is_allowed("leader", db => force_stove(edit db, forgotten))
  expect not is_allowed("leader", 24h, db => force_stove(edit db, forgotten))

  postponed = Trip { name: "Lake", starts_on: time.date(Moment.epoch() + 240h) }
  expect not is_allowed("leader", 24h, db => db.trips.put("lake", postponed))
}

test "a trip that has set off has left that same day, and can't be called back" {
  var before = sample_state()
  waiting = before.trip("lake")
  before.trips.put("lake", Trip { ..waiting, has_set_off: true })
  expect not is_allowed("leader", before: before, db => db.trips.put("lake", waiting))
  expect not is_allowed("leader", before: before, db => db.forget_carrier("stove"))
}

test "nothing that a reminder names is removed until the gear is home" {
  removed = each("lake", "liv", "berg", "ek")
  expect is_allowed("leader", db => force_removal(edit db, removed))
  expect not is_allowed("leader", 24h, db => force_removal(edit db, removed))

  var before = sample_state()
  force_stove(edit before, Item { ..stove, is_returned: true })
  expect is_allowed("leader", 24h, before, db => force_removal(edit db, removed))
}

test "gear is only back home by a tick, which changes nothing else" {
  ticked = Item { ..stove, is_returned: true }
  expect is_allowed("leader", 24h, db => db.items.put("stove", ticked))
  expect not is_allowed("leader", db => force_stove(edit db, Item { ..ticked, carrier: none }))
  expect not is_allowed("leader", 24h, db => {
    db.items.put("stove", ticked)
    match each(0, 1, 2) {
      0 => db.hikers.remove("nils")
      1 => db.packs.remove(("lake", "nils"))
      else => db.trips.remove("lake")
    }
  })

  expect not is_allowed("leader", db => {
    force_stove(edit db, none)
    db.items.put("another", Item { ..ticked, carrier: none })
  })
}

test "a family isn't removed while it has another's gear" {
  var before = sample_state()
  before.families.insert("falk", Family { name: "Falk" })
  is_returned = each(false, true)
  taken = Item { ..stove, is_returned, carrier: Carrier { hiker_id: none, family_id: "falk" } }
  force_stove(edit before, taken)
  expect is_allowed("leader", 24h, before, db => db.families.remove("falk")) == is_returned
}

fn force_removal(edit db: State, id: Str) {
  db.trips.remove(id)
  db.hikers.remove(id)
  db.families.remove(id)
}

test "a load is the weight of the hiker's gear" {
  expect not is_allowed("leader", db => db.loads.put(liv, 0))
}

test "no gear takes a hiker over their limit" {
  expect not is_allowed("leader", db => force_stove(edit db, Item { ..stove, grams: 2001 }))
  expect not is_allowed("leader", db => db.packs.remove(liv))
  pack = each(
    Pack { ..livs_pack, limit: 4999 },
    Pack { ..livs_pack, limit: none },
    Pack { ..livs_pack, own_grams: 3001 },
    Pack { ..livs_pack, own_grams: none },
    Pack { ..livs_pack, is_coming: false },
  )
  expect not is_allowed("leader", db => force_pack(edit db, pack))
}

test "no more is lent than is needed" {
  expect not is_allowed("leader", db => db.items.put("another", Item { ..stove, carrier: none }))
  expect not is_allowed("leader", db => db.needs.remove("stoves"))
}

test "no child carries adults-only gear" {
  (is_marked, age, is_carried) = (each(false, true), each(Age.child, :adult), each(false, true))
  var before = sample_state()
  force_risk(edit before, is_marked, age, is_carried)
  if is_marked and age is :child and is_carried { return }

  // Whichever of the three is changed last, that change is refused.
  expect not is_allowed("leader", before: before, db => force_risk(edit db, true, :child, true))
  expect is_allowed("leader", db => force_risk(edit db, is_marked, age, is_carried))
}

fn force_risk(edit db: State, is_adults_only: Bool, age: Age, is_carried: Bool) {
  (need, hiker) = (db.need("stoves"), db.hiker("liv"))
  if need.is_adults_only != is_adults_only {
    db.needs.put("stoves", Need { ..need, is_adults_only })
  }

  if hiker.age != age { db.hikers.put("liv", Hiker { ..hiker, age }) }
  if (db.item("stove").carrier is not none) != is_carried {
    force_stove(edit db, if is_carried { stove } else { Item { ..stove, carrier: none } })
  }
}
