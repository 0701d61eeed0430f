// The tests behind State.rules and State.invariants. Each compares the State before a change with
// the State after it.
part of state

// ## What a parent has to leave alone

fn has_same_school(before: State, after: State) -> Bool {
  after.families.all_changes(before.families, (_, _, _) => false)
    and after.hikers.all_changes(before.hikers, (_, _, _) => false)
    and after.trips.all_changes(before.trips, (_, _, _) => false)
    and after.needs.all_changes(before.needs, (_, _, _) => false)
    and after.earlier_plans.all_changes(before.earlier_plans, (_, _, _) => false)
}

fn edits_only_own_packs(before: State, after: State, user_id: Str) -> Bool {
  after.packs.all_changes(before.packs, (_, old_pack, new_pack) => {
    (some(was), some(now)) = (old_pack, new_pack) else return false
    before.is_parent(user_id, was.owner)
      and now.owner == was.owner
      and open_pack(now).limit == open_pack(was).limit
  })
}

// A carrier's family may put an item down or hand it back, but the loan itself is its lender's.
fn edits_only_own_loans(before: State, after: State, user_id: Str) -> Bool {
  after.items.all_changes(before.items, (_, old_item, new_item) => match (old_item, new_item) {
    (some(was), some(now)) if before.is_parent(user_id, was.lender_id) =>
      now.lender_id == was.lender_id
    (some(was), some(now)) => was.carrier is some(carrier)
      and before.is_parent(user_id, carrier.family_id)
      and now == Item { ..was, carrier: now.carrier, is_returned: now.is_returned }
    (some(item), none) | (none, some(item)) => before.is_parent(user_id, item.lender_id)
    (none, none) => true
  })
}

fn hands_out_nothing(before: State, after: State) -> Bool {
  after.items.all_new_values(before.items, item => item.carrier, carrier => carrier is none)
}

// ## What holds for everyone

// Who may see a limit goes by the pack's owner, and not by the hiker's row.
fn keeps_packs_in_family(before: State, after: State) -> Bool {
  nobody_moves = after.hikers.all_changes(before.hikers, (_, old_hiker, new_hiker) => {
    (some(was), some(now)) = (old_hiker, new_hiker) else return true
    now.family_id == was.family_id
  })

  nobody_moves and after.packs.all_changes(before.packs, (key, old_pack, new_pack) => {
    pack = new_pack else return true
    if old_pack is some(was) { return pack.owner == was.owner }
    after.hikers.get(key.1)?.family_id == pack.owner
  })
}

// Whether gear is owed, and who is reminded, go by the family that's saved with its carrier.
fn names_carriers_family(before: State, after: State) -> Bool {
  after.items.all_changes(before.items, (_, old_item, new_item) => {
    item = new_item else return true
    carrier = item.carrier else return true
    hiker_id = carrier.hiker_id else return true
    old_item?.carrier == carrier
      or after.packs.get((item.trip_id, hiker_id))?.owner == carrier.family_id
  })
}

// Until a trip has left, this would be a way round the limits.
fn leaves_with_families_only_afterward(before: State, after: State, now: Moment) -> Bool {
  after.items.all_changes(before.items, (_, old_item, new_item) => {
    item = new_item else return true
    carrier = item.carrier else return true
    not carrier.is_family()
      or old_item?.carrier == carrier
      or (after.has_left(item.trip_id, now) and after.families.has(carrier.family_id))
  })
}

// A loan has no name of its own, but goes by its need's.
fn keeps_names_of_loans(before: State, after: State) -> Bool {
  stays_with_need = after.items.all_changes(before.items, (_, old_item, new_item) => {
    (some(was), some(now)) = (old_item, new_item) else return true
    now.need_id == was.need_id
  })

  stays_with_need and after.needs.all_changes(before.needs, (id, old_need, new_need) => {
    (some(was), some(now)) = (old_need, new_need) else return true
    now.name == was.name or after.lent_count(id) == 0
  })
}

fn remembers_what_is_owed(before: State, after: State, now: Moment) -> Bool {
  stays_left = after.trips.all_changes(before.trips, (id, _, new_trip) => {
    not before.has_left(id, now) or new_trip is none or after.has_left(id, now)
  })

  stays_left and after.items.all_changes(before.items, (_, old_item, new_item) => {
    was = old_item else return true
    if not (was.is_owed() and before.has_left(was.trip_id, now)) { return true }
    item = new_item else return false
    item.carrier is not none and item.lender_id == was.lender_id and item.trip_id == was.trip_id
  })
}

// A reminder is found by its trip, and says who has the gear and whose it is. Its need can't be
// removed either, since is_within_needs would refuse that.
fn keeps_what_reminders_name(before: State, after: State, now: Moment) -> Bool {
  after.trips.all_changes(before.trips, (id, _, trip) => {
    trip is not none or not any_owed(before, after, now, item => item.trip_id == id)
  })
    and after.hikers.all_changes(before.hikers, (id, _, hiker) => {
      hiker is not none or not any_owed(before, after, now, item => item.carrier?.hiker_id == id)
    })
    and after.families.all_changes(before.families, (id, _, family) => {
      family is not none or not any_owed(before, after, now, item => before.concerns(item, id))
    })
}

// A person's tick is a request of its own, so a change that does anything else leaves ticks alone.
fn ticks_by_itself(before: State, after: State) -> Bool {
  keeps_ticks = after.items.all_changes(before.items, (_, old_item, new_item) => {
    item = new_item else return true
    item.is_returned == (old_item?.is_returned == true)
  })

  keeps_ticks or changes_only_ticks(before, after)
}

fn changes_only_ticks(before: State, after: State) -> Bool {
  has_same_school(before, after)
    and after.packs.all_changes(before.packs, (_, _, _) => false)
    and after.items.all_changes(before.items, (_, old_item, new_item) => {
      (some(was), some(now)) = (old_item, new_item) else return false
      now == Item { ..was, is_returned: now.is_returned }
    })
}

fn any_owed(before: State, after: State, now: Moment, is_named: fn(Item) -> Bool) -> Bool {
  items = after.items.all().values()
  items.any(item => item.is_owed() and before.has_left(item.trip_id, now) and is_named(item))
}

fn State.concerns(self, item: Item, family_id: Str) -> Bool {
  item.lender_id == family_id
    or (item.carrier is some(carrier) and carrier.is_family() and carrier.family_id == family_id)
    or (item.carrier?.hiker_id is some(id) and @hikers.get(id)?.family_id == family_id)
}

// totals_match needs a key for every item. So one that's in nobody's pack adds 0 grams under the
// hiker "", which is nobody's id and has no row in the loads.
fn loads_add_up(before: State, after: State) -> Bool {
  after.items.totals_match(
    before.items,
    key: item => (item.trip_id, item.carrier?.hiker_id else ""),
    amount: item => if item.carrier?.hiker_id is none { 0 } else { item.grams },
    totals: after.loads,
    totals_before: before.loads,
    total: load => load,
  )
}

// A hiker can be overloaded by more gear, or by a change to their pack.
fn is_within_limits(before: State, after: State) -> Bool {
  after.loads.all_changes(before.loads, (key, _, _) => {
    after.load(key) <= before.load(key) or after.load(key) <= after.allowance(key)
  })
    and after.packs.all_changes(
      before.packs,
      (key, _, _) => after.load(key) <= after.allowance(key),
    )
}

// A need can be overfilled by another loan, or by asking for fewer.
fn is_within_needs(before: State, after: State) -> Bool {
  after.items.all_new_values(before.items, item => item.need_id, id => not after.is_overfilled(id))
    and after.needs.all_changes(before.needs, (id, _, _) => not after.is_overfilled(id))
}

fn State.is_overfilled(self, need_id: Str) -> Bool {
  @items.count_by(it => it.need, need_id)
    > (if @needs.get(need_id) is some(need) { need.wanted } else { 0 })
}

// A child can come to have it by a move, by a new mark, or by having been an adult until now.
fn keeps_adults_gear_off_children(before: State, after: State) -> Bool {
  after.items.all_changes(before.items, (_, old_item, new_item) => {
    item = new_item else return true
    not after.is_misplaced(item) or (old_item is some(was) and before.is_misplaced(was))
  })
    and after.needs.all_changes(before.needs, (id, _, _) => {
      if before.is_adults_only(id) or not after.is_adults_only(id) { return true }
      loans = after.items.all_with_key(it => it.need, id).values()
      after.lent_count(id) == 0 or not loans.any(item => after.is_misplaced(item))
    })
    and after.hikers.all_changes(before.hikers, (id, _, _) => {
      if after.is_adult(id) or not before.is_adult(id) { return true }
      items = after.items.all().values()
      not items.any(item => item.carrier?.hiker_id == id and after.is_misplaced(item))
    })
}
