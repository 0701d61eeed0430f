// What the proofs say about a State. None of this runs. A loop that edits rows names these in its
// `invariant`, which is how the prover follows the rules through it.
part of state

// ## Needs

// Every item was there already, for the same need.
spec fn State.lends_no_more(self, was: State) -> Bool {
  every id: Text {
    if @items.row(id) is some(item) { was.items.row(id)?.need_id == item.need_id }
  }
}

// Each need is as it was, or has no more loans than it asks for.
pub spec fn State.overfills_no_need(self, was: State) -> Bool {
  every id: Text {
    identical(@needs.row(id), was.needs.row(id)) or not @is_overfilled(id)
  }
}

// Each need that's still there has the name that it had, or has no loans.
pub spec fn State.renames_no_loan(self, was: State) -> Bool {
  every id: Text {
    if was.needs.row(id) is some(before) and @needs.row(id) is some(after) {
      after.name == before.name or @lent_count(id) == 0
    }
  }
}

// ## Removing

spec fn State.only_lets_go(self, was: State, now: Moment) -> Bool {
  @lends_no_more(was) and @adds_no_load(was) and @leaves_owed_gear_alone(was, now)
}

spec fn State.leaves_owed_gear_alone(self, was: State, now: Moment) -> Bool {
  every id: Text {
    if was.items.row(id) is some(item) and item.is_owed() and was.has_left(item.trip_id, now) {
      identical(@items.row(id), some(item))
    }
  }
}

// Each item is as it was, or has come out of this hiker's pack.
spec fn State.only_unpacks(self, was: State, hiker_id: Str, now: Moment) -> Bool {
  every id: Text {
    @keeps_item(was, id)
      or (was.items.row(id) is some(item)
        and item.carrier?.hiker_id == hiker_id
        and @items.row(id) == was.out_of_pack(item, now))
  }
}

spec fn State.item_names(self, item_id: Str, family_id: Str) -> Bool {
  @items.row(item_id) is some(item)
    and (item.lender_id == family_id or item.carrier?.family_id == family_id)
}

spec fn State.only_loses_items(self, was: State) -> Bool {
  every id: Text {
    @items.row(id) is none or identical(@items.row(id), was.items.row(id))
  }
}

spec fn State.only_loses_packs(self, was: State) -> Bool {
  every key: PackKey {
    @packs.row(key) is none or identical(@packs.row(key), was.packs.row(key))
  }
}

// ## Families

// Each pack is as it was, or is new and belongs to its hiker's family.
pub spec fn State.only_enrolls(self, was: State) -> Bool {
  every key: PackKey {
    identical(@packs.row(key), was.packs.row(key))
      or (was.packs.row(key) is none and @packs.row(key)?.owner == @hikers.row(key.1)?.family_id)
  }
}

// ## Limits

// A new server starts out like this, and State.rules proves that every change keeps it so.
pub spec fn State.is_valid(self) -> Bool {
  @has_true_loads() and @overloads_nobody() and @misplaces_nothing()
}

pub proof fn new_state_is_valid() { claim State {}.is_valid() }

// Whoever carries any gear is coming, and that gear and their own pack are within their limit. This
// weighs the items themselves, and so trusts neither the table of loads nor Pack.allowance.
pub proof fn nobody_carries_too_much(db: State, key: PackKey) {
  spec gear = db.items.sum(item => weight_on(item, key))

  require db.is_valid() and gear > 0

  claim db.packs.row(key).map(stored => open_pack(stored))
      is some(Pack { is_coming: true, limit: some(limit), own_grams: some(own) })
    and own + gear <= limit
}

spec fn weight_on(item: Item, key: PackKey) -> Int {
  if item.carrier?.hiker_id is some(hiker_id) and (item.trip_id, hiker_id) == key {
    item.grams
  } else {
    0
  }
}

spec fn State.has_true_loads(self) -> Bool {
  every key: PackKey { @load(key) == @items.sum(item => weight_on(item, key)) }
}

spec fn State.keeps_true_loads(self, was: State) -> Bool {
  if was.has_true_loads() { @has_true_loads() }
}

spec fn State.overloads_nobody(self) -> Bool {
  every key: PackKey { @load(key) <= @allowance(key) }
}

// The rules are proved from any stored rows, so this allows for someone who was overloaded already.
pub spec fn State.overloads_nobody_new(self, was: State) -> Bool {
  every key: PackKey {
    @load(key) <= @allowance(key)
      or (@load(key) <= was.load(key) and identical(@packs.row(key), was.packs.row(key)))
  }
}

spec fn State.adds_no_load(self, was: State) -> Bool {
  every key: PackKey { @load(key) <= was.load(key) }
}

// Each item is as it was, or was with this carrier on this trip and is now with nobody.
spec fn State.only_unplaces(self, was: State, trip_id: Str, carrier: Carrier) -> Bool {
  every id: Text {
    @keeps_item(was, id)
      or (was.items.row(id) is some(item)
        and item.trip_id == trip_id
        and item.carrier == carrier
        and @items.row(id) == Item { ..item, carrier: none })
  }
}

// ## Adults only

// Whoever carries marked gear is an adult, even if it's ticked off. This reads the rows themselves,
// and so doesn't trust State.may_carry.
pub proof fn no_child_carries_adults_gear(db: State, item_id: Str) {
  require db.is_valid()

  claim if db.items.row(item_id) is some(item)
      and db.needs.row(item.need_id) is some(Need { is_adults_only: true, .. })
      and item.carrier is some(Carrier { hiker_id: some(hiker_id), .. }) {
    db.hikers.row(hiker_id) is some(Hiker { age: :adult, .. })
  }
}

// The code and the other claims share these tests, so only this would notice one that's too strict.
pub proof fn marks_and_ages_are_read_as_saved(db: State, hiker_id: Str, item: Item) {
  spec is_marked = db.needs.row(item.need_id) is some(Need { is_adults_only: true, .. })
  spec is_adult = db.hikers.row(hiker_id) is some(Hiker { age: :adult, .. })

  claim db.is_adults_only(item.need_id) == is_marked and db.is_adult(hiker_id) == is_adult
  claim db.may_carry(hiker_id, item) != (is_marked and not is_adult)
}

spec fn State.misplaces_nothing(self) -> Bool {
  every id: Text {
    if @items.row(id) is some(item) { not @is_misplaced(item) }
  }
}

// Each item is as it was, or isn't adults-only gear on a child.
pub spec fn State.misplaces_nothing_new(self, was: State) -> Bool {
  every id: Text {
    if @items.row(id) is some(item) { @keeps_item(was, id) or not @is_misplaced(item) }
  }
}

// Each need that's marked was marked already, or has no loans.
pub spec fn State.marks_no_loan(self, was: State) -> Bool {
  every id: Text {
    if @is_adults_only(id) { was.is_adults_only(id) or @lent_count(id) == 0 }
  }
}

// The item once it's out of its carrier's pack. It's unplaced, or with their family if its trip has
// left.
pub spec fn State.out_of_pack(self, item: Item, now: Moment) -> Item {
  with_family = item.carrier.map(carrier => Carrier { ..carrier, hiker_id: none })
  Item { ..item, carrier: if @has_left(item.trip_id, now) { with_family } else { none } }
}

spec fn State.is_off_children(self, was: State, item_id: Str, now: Moment) -> Bool {
  was.items.row(item_id) is some(item)
    and @items.row(item_id)
      == if was.is_with_child(item) { was.out_of_pack(item, now) } else { item }
}

spec fn State.keeps_item(self, was: State, item_id: Str) -> Bool {
  identical(@items.row(item_id), was.items.row(item_id))
}

// ## Sharing out

pub spec fn State.only_moves_gear(self, was: State) -> Bool {
  @has_same_loans(was) and @overloads_nobody_new(was) and @keeps_true_loads(was)
}

// No item has come or gone, and only their carriers may differ.
pub spec fn State.has_same_loans(self, was: State) -> Bool {
  every id: Text {
    match (was.items.row(id), @items.row(id)) {
      (some(before), some(after)) => after == Item { ..before, carrier: after.carrier }
      (none, none) => true
      else => false
    }
  }
}

pub spec fn State.is_waiting(self, item_id: Str, trip_id: Str) -> Bool {
  @items.row(item_id) is some(item)
    and item.trip_id == trip_id
    and item.carrier is none
    and not item.is_returned
}

pub spec fn State.room(self, key: PackKey) -> Int { @allowance(key) - @load(key) }

// Either they may not carry it, or they haven't the room.
pub spec fn State.cannot_take(self, key: PackKey, item_id: Str) -> Bool {
  @items.row(item_id) is some(item) and (not @may_carry(key.1, item) or @room(key) < item.grams)
}

pub spec fn State.has_no_room_for_waiting(self, trip_id: Str) -> Bool {
  every item_id: Text {
    every hiker_id: Text {
      if @is_waiting(item_id, trip_id) and @packs.row((trip_id, hiker_id)) is not none {
        @cannot_take((trip_id, hiker_id), item_id)
      }
    }
  }
}

// ## Undoing a start over

// The plan names just the hikers who carry the trip's gear, and has what each item weighs.
pub spec fn State.has_plan(self, trip_id: Str, plan: EarlierPlan) -> Bool {
  every id: Text {
    plan.hiker_ids.get(id)
      == if @items.row(id)?.trip_id == trip_id { @items.row(id)?.carrier?.hiker_id } else { none }
  }
    and every id: Text {
      if @items.row(id) is some(item) and item.trip_id == trip_id {
        plan.grams.get(id) == item.grams
      }
    }
}

pub spec fn State.has_got_heavier(self, item_id: Str, earlier: EarlierPlan) -> Bool {
  @items.row(item_id) is some(item) and earlier.grams.get(item_id) is some(was) and item.grams > was
}

// The loads follow from who carries what.
pub spec fn State.differs_only_in_plans(self, was: State) -> Bool {
  @has_same_loans(was) and identical(self, State {
    ..was,
    items: @items,
    loads: @loads,
    earlier_plans: @earlier_plans,
  })
}

pub spec fn State.keeps_other_trips_gear(self, was: State, trip_id: Str) -> Bool {
  every id: Text {
    was.items.row(id)?.trip_id == trip_id or @keeps_item(was, id)
  }
}

// Whoever has any of the trip's gear is the hiker who had it, and may still carry it. None of it
// has got heavier.
pub spec fn State.has_only_earlier_carriers(self, trip_id: Str, earlier: EarlierPlan) -> Bool {
  every id: Text {
    if @items.row(id) is some(item) and item.trip_id == trip_id and item.carrier is some(carrier) {
      carrier.hiker_id is some(hiker_id)
        and earlier.hiker_ids.get(id) == hiker_id
        and @may_carry(hiker_id, item)
        and not @has_got_heavier(id, earlier)
    }
  }
}

// The hiker has each loan that they had, unless it has got heavier or they can't take it on top of
// the others.
pub spec fn State.has_all_back(self, key: PackKey, earlier: EarlierPlan) -> Bool {
  every id: Text {
    if @items.row(id) is some(item)
        and (item.trip_id, earlier.hiker_ids.get(id)) == (key.0, some(key.1)) {
      item.carrier?.hiker_id == key.1 or @has_got_heavier(id, earlier) or @cannot_take(key, id)
    }
  }
}
