// Removing a row along with those that belong to it. Each of these refuses if it would lose track
// of gear that hasn't gone home.
part of state

pub fn State.remove_item(edit self, item_id: Str, now: Moment) {
  item = @item(item_id)
  @check_is_home(item, now)
  @lighten_carrier(item, item.grams)
  @items.remove(item_id)
}

pub fn State.remove_need(edit self, need_id: Str, now: Moment) {
  for item_id in @lent_for(need_id) {
    invariant @only_lets_go(old self, now)

    @remove_item(item_id, now)
  }

  @remove_unfilled_need(need_id)
}

pub fn State.remove_trip(edit self, trip_id: Str, now: Moment) {
  claim if succeeds {
    every id: Text { @items.row(id)?.trip_id != trip_id }
  }

  items = @items_on(trip_id)
  for done, (item_id, _) in items {
    invariant every i in 0..done { @items.row(items[i].0) is none }
    invariant @only_lets_go(old self, now) and @only_loses_items(old self)

    @remove_item(item_id, now)
  }

  for (need_id, _) in @needs_on(trip_id) {
    invariant @overfills_no_need(old self) and @renames_no_loan(old self)
    invariant @marks_no_loan(old self)

    @remove_unfilled_need(need_id)
  }

  for key in @packs.all().under(trip_id).keys() {
    invariant @overloads_nobody_new(old self)

    @remove_empty_pack(key)
  }

  @earlier_plans.remove(trip_id)
  @trips.remove(trip_id)
}

pub fn State.remove_hiker(edit self, hiker_id: Str, now: Moment) {
  claim if succeeds {
    every id: Text { @items.row(id)?.carrier?.hiker_id != hiker_id }
  }

  item_ids = @items.all().keys()
  for done, item_id in item_ids {
    invariant every i in 0..done { @items.row(item_ids[i])?.carrier?.hiker_id != hiker_id }
    invariant @only_lets_go(old self, now) and @only_unpacks(old self, hiker_id, now)

    item = @item(item_id)
    if item.carrier?.hiker_id != hiker_id { continue }
    @check_is_home(item, now)
    @unplace_or_leave_with_family(item_id, now)
  }

  for key in @packs.all().keys() {
    invariant @overloads_nobody_new(old self) and @only_loses_packs(old self)

    if key.1 == hiker_id { @remove_empty_pack(key) }
  }

  @hikers.remove(hiker_id)
}

pub fn State.remove_family(edit self, family_id: Str, now: Moment) {
  claim if succeeds {
    every id: Text { not @item_names(id, family_id) }
  }

  claim if succeeds {
    every id: Text { @hikers.row(id)?.family_id != family_id }
  }

  if @hikers.all().values().any(hiker => hiker.family_id == family_id) {
    fail calls.invalid("Remove this family's hikers first.")
  }

  item_ids = @items.all().keys()
  for done, item_id in item_ids {
    invariant every i in 0..done { not @item_names(item_ids[i], family_id) }
    invariant @only_lets_go(old self, now)

    item = @item(item_id)
    if item.lender_id == family_id {
      @remove_item(item_id, now)
    } else if item.carrier?.family_id == family_id {
      @check_is_home(item, now)
      @forget_carrier(item_id)
    }
  }

  @families.remove(family_id)
}

fn State.remove_unfilled_need(edit self, need_id: Str) {
  // Callers remove its loans first, so this can't happen, but that's only tested. The proof that no
  // more is lent than is needed rests on this check.
  if @lent_count(need_id) > 0 { panic("its loans are removed first") }
  @needs.remove(need_id)
}

fn State.remove_empty_pack(edit self, key: PackKey) {
  // Callers empty it first, so this can't happen, but that's only tested. A hiker with no pack has
  // no room, so the proof of the limits rests on this check.
  if @load(key) > 0 { panic("its gear is taken off first") }
  @packs.remove(key)
}

fn State.check_is_home(self, item: Item, now: Moment) {
  if item.is_owed() and @has_left(item.trip_id, now) {
    (need, lender) = (@need(item.need_id), @family(item.lender_id))
    fail calls.invalid("{need.name} has to go home to {lender.name} first.")
  }
}
