// The changes that move weight on or off someone's back.
part of state

pub fn State.hand_to(edit self, item_id: Str, hiker_id: Str) {
  // An item that has no carrier is accepted just when they may carry it and it fits, and adds only
  // to that hiker's load.
  claim if (old self).items.row(item_id) is some(item) and item.carrier is none {
    spec key: PackKey = (item.trip_id, hiker_id)
    succeeds
      == ((old self).packs.row(key) is not none
        and (old self).may_carry(hiker_id, item)
        and item.grams <= (old self).room(key))
  }

  claim if succeeds and (old self).items.row(item_id) is some(item) and item.carrier is none {
    every key: PackKey {
      @load(key)
        == (old self).load(key) + (if key == (item.trip_id, hiker_id) { item.grams } else { 0 })
    }
  }

  claim if succeeds {
    @items.row(item_id)?.carrier?.hiker_id == hiker_id and @has_same_loans(old self)
  }

  claim every id: Text {
    id == item_id or identical(@items.row(id), (old self).items.row(id))
  }

  @forget_carrier(item_id)
  item = @item(item_id)
  key: PackKey = (item.trip_id, hiker_id)
  carrier = @carrier(key)
  if not @may_carry(hiker_id, item) {
    (need, hiker) = (@need(item.need_id), @hiker(hiker_id))
    fail calls.invalid("{need.name} is for adults only, and {hiker.name} is a child.")
  }

  load = @load(key) + item.grams
  if load > @allowance(key) {
    fail calls.invalid("{@hiker(hiker_id).name} doesn't have room for that.")
  }

  @items.put(item_id, Item { ..item, carrier })
  @loads.put(key, load)
}

// Records that a family has an item, which nobody then carries.
pub fn State.leave_with(edit self, item_id: Str, family_id: Str) {
  _ = @family(family_id)
  @forget_carrier(item_id)
  @items.put(item_id, Item { ..@item(item_id), carrier: Carrier { hiker_id: none, family_id } })
}

// Leaves an item unplaced. Once its trip has left, that isn't safe for gear that's owed, unless the
// same change gives it a new carrier.
pub fn State.forget_carrier(edit self, item_id: Str) {
  item = @item(item_id)
  @lighten_carrier(item, item.grams)
  @items.put(item_id, Item { ..item, carrier: none })
}

// The same for all of a trip's gear.
pub fn State.forget_all_carriers(edit self, trip_id: Str) {
  claim succeeds
  claim every id: Text {
    if @items.row(id) is some(item) and item.trip_id == trip_id { item.carrier is none }
  }

  claim @only_moves_gear(old self) and @keeps_other_trips_gear(old self, trip_id)

  items = @items_on(trip_id)
  for done, (item_id, _) in items {
    invariant @only_moves_gear(old self)
    invariant every i in 0..done { @items.row(items[i].0)?.carrier is none }
    invariant @keeps_other_trips_gear(old self, trip_id)

    @forget_carrier(item_id)
  }
}

// Takes an item out of its pack, and is safe on any trip. If that has left, its carrier's family
// has it. That goes for what's ticked off too, since a tick can be taken back.
fn State.unplace_or_leave_with_family(edit self, item_id: Str, now: Moment) {
  item = @item(item_id)
  carrier = item.carrier else return
  if @has_left(item.trip_id, now) {
    @leave_with(item_id, carrier.family_id)
  } else {
    @forget_carrier(item_id)
  }
}

fn State.lighten_carrier(edit self, item: Item, grams: Size) {
  hiker_id = item.carrier?.hiker_id else return
  key: PackKey = (item.trip_id, hiker_id)
  load = @load(key) - grams
  if load == 0 { @loads.remove(key) } else { @loads.put(key, load) }
}

// An item that gets heavier is unplaced even if it would still fit. Otherwise its lender could add
// a gram at a time, and so measure the room of someone else's child.
pub fn State.reweigh(edit self, item_id: Str, grams: Grams) {
  was = @item(item_id)
  if grams > was.grams {
    @forget_carrier(item_id)
  } else {
    @lighten_carrier(was, was.grams - grams)
  }

  @items.put(item_id, Item { ..@item(item_id), grams })
}

// Takes these items out of any children's packs, and returns how many were in one.
pub fn State.take_off_children(edit self, item_ids: [Text], now: Moment) -> Int {
  claim if succeeds {
    every id: Text {
      if item_ids.has(id) { @is_off_children(old self, id, now) } else { @keeps_item(old self, id) }
    }
  }

  var count = 0
  for done, item_id in item_ids {
    invariant @only_moves_gear(old self) and @adds_no_load(old self)
    invariant every i in 0..done { @is_off_children(old self, item_ids[i], now) }
    invariant every id: Text { item_ids[..done].has(id) or @keeps_item(old self, id) }

    if not @is_with_child(@item(item_id)) { continue }
    @unplace_or_leave_with_family(item_id, now)
    count += 1
  }

  count
}

pub fn State.enroll(edit self, key: PackKey, family_id: Str, limit: Grams?) {
  // The trip or the hiker is new, so this can't happen. But a new pack has no room, and the proof
  // of the limits rests on this check.
  if @load(key) > 0 { panic("someone who is new to a trip carries nothing on it") }
  @packs.insert(key, Private(family_id, Pack { limit }))
}

// A pack weighs what it weighs, so if the hiker is now over their limit, it's the gear that goes.
pub fn State.save_pack(edit self, key: PackKey, pack: Pack) {
  carrier = @carrier(key)
  @packs.put(key, Private(carrier.family_id, pack))
  shed = @gear_to_shed(key, carrier)
  for done, (item_id, _) in shed {
    invariant @only_unplaces(old self, key.0, carrier) and @adds_no_load(old self)
    invariant @keeps_true_loads(old self)
    invariant @load(key) == (old self).load(key) - weight_of(shed[..done])
    invariant every i in done..shed.size { @items.row(shed[i].0) == shed[i].1 }

    @forget_carrier(item_id)
  }
}

fn State.gear_to_shed(self, key: PackKey, carrier: Carrier) -> List<(Text, Item)> {
  claim result.all_distinct(row => row.0) and weight_of(result) >= -@room(key)
  claim every (id, item) in result {
    @items.row(id) == item and item.trip_id == key.0 and item.carrier == carrier
  }

  excess = @load(key) - @allowance(key)
  if excess <= 0 { return [] }
  shedding.split(@items_on(key.0).filter(((_, item)) => item.carrier == carrier), excess).shed
}

// Hands a hiker the items that they once carried. A lot may have changed since, so this leaves out
// what they may no longer carry, and what they'd have to shed.
pub fn State.give_back(edit self, key: PackKey, gear: [(Text, Item)]) {
  proved require @packs.row(key) is not none and gear.all_distinct(row => row.0)
  proved require every (id, item) in gear {
    item.trip_id == key.0 and @items.row(id) == Item { ..item, carrier: none }
  }

  claim succeeds and @only_moves_gear(old self)
  claim every (id, item) in gear {
    (@items.row(id)?.carrier?.hiker_id == key.1 and @may_carry(key.1, item))
      or (@keeps_item(old self, id) and @cannot_take(key, id))
  }

  claim every id: Text {
    @keeps_item(old self, id) or any row in gear { row.0 == id }
  }

  claim every other: PackKey { other == key or @load(other) == (old self).load(other) }

  allowed = gear.filter(((_, item)) => @may_carry(key.1, item))
  excess = @load(key) + allowed.sum(((_, item)) => item.grams) - @allowance(key)
  kept = shedding.split(allowed, excess).kept
  for done, (item_id, _) in kept {
    invariant @only_moves_gear(old self)
    invariant every i in 0..done { @items.row(kept[i].0)?.carrier?.hiker_id == key.1 }
    invariant every id: Text {
      @keeps_item(old self, id) or any i in 0..done { kept[i].0 == id }
    }

    invariant every other: PackKey {
      @load(other)
        == (old self).load(other) + (if other == key { weight_of(kept[..done]) } else { 0 })
    }

    @hand_to(item_id, key.1)
  }
}

pub fn State.carrier(self, key: PackKey) -> Carrier {
  pack = @packs.get(key) else fail calls.not_found("That hiker isn't on this trip.")
  Carrier { hiker_id: key.1, family_id: pack.owner }
}
