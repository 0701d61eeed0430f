// What the proofs say about a State. None of this runs. A loop that edits rows names these in its
// `invariant`, which is how the prover follows the rules through it.
part of state

// ## Needs

// Every item was there already, for the same need.
pub spec fn State.lends_no_more(self, was: State) -> Bool {
  every id: Text {
    if @items.row(id) is some(item) { was.items.row(id)?.need_id == item.need_id }
  }
}

pub spec fn State.overfills_no_need(self, was: State) -> Bool {
  every id: Text {
    identical(@needs.row(id), was.needs.row(id)) or not @is_overfilled(id)
  }
}

// ## Owed gear

spec fn State.leaves_owed_gear_alone(self, was: State, now: Moment) -> Bool {
  every id: Text {
    if was.items.row(id) is some(item) and item.is_owed() and was.has_left(item.trip_id, now) {
      identical(@items.row(id), some(item))
    }
  }
}
