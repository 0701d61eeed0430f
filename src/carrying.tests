// The changes in carrying.stet, made straight on the small State in state.tests.

test "an item can be handed again to the hiker whom it fills, but no more can" {
  var db = sample_state()
  db.hand_to("stove", "liv")
  expect db.load(liv) == 2000
  db.items.insert("match", Item { ..stove, grams: 1, carrier: none })
  expect db.hand_to("match", "liv") fails e and e.message == "Liv doesn't have room for that."
}

// Weights are in half kilograms, so that exact fits are common.
type Halves = Int where 1 <= it <= 12

type Step =
  | hand_to(item: Bool, hiker: Bool)
  | forget_carrier(item: Bool)
  | reweigh(item: Bool, halves: Halves)
  | repack(hiker: Bool, limit: Halves, own: Halves)

test "whatever is done in whatever order, nobody's gear takes them over their limit" (
  steps: List<Step>,
) {
  var db = sample_state()
  db.needs.insert("saws", Need { trip_id: "lake", name: "Saw", wanted: 1 })
  db.items.insert("saw", Item { ..stove, need_id: "saws", grams: 500, carrier: none })

  for step in steps {
    var after = copy db
    take_step(edit after, step) catch refusal {
      expect refusal.message.contains("doesn't have room")
      continue
    }

    expect is_allowed("leader", before: db, changed => take_step(edit changed, step))
    expect is_light_enough(after, "liv") and is_light_enough(after, "nils")
    db = after
  }
}

fn take_step(edit db: State, step: Step) {
  match step {
    :hand_to(item, hiker) => db.hand_to(which_item(item), which_hiker(hiker))
    :forget_carrier(item) => db.forget_carrier(which_item(item))
    :reweigh(item, halves) => db.reweigh(which_item(item), halves * 500)
    :repack(hiker, limit, own) =>
      db.save_pack(("lake", which_hiker(hiker)), Pack { limit: limit * 1000, own_grams: own * 500 })
  }
}

fn which_item(is_first: Bool) -> Text {
  if is_first { "stove" } else { "saw" }
}

fn which_hiker(is_first: Bool) -> Text {
  if is_first { "liv" } else { "nils" }
}

// This weighs the items themselves, and doesn't trust the table of loads.
fn is_light_enough(db: State, hiker_id: Str) -> Bool {
  pack = open_pack(db.packs.get(("lake", hiker_id)) else never)
  carried = db.items.all().values().filter(item => item.carrier?.hiker_id == hiker_id)
  carried.is_empty()
    or (pack.own_grams else never) + carried.sum(item => item.grams) <= (pack.limit else never)
}
