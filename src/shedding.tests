// Which gear comes off a hiker who no longer has room for it all.
import test_tabs { css }
import server/scenarios
import ./main { play }
import ./packs
import ./rows { Pack }
import ./school { packed_school, reweighed, school_with_plan }
import ./state { liv, sample_state, stove }

test "a heavier pack sheds no more gear than it has to" {
  var db = sample_state()
  db.save_pack(liv, Pack { limit: 6000, own_grams: 3000 })
  for (id, grams) in [("saw", 700), ("rope", 300)] {
    db.items.insert(id, Item { ..stove, grams, carrier: none })
    db.hand_to(id, "liv")
  }

  (own_grams, kept) = each(
    (3000, "rope saw stove"),
    (3300, "saw stove"),
    (3301, "rope stove"),
    (3701, "rope saw"),
    (5100, "saw"),
    (9000, ""),
  )
  db.save_pack(liv, Pack { limit: 6000, own_grams })
  carried = db.items_on("lake").filter(((_, item)) => item.carrier is not none)
  expect carried.map(((id, _)) => id).join(" ") == kept
  expect db.load(liv) == carried.sum(((_, item)) => item.grams)
}

test "a lower limit, a heavier pack or staying home leaves gear unplaced" with scenarios {
  play(() => {
    school = packed_school()
    school.share_out()
    (trip, nils) = (school.trip, school.berg.child_id)
    school.change_limit("Nils", 6900)
    expect school.who_has_what() == "Canoe: nobody, Tent: Nils Berg, Stove: Liv Ek, Saw: nobody"
    _ = school.berg.parent.send(Server.packs.set_own_weight(nils, trip, reweighed(4000, 4401)))
    expect school.who_has_what() == "Canoe: nobody, Tent: nobody, Stove: Liv Ek, Saw: nobody"
    school.ek.parent.send(Server.packs.set_coming(school.ek.child_id, trip, false))
    expect school.who_has_what() == "Canoe: nobody, Tent: nobody, Stove: nobody, Saw: nobody"
  })
}

test "a pack that's cleared sheds everything, and entering it again brings nothing back"
    with scenarios, test_tabs {
  play(() => {
    school = school_with_plan()
    bo = school.ek.parent.open_tab("/trips/{school.trip}")
    for (typed, room) in [("", "Pack not weighed"), ("3", "2 kg to spare")] {
      bo.type("Own pack for Liv", typed)
      bo.press("enter")
      expect bo.texts(css(".room")) == [room]
      expect school.gear("Axe").is_unplaced and school.gear("Saw").is_unplaced
    }

    school.open_plan(school.leader).click("Place the rest")
    expect school.who_has_what() == "Tent: Nils Berg, Stove: Cia Falk, Axe: Liv Ek, Saw: Cia Falk"
  })
}

// Liv had the axe and the saw, which weigh 1.5 kg, and her own pack weighs 3 kg.
test "a hiker who has less room sheds the same gear as if there had been no start over"
    with scenarios {
  (limit, hers) = each(
    (4500, "Axe: Liv Ek, Saw: Liv Ek"),
    (4499, "Axe: Liv Ek, Saw: nobody"),
    (3999, "Axe: nobody, Saw: Liv Ek"),
    (3499, "Axe: nobody, Saw: nobody"),
  )
  is_undone = each(false, true)
  play(() => {
    school = school_with_plan()
    if is_undone { school.start_over() }
    school.change_limit("Liv", limit)
    if is_undone { _ = school.undo() }
    expect school.who_has_what() == "Tent: Nils Berg, Stove: Cia Falk, {hers}"
  })
}

test "of two items that weigh the same, the one that was lent first is shed, by an undo too"
    with scenarios {
  is_undone = each(false, true)
  play(() => {
    school = school_with_plan()
    school.reweigh(school.ek, "Axe", 500)
    if is_undone { school.start_over() }
    school.change_limit("Liv", 3700)
    if is_undone { _ = school.undo() }
    expect school.gear("Axe").holder?.name == "Liv Ek" and school.gear("Saw").is_unplaced
  })
}
