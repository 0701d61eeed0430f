// Which gear comes off a hiker who no longer has room for it all.
import test_tabs { css }
import server/scenarios
import ./main { play }
import ./school { school_with_plan }

test "a pack that's cleared sheds everything, and entering it again brings nothing back"
    with scenarios, test_tabs {
  play(() => {
    school = school_with_plan()
    bo = school.ek.parent.open_tab("/trips/{school.trip}")
    for (typed, room) in [("", "Pack not weighed"), ("3", "2 kg to spare")] {
      bo.type("Own pack for Liv", typed)
      bo.press("enter")
      expect bo.texts(css(".room")) == [room]
      expect school.gear("Axe").is_unplaced and school.gear("Saw").is_unplaced
    }

    school.open_plan(school.leader).click("Place the rest")
    expect school.who_has_what() == "Tent: Nils Berg, Stove: Cia Falk, Axe: Liv Ek, Saw: Cia Falk"
  })
}

test "of two items that weigh the same, the one that was lent first is shed, by an undo too"
    with scenarios {
  is_undone = each(false, true)
  play(() => {
    school = school_with_plan()
    school.reweigh(school.ek, "Axe", 500)
    if is_undone { school.start_over() }
    school.change_limit("Liv", 3700)
    if is_undone { _ = school.undo() }
    expect school.gear("Axe").holder?.name == "Liv Ek" and school.gear("Saw").is_unplaced
  })
}
