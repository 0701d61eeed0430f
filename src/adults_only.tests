// Gear that's marked "Adults only".
import calls { Edit }
import tasks
import test_tabs { css }
import server/scenarios { wait }
import ./main { play }
import ./needs { NeedDetails }
import ./packs
import ./people { invited }
import ./returns
import ./rows { Age }
import ./school {
  School, first_weight, lending, packed_school, reweighed, school_with_axe, until_first_morning,
}

// Cia has the axe and the saw.
fn marked_and_shared() -> School {
  school = school_with_axe()
  school.mark(["Axe", "Saw"])
  school.share_out()
  school
}

test "a leader marks the axe, which Liv loses and Cia is then given" with scenarios, test_tabs {
  play(() => {
    school = school_with_axe()
    tab = school.open_plan(school.leader)
    tab.click("Share out the gear")
    expect school.who_has_what() == "Tent: Nils Berg, Stove: Cia Falk, Axe: Liv Ek, Saw: Cia Falk"
    expect tab.is_visible("The heaviest goes first, each to whoever has the most room left.")

    tab.click("Gear")
    tab.click("More for Axe")
    tab.click("Mark as adults only")
    expect tab.is_visible("Axe is for adults only. 1 item lost its carrier.")
    tab.click("Who carries")
    expect tab.has_text(css(".method"), "Adults-only gear is placed first, with adults")
    expect tab.texts(css(".waiting :is(h2, b, .badge)")) == ["Unplaced", "Axe", "Adults only"]
    tab.click("Move Axe from Ek")
    expect tab.is_disabled("Liv Ek · a child, and this is for adults only")
    expect not tab.is_disabled("Cia Falk · 1 kg to spare")
    tab.press("escape")
    tab.click("Place the rest")
    expect tab.texts(css("[aria-label=Cia] :is(.total, li b, .badge)"))
      == ["13 kg of 13 kg", "Stove", "Axe", "Adults only", "Saw"]

    tab.click("Gear")
    tab.click("More for Axe")
    tab.click("Let children carry it")
    expect not tab.is_visible("Adults only")
    expect school.who_has_what() == "Tent: Nils Berg, Stove: Cia Falk, Axe: Cia Falk, Saw: Cia Falk"
  })
}

test "marked gear is shared out first, and waits for an adult though a child has room"
    with scenarios, test_tabs {
  play(() => {
    school = marked_and_shared()
    expect school.who_has_what() == "Tent: Nils Berg, Stove: Liv Ek, Axe: Cia Falk, Saw: Cia Falk"
    bo = school.ek.parent.open_tab("/trips/{school.trip}")
    expect bo.texts(css(".family-list li :is(b, .badge)"))
      == ["Tent", "Axe", "Adults only", "Stove", "Stove to Berg"]
    bo.click("Gear")
    expect bo.texts(css(".need :is(h2, .adults-only)"))
      == ["Saw", "Adults only", "Stove", "Axe", "Adults only", "Tent"]
    expect not bo.is_visible("More for Axe")

    cia = school.pack("Cia").hiker_id
    _ = school.leader.send(Server.packs.set_own_weight(cia, school.trip, reweighed(10_000, 12_200)))
    tab = school.open_plan(school.leader)
    tab.click("Place the rest")
    expect school.who_has_what() == "Tent: Nils Berg, Stove: Liv Ek, Axe: nobody, Saw: Cia Falk"
    expect tab.texts(css(".waiting :is(b, .badge)")) == ["Axe", "Adults only", "No adult has room"]
    expect tab.texts(css(".waiting > p"))
      == ["The most that anyone has to spare is 1.5 kg. For an adult, it's 0.3 kg."]
  })
}

test "with no adult on the trip, none has room, even for what no child could lift"
    with scenarios, test_tabs {
  play(() => {
    school = packed_school()
    school.mark(["Canoe", "Saw"])
    school.share_out()
    tab = school.open_plan(school.leader)
    expect tab.texts(css(".waiting :is(b, .warning)"))
      == ["Canoe", "No adult has room", "Saw", "No adult has room"]
  })
}

test "a mark takes only that need's loans off children, and outlasts an edit" with scenarios {
  play(() => {
    school = school_with_axe()
    school.share_out()
    expect ["Saw", "Axe", "Axe"].map(name => school.leader.send(school.marking(name))) == [0, 1, 0]
    expect school.who_has_what() == "Tent: Nils Berg, Stove: Cia Falk, Axe: nobody, Saw: Cia Falk"
    expect school.pack("Liv").room == 2000

    axes = school.need("Axe")
    more = Edit.of(axes.details, NeedDetails { name: "Axe", wanted: 2 })
    _ = school.leader.send(Server.needs.change(axes.id, more))
    expect school.move("Axe", "Liv") fails e
      and e.message == "Axe is for adults only, and Liv is a child."
  })
}

test "an adult who is changed to a child before the trip loses only the marked gear"
    with scenarios {
  play(() => {
    school = marked_and_shared()
    school.move("Stove", "Cia")
    _ = school.leader.send(school.changing_age("Cia", :child))
    expect school.who_has_what() == "Tent: Nils Berg, Stove: Cia Falk, Axe: nobody, Saw: nobody"
    expect school.gear("Axe").is_unplaced and school.gear("Saw").is_unplaced
  })
}

test "once the trip has left, their family has that gear, and ticks stay"
    with scenarios, test_tabs {
  play(() => {
    school = marked_and_shared()
    wait(until_first_morning)
    if each(false, true) { school.set_off() } else { wait(26h) }
    school.berg.parent.send(Server.returns.set_returned(school.gear("Saw").id, true))

    // She also has the axe on a trip that hasn't left.
    next = school.plan_another()
    _ = next.ek.parent.send(lending(next.ek, next.need("Axe").id, "Axe", 1000))
    cia = next.pack("Cia").hiker_id
    _ = next.leader.send(Server.packs.set_own_weight(cia, next.trip, first_weight(9000)))
    next.share_out()
    expect next.who_has_what() == "Axe: Cia Falk"

    for age in [Age.child, :adult] {
      _ = school.leader.send(school.changing_age("Cia", age))
      expect school.who_has_what() == "Tent: Nils Berg, Stove: Liv Ek, Axe: Falk, Saw: Falk"
      expect school.gear("Saw").is_returned and not school.gear("Axe").is_returned
      expect school.pack("Cia").shared_grams == 0
      expect school.ek.parent.open_tab("/").is_visible("Axe: get it back from Falk")
      expect next.who_has_what() == "Axe: nobody"
    }
  })
}

test "only a leader changes a mark or the switch" with scenarios {
  play(() => {
    school = marked_and_shared()
    marking = each(school.marking("Axe", false), school.marking("Tent"))
    switching = school.putting_own_gear_first()
    expect school.ek.parent.send(marking) fails e and e.kind is :forbidden
    expect school.ek.parent.send(switching) fails e and e.kind is :forbidden
  })
}

test "after setting off, marked gear can't go to a child, but any family may have it"
    with scenarios {
  play(() => {
    school = marked_and_shared()
    wait(until_first_morning)
    school.set_off()
    expect school.pack("Nils").room == 1500
    expect school.move("Saw", "Nils") fails e
      and e.message == "Saw is for adults only, and Nils is a child."
    school.leave_with("Axe", "Berg")
    expect school.who_has_what() == "Tent: Nils Berg, Stove: Liv Ek, Axe: Berg, Saw: Cia Falk"
  })
}

test "if the axe is moved to a child just as it's marked, it ends up marked and unplaced"
    with scenarios {
  play(() => {
    school = school_with_axe()
    school.share_out()
    (other_leader, _) = invited("Eva", :leader)
    (move, mark) = (school.moving("Axe", "Nils"), school.marking("Axe"))
    simulate(only: [], () => {
      _ = tasks.map_index(2, i => if i == 0 {
        expect other_leader.post_call(move).status() < 500
      } else {
        expect school.leader.send(mark) == 1
      })

      expect school.gear("Axe").is_adults_only and school.gear("Axe").is_unplaced
    })
  })
}

test "the axe ends up marked and unplaced, whether the move or the mark is saved first"
    with scenarios {
  play(() => {
    school = school_with_axe()
    school.share_out()
    (move, mark) = (school.moving("Axe", "Nils"), school.marking("Axe"))
    is_moved_first = each(false, true)
    if is_moved_first { school.leader.send(move) }
    expect school.leader.send(mark) == 1
    if not is_moved_first {
      expect school.leader.send(move) fails e and e.code == "changed_elsewhere"
    }

    expect school.gear("Axe").is_adults_only and school.gear("Axe").is_unplaced
  })
}

test "if the axe is given to an adult just as she's changed to a child, it ends up unplaced"
    with scenarios {
  play(() => {
    school = school_with_axe()
    school.mark(["Axe"])
    (move, change) = (school.moving("Axe", "Cia"), school.changing_age("Cia", :child))
    simulate(only: [], () => {
      _ = tasks.map_index(2, i => if i == 0 {
        expect school.leader.post_call(move).status() < 500
      } else {
        _ = school.leader.send(change)
      })

      expect school.gear("Axe").holder is none
    })
  })
}
