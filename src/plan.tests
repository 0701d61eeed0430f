import tasks
import test_tabs { BrowserTab, css }
import server/scenarios { kill, start }
import ./main { play }
import ./school { hand_made, packed_school, reweighed, school_with_plan, small_school }

fn carried(tab: BrowserTab, name: Str) -> List<Text> {
  tab.texts(css(".carrier[aria-label={name}] li b"))
}

fn method(tab: BrowserTab) -> Text { tab.texts(css(".method")).join(" ") }

test "a leader shares out the gear, and sees each load and what's unplaced"
    with scenarios, test_tabs {
  play(() => {
    school = packed_school()
    tab = school.open_plan(school.leader)
    expect tab.is_visible("Not shared out yet")
    tab.click("Share out the gear")
    expect tab.is_visible("1 item didn't fit.")
    expect carried(tab, "Nils") == ["Tent", "Saw"] and carried(tab, "Liv") == ["Stove"]
    expect tab.texts(css(".waiting h2, .waiting b, .waiting .badge"))
      == ["Unplaced", "Canoe", "Doesn't fit"]
    expect tab.is_visible("The most that anyone has to spare is 1 kg.")
    expect tab.texts(css(".stats dd")) == ["2", "24.5 kg", "3 of 4", "1.5 kg", "2"]
    expect tab.texts(css(".total")) == ["4.5 kg of 5 kg", "7 kg of 8 kg"]
    expect tab.texts(css(".room")) == ["0.5 kg to spare", "1 kg to spare"]

    // The drawing is 100 high at the limit, and fills from the bottom.
    expect tab.attribute(css("[aria-label=Liv] .own-fill"), "y") == "40"
    expect tab.attribute(css("[aria-label=Liv] .shared-fill"), "y") == "10"

    tab.click("Limits")
    expect tab.texts(css(".limits .shared")) == ["1.5 kg", "3 kg"]

    parents = school.ek.parent.open_tab("/trips/{school.trip}?tab=gear")
    expect parents.texts(css(".need .status + .number")) == ["20 kg"]
  })
}

test "an unplaced item is only said not to fit if it's heavier than anyone's room"
    with scenarios, test_tabs {
  play(() => {
    school = school_with_plan()
    tab = school.open_plan(school.leader)
    tab.click("Move Tent from Ek")
    tab.click("Nobody for now")

    school.change_limit("Nils", 6500)
    tab.reload()
    expect tab.texts(css(".waiting :is(h2, b, .badge, p)"))
      == ["Unplaced", "Tent", "The most that anyone has to spare is 2.5 kg."]

    school.change_limit("Nils", 6499)
    tab.reload()
    expect tab.texts(css(".waiting :is(h2, b, .badge, p)"))
      == ["Unplaced", "Tent", "Doesn't fit", "The most that anyone has to spare is 2.499 kg."]
  })
}

test "the method is explained for each setting of the mark and the switch, which move nothing"
    with scenarios, test_tabs {
  play(() => {
    school = school_with_plan()
    tab = school.open_plan(school.leader)
    expect method(tab) == "The heaviest goes first, each to whoever has the most room left."
    tab.click("Own gear first")
    expect method(tab)
      == "The heaviest goes first, each to its lender's family if one of them has room, or else "
        + "to whoever has the most room left."

    tab.click("Own gear first")
    school.mark(["Stove"])
    tab.reload()
    expect method(tab)
      == "Adults-only gear is placed first, with adults, and then the rest. In each group the "
        + "heaviest goes first, to whoever may carry it and has the most room left."
    tab.click("Own gear first")
    expect method(tab)
      == "Adults-only gear is placed first, with adults, and then the rest. In each group the "
        + "heaviest goes first, to its lender's family if one who may carry it has room, or else "
        + "to whoever may and has the most room left."
    expect school.who_has_what() == hand_made
  })
}

test "a leader moves gear by hand, and starting over undoes that" with scenarios, test_tabs {
  play(() => {
    school = packed_school()
    school.share_out()
    tab = school.open_plan(school.leader)
    tab.click("Move Tent from Ek")
    expect tab.is_disabled("Liv Ek · 0.5 kg to spare")
    tab.click("Nobody for now")
    tab.click("Move Saw from Berg")
    tab.click("Liv Ek · 0.5 kg to spare")
    tab.click("Place the rest")
    expect school.who_has_what() == "Canoe: nobody, Tent: Nils Berg, Stove: Liv Ek, Saw: Liv Ek"
    tab.click("Start over")
    tab.click("Share again")
    expect school.who_has_what() == "Canoe: nobody, Tent: Nils Berg, Stove: Liv Ek, Saw: Nils Berg"
  })
}

test "a plan that was made wholly by hand can still be shared out" with scenarios, test_tabs {
  play(() => {
    school = small_school()
    school.weigh_in(school.ek, limit: 5000, own: 3000)
    _ = school.borrow(school.berg, "Saw", 500)
    school.move("Saw", "Liv")
    tab = school.open_plan(school.leader)
    tab.click("Share out the gear")
    expect tab.is_visible("Shared out") and tab.is_disabled("Place the rest")
  })
}

test "a hiker whose limit and pack aren't entered is given nothing" with scenarios, test_tabs {
  play(() => {
    school = small_school()
    school.weigh_in(school.ek, limit: 5000, own: 4900)
    _ = school.borrow(school.ek, "Saw", 500)
    school.share_out()
    tab = school.open_plan(school.leader)
    expect school.who_has_what() == "Saw: nobody"
    expect tab.has_text(css(".alert"), "Nothing goes to Nils until")
  })
}

test "a move is refused if there's no room, or the item has moved since" with scenarios {
  play(() => {
    school = packed_school()
    stale = school.moving("Saw", "Liv")
    school.share_out()
    expect school.move("Tent", "Liv") fails e and e.message == "Liv doesn't have room for that."
    expect school.leader.send(stale) fails e and e.code == "changed_elsewhere"
    expect school.who_has_what() == "Canoe: nobody, Tent: Nils Berg, Stove: Liv Ek, Saw: Nils Berg"
  })
}

test "a lighter item stays put, and a heavier one is unplaced though it fits" with scenarios {
  play(() => {
    school = packed_school()
    school.share_out()
    school.reweigh(school.berg, "Stove", 1400)
    [liv] = school.ek.parent.send(Server.packs.list(school.trip)) else never
    expect liv.room == 600
    school.reweigh(school.berg, "Stove", 1401)
    expect school.gear("Stove").is_unplaced
  })
}

test "a pack that's weighed while the gear is shared out never ends up too heavy" with scenarios {
  play(() => {
    school = packed_school()
    heavier = Server.packs.set_own_weight(school.berg.child_id, school.trip, reweighed(4000, 7000))
    simulate(only: [], () => {
      _ = tasks.map_index(2, i => if i == 0 {
        school.share_out()
      } else {
        _ = school.berg.parent.send(heavier)
      })

      all = school.leader.send(Server.plan.of_trip(school.trip)).gear
      expect all.filter(item => item.holder?.name == "Nils Berg").map(item => item.name) == ["Saw"]
    })
  })
}

test "the plan survives a crash while it's saved, and a restart" with scenarios {
  set_time_limit(2m)
  play(() => {
    school = packed_school()
    sharing = Server.plan.share_out(school.trip, :the_rest)
    same_call = school.leader.with_header("idempotency-key", "first-share")
    _ = simulate(() => same_call.post_call(sharing))
    expect same_call.send(sharing) == 1
    kill()
    start([])
    expect school.who_has_what() == "Canoe: nobody, Tent: Nils Berg, Stove: Liv Ek, Saw: Nils Berg"
  })
}
