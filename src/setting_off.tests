// A leader says that a trip has set off, and what a trip refuses once it has left.
import calls { Edit, Seen }
import tasks
import test_tabs { css }
import server/scenarios { becomes_true, kill, start, wait }
import ./loans
import ./main { play }
import ./needs { NeedDetails }
import ./packs
import ./plan
import ./returns
import ./school {
  School, lending, packed_school, reweighed, trip_on, until_first_morning, until_home_again,
  weighing,
}
import ./trips

// The gear is shared out, so only the canoe has no carrier, and the trip is due to leave.
fn first_morning() -> School {
  school = packed_school()
  school.share_out()
  wait(until_first_morning)
  school
}

test "only a leader sets off, on the first day, and after being asked" with scenarios, test_tabs {
  play(() => {
    school = packed_school()
    school.share_out()
    address: Text = if each(false, true) { "/" } else { "/trips/{school.trip}" }
    wait(13h + 58m)  // It's two minutes to midnight in Sweden.
    leader = school.leader.open_tab(address)
    expect not leader.is_visible("We've set off")
    expect school.set_off(waiting: 1) fails e
      and e.message == "A trip can't set off before its first day."

    expect becomes_true(3m, () => leader.is_visible("We've set off"))
    expect not school.ek.parent.open_tab(address).is_visible("We've set off")
    expect school.ek.parent.send(school.setting_off(waiting: 1)) fails e and e.kind is :forbidden

    leader.click("We've set off")
    expect leader.has_text(css("dialog"), "1 item has no carrier.")
    expect leader.has_text(css("dialog"), "This can't be undone.")
    leader.click("Cancel")
    expect school.listed_trip().is_open
    leader.click("We've set off")
    leader.click("Yes, we've left")
    expect leader.is_visible("In the forest") and not leader.is_visible("We've set off")
  })
}

test "a second press changes nothing, and nor does one after midnight" with scenarios {
  play(() => {
    school = first_morning()
    if each(false, true) { school.set_off(waiting: 1) } else { wait(24h) }
    before = school.listed_trip()
    school.set_off(waiting: each(0, 1))
    expect school.listed_trip() == before
  })
}

test "a leader is asked again if gear loses its carrier while they're deciding"
    with scenarios, test_tabs {
  play(() => {
    school = first_morning()
    leader = school.leader.open_tab("/")
    leader.click("We've set off")
    school.ek.parent.send(Server.packs.set_coming(school.ek.child_id, school.trip, false))
    wait(4s)
    leader.click("Yes, we've left")
    expect school.listed_trip().is_open and leader.screen().contains("has just changed")
    leader.click("We've set off")
    expect leader.has_text(css("dialog"), "2 items have no carrier.")
    leader.click("Yes, we've left")
    expect not school.listed_trip().is_open
  })
}

test "if a hiker stays home just as the trip sets off, only one of the two is saved"
    with scenarios {
  play(() => {
    school = first_morning()
    staying = Server.packs.set_coming(school.ek.child_id, school.trip, false)
    simulate(only: [], () => {
      _ = tasks.map_index(2, i => if i == 0 {
        school.leader.post_call(school.setting_off(waiting: 1))
      } else {
        school.ek.parent.post_call(staying)
      })

      expect school.listed_trip().is_open == school.gear("Stove").is_unplaced
    })
  })
}

test "gear isn't forgotten when its carrier goes home on the first evening"
    with scenarios, test_tabs {
  play(() => {
    school = first_morning()
    leader = school.leader.open_tab("/trips/{school.trip}")
    leader.click("We've set off")
    leader.click("Yes, we've left")
    leader.close()
    wait(12h)
    _ = school.ek.parent.post_call(Server.packs.set_coming(school.ek.child_id, school.trip, false))
    expect school.berg.reminders() == ["Stove: get it back from Liv Ek", "Tent: give it back to Ek"]
  })
}

test "a trip that has set off is closed that evening, even after a restart or to an old screen"
    with scenarios, test_tabs {
  set_time_limit(2m)
  play(() => {
    school = first_morning()
    bo = school.ek.parent.open_tab("/trips/{school.trip}")
    bo.set_network(:offline)  // So his screen isn't brought up to date.
    bo.hide()
    wait(1h)
    school.set_off(waiting: 1)
    kill()
    start([])
    wait(11h)
    bo.show()
    bo.click("Liv is coming")
    bo.click("Stay home")
    bo.set_network(:ok)
    expect becomes_true(15s, () => bo.screen().contains("This trip has already left"))

    errands = school.berg.parent.send(Server.returns.errands())
    expect errands.first_where(it => it.gear.name == "Stove")?.gear.holder?.name == "Liv Ek"
    family = if each(false, true) { school.berg } else { school.ek }
    family.parent.open_tab("/").click("Stove is returned")
    expect school.gear("Stove").is_returned
  })
}

test "a trip that has left, by the button or at midnight, refuses every change to its lists"
    with scenarios {
  play(() => {
    school = packed_school()
    school.mark(["Canoe"])
    school.share_out()
    if each(false, true) {
      wait(until_first_morning)
      school.set_off(waiting: 1)
      kill()
      start([])
      wait(12h)
    } else {
      wait(until_home_again)
    }

    (leader, trip, liv) = (school.leader, school.trip, school.ek.child_id)
    (stoves, stove) = (school.need("Stove"), school.loan("Stove", shown_to: leader))
    before = school.who_has_what()
    for reply in [
      leader.post_call(Server.trips.change(trip, Edit.of(trip_on(2), trip_on(9)))),
      leader.post_call(school.putting_own_gear_first()),
      leader.post_call(Server.needs.add(trip, NeedDetails { name: "Axe" })),
      leader.post_call(Server.needs.change(stoves.id, Edit.of(stoves.details, stoves.details))),
      leader.post_call(school.marking("Tent")),
      leader.post_call(school.marking("Canoe", false)),
      leader.post_call(Server.needs.remove(Seen.of(stoves))),
      leader.post_call(lending(school.ek, stoves.id, "Stove", 1500)),
      leader.post_call(Server.loans.change(stove.id, Edit.of(weighing(1500), weighing(2000)))),
      leader.post_call(Server.loans.withdraw(Seen.of(stove))),
      leader.post_call(Server.packs.set_limit(liv, trip, reweighed(5000, 3000))),
      leader.post_call(Server.packs.set_own_weight(liv, trip, reweighed(3000, 5000))),
      leader.post_call(Server.packs.set_coming(liv, trip, false)),
      leader.post_call(Server.plan.share_out(trip, :everything)),
      leader.post_call(Server.plan.take_off(Seen.of(school.gear("Tent")))),
    ] {
      expect reply.contains("This trip has already left, so its lists are closed.")
    }

    for removal in [school.removing_trip(), school.removing_hiker("Liv")] {
      expect leader.post_call(removal).contains("Stove has to go home to Berg first.")
    }

    expect school.who_has_what() == before
  })
}
