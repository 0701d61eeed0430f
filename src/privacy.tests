// What Ann Berg can and can't learn about Liv Ek's pack. privacy.stet leaves the plan as it is, so
// these play whole trips, in which the secret also has its say in who carries what.
import calls { Edit, Seen }
import server/scenarios { Reply, anonymous, wait }
import server/two_worlds
import ./account { joined }
import ./loans
import ./main { play }
import ./school {
  School, childless, household, lending, packed_school, returned_school, reweighed, school_with_axe,
  small_school, until_home_again, weighing,
}

// Each is a limit and an own pack, which were 5 kg and 3 kg.
fn change_livs_pack(school: School, to: (Int, Int)) -> Reply {
  (trip, liv) = (school.trip, school.ek.child_id)
  _ = school.leader.send(Server.packs.set_limit(liv, trip, reweighed(5000, to.0)))
  school.ek.parent.post_call(Server.packs.set_own_weight(liv, trip, reweighed(3000, to.1)))
}

// What follows the sharing out.
type Sequel = heavier_stove | every_change | homecoming

// In each of these worlds, Liv is given Ann's stove and Nils is given the rest.
test "another family can't tell a limit or a pack's weight, before or after the trip"
    with scenarios {
  set_time_limit(10m)
  (one, other) = each(
    ((4600, 3000), (5900, 3000)),
    ((5000, 3400), (5000, 2100)),
    ((2000, 0), (9000, 7000)),  // The room is the same.
  )
  sequel = each(Sequel.heavier_stove, :every_change, :homecoming)
  two_worlds.run(play, worlds => {
    school = packed_school()
    _ = worlds.secretly_either(
      owner: school.ek.parent,
      outsiders: [school.berg.parent, joined("mal"), anonymous()],
      () => change_livs_pack(school, one),
      () => change_livs_pack(school, other),
    )
    school.share_out()
    match sequel {
      :heavier_stove => school.reweigh(school.berg, "Stove", 2000)  // It may or may not still fit.
      :every_change => try_every_change(school)
      :homecoming => go_and_come_home(school)
    }
  })
}

// Ann tries weights that Liv has room for in only one world, and tries to edit Liv's pack.
fn try_every_change(school: School) {
  (ann, trip, stove) = (school.berg.parent, school.trip, school.gear("Stove").id)
  for child in [school.ek.child_id, school.berg.child_id] {
    for guess in [0, 2100, 3000, 4000] {
      _ = ann.post_call(Server.packs.set_own_weight(child, trip, reweighed(guess, 7000)))
    }

    _ = ann.post_call(Server.packs.set_limit(child, trip, reweighed(5000, 5000)))
    _ = ann.post_call(Server.packs.set_coming(child, trip, false))
  }

  _ = ann.post_call(Server.returns.set_returned(stove, true))
  _ = ann.send(Server.loans.change(stove, Edit.of(weighing(1500), weighing(1400))))
  _ = ann.send(Server.plan.of_trip(trip))
  _ = ann.send(Server.loans.change(stove, Edit.of(weighing(1400), weighing(2000))))
}

// The stove is still owed at the end, and the tent has been ticked off.
fn go_and_come_home(school: School) {
  (ann, stove) = (school.berg.parent, school.gear("Stove").id)
  wait(until_home_again)
  expect ann.send(Server.returns.errands()).size == 2
  for (id, is_returned) in [(stove, true), (stove, false), (school.gear("Tent").id, true)] {
    ann.send(Server.returns.set_returned(id, is_returned))
    _ = ann.send(Server.returns.errands())
  }

  _ = ann.post_call(Server.loans.change(stove, Edit.of(weighing(1500), weighing(2000))))
}

// The tent goes to Liv in one world. In the other it goes to Kim, or to its lender's own Mo.
test "a family can't tell who carries gear that it neither lends nor carries" with scenarios {
  set_time_limit(5m)
  (has_left, is_mo) = (each(false, true), each(false, true))
  two_worlds.run(play, worlds => {
    school = small_school()
    (alm, falk) =
      (household(school.leader, "Alm", "Cy", "Kim"), household(school.leader, "Falk", "Di", "Mo"))
    school.weigh_in(school.ek, limit: 5000, own: 3000)
    school.weigh_in(if is_mo { falk } else { alm }, limit: 6000, own: 3000)
    tent = school.borrow(falk, "Tent", 2000)
    _ = worlds.secretly_either(
      owner: falk.parent,
      outsiders: [school.berg.parent],
      () => change_livs_pack(school, (5000, 3000)),
      () => change_livs_pack(school, (9000, 3000)),
    )
    school.share_out()
    if has_left { wait(until_home_again) }
    _ = school.berg.parent.post_call(Server.returns.set_returned(tent, true))
    _ = school.berg.parent.post_call(
      Server.loans.change(tent, Edit.of(weighing(2000), weighing(1)))
    )
  })
}

// Nils carried the tent, so Ann knew where it was until a leader named another family.
test "a family can't tell which other family has taken gear home" with scenarios {
  set_time_limit(5m)
  other_name = each("Alm", "Ek")
  two_worlds.run(play, worlds => {
    school = returned_school()
    (ann, tent) = (school.berg.parent, school.gear("Tent"))
    ((_, falk), (_, alm)) =
      (childless(school.leader, "Falk", "Di"), childless(school.leader, "Alm", "Cy"))
    other = if other_name == "Ek" { school.ek.id } else { alm }
    _ = worlds.secretly_either(
      owner: school.ek.parent,
      outsiders: [ann],
      () => school.leader.post_call(Server.plan.leave_with(Seen.of(tent), falk)),
      () => school.leader.post_call(Server.plan.leave_with(Seen.of(tent), other)),
    )
    _ = ann.post_call(Server.returns.set_returned(tent.id, true))
    _ = ann.post_call(Server.loans.withdraw(Seen.of(school.loan("Tent", shown_to: ann))))
    ann.send(Server.returns.set_returned(school.gear("Stove").id, true))
  })
}

// README.md owns up to this. If it's ever stopped, say so there.
test "a lender who chooses the weights can measure a hiker's room, in one sharing out"
    with scenarios {
  play(() => {
    school = small_school()
    school.weigh_in(school.ek, limit: 7300, own: 3000)
    for grams in [6400, 3200, 1600, 800, 400, 200, 100] {
      _ = school.borrow(school.berg, "Stone", grams)
    }

    school.share_out()
    shown = school.berg.parent.send(Server.plan.of_trip(school.trip))
    expect shown.gear.sum(item => if item.holder?.name == "Liv Ek" { item.grams } else { 0 })
      == 4300
    expect shown.packs.map(pack => pack.name) == ["Nils"]
  })
}

// README.md owns up to this too. Nils and Liv have room too, which would otherwise blur the answer.
test "a lender of adults-only gear can measure the only adult's room" with scenarios {
  play(() => {
    school = small_school()
    for family in [school.berg, school.ek] { school.weigh_in(family, limit: 9000, own: 3000) }
    school.add_adult(school.ek.id, "Bo", limit: 14_300, own: 10_000)
    stones = school.ask_for("Stone", 7)
    for grams in [6400, 3200, 1600, 800, 400, 200, 100] {
      _ = school.berg.parent.send(lending(school.berg, stones, "Stone", grams))
    }

    school.mark(["Stone"])
    school.share_out()
    shown = school.berg.parent.send(Server.plan.of_trip(school.trip))
    expect shown.gear.sum(item => if item.holder?.name == "Bo Ek" { item.grams } else { 0 }) == 4300
  })
}

// The Eks' axe goes to their own Bo if he has room for it, and otherwise to Cia.
test "a family isn't told which of two adults has another's axe, under either control"
    with scenarios {
  set_time_limit(5m)
  two_worlds.run(play, worlds => {
    school = school_with_axe()
    (leader, trip) = (school.leader, school.trip)
    school.add_adult(school.ek.id, "Bo", limit: 12_000, own: 10_800)
    school.mark(["Axe", "Saw"])
    school.put_own_gear_first()
    bo = school.pack("Bo").hiker_id
    _ = worlds.secretly_either(
      owner: school.ek.parent,
      outsiders: [school.berg.parent],
      () => leader.post_call(Server.packs.set_limit(bo, trip, reweighed(12_000, 11_900))),
      () => leader.post_call(Server.packs.set_limit(bo, trip, reweighed(12_000, 11_000))),
    )
    school.share_out()
    try_every_change(school)
  })
}
