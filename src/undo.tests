// A leader undoes a "Start over".
import calls { Edit, Seen }
import tasks
import test_tabs { css }
import server/scenarios { TestClient, becomes_true, kill, start, wait }
import ./loans
import ./main { play }
import ./needs
import ./packs
import ./people { invited }
import ./plan
import ./school { hand_made, school_with_plan, trip_on, until_first_morning }
import ./state { sample_state }
import ./trips

const nothing_to_undo = `There's no "Start over" to undo.`

fn is_offered(client: TestClient, trip: Str) -> Bool {
  client.send(Server.trips.one(trip)).may_undo_start_over
}

test "a leader starts over, is asked, and gets the hand-made plan back" with scenarios, test_tabs {
  play(() => {
    school = school_with_plan()
    tab = school.open_plan(school.leader)
    expect tab.is_visible("Start over") and not tab.is_visible("Undo start over")
    expect school.undo() fails e and e.message == nothing_to_undo

    tab.click("Own gear first")
    tab.click("Start over")
    tab.click("Share again")
    tab.click("Undo start over")
    tab.click("Cancel")
    expect school.who_has_what() == "Tent: Nils Berg, Stove: Nils Berg, Axe: Liv Ek, Saw: Cia Falk"
    expect tab.texts(css(".hand-over dd")) == ["2"]

    tab.click("Undo start over")
    tab.click("Bring it back")
    expect tab.is_visible("2 items changed carrier.") and school.who_has_what() == hand_made
    expect tab.texts(css(".carrier[aria-label=Liv] li b")) == ["Axe", "Saw"]
    expect tab.texts(css(".hand-over dd")) == ["3"]
    expect tab.is_checked("Own gear first") and not tab.is_visible("Undo start over")

    ann = school.berg.parent.open_tab("/trips/{school.trip}")
    expect ann.texts(css(".bring li b, .bring li p"))
      == ["Stove", "For Cia Falk to carry", "Saw", "For Liv Ek to carry"]
    expect ann.texts(css(".carry li b")) == ["Tent"]
    bo = school.ek.parent.open_tab("/trips/{school.trip}")
    expect bo.texts(css(".carry li b")) == ["Axe", "Saw"]
    expect bo.texts(css(".give-back b")) == ["Saw to Berg"]
  })
}

test "after a restart another leader can undo, but not a parent, nor on a trip planned from it"
    with scenarios, test_tabs {
  play(() => {
    school = school_with_plan()
    school.start_over()
    kill()
    start([])
    parents = school.open_plan(school.berg.parent)
    expect parents.is_visible("Bring from home") and not parents.is_visible("Undo start over")
    expect school.berg.parent.send(school.undoing()) fails e and e.kind is :forbidden

    next = school.plan_another()
    planned = next.open_plan(next.leader)
    expect planned.is_visible("Share out the gear") and not planned.is_visible("Undo start over")
    expect next.undo() fails e and e.message == nothing_to_undo

    eva = school.open_plan(invited("Eva", :leader).0)
    eva.click("Undo start over")
    eva.click("Bring it back")
    expect eva.is_visible("1 item changed carrier.") and school.who_has_what() == hand_made
  })
}

test "once the trip has set off, the button is gone and an old page is refused"
    with scenarios, test_tabs {
  play(() => {
    school = school_with_plan()
    school.start_over()
    wait(until_first_morning)
    left_open = school.open_plan(invited("Eva", :leader).0)
    left_open.set_network(:offline)  // So her screen isn't brought up to date.
    tab = school.open_plan(school.leader)
    expect tab.is_visible("Undo start over")
    tab.click("We've set off")
    tab.click("Yes, we've left")
    expect tab.is_visible("Room to spare") and not tab.is_visible("Undo start over")

    left_open.click("Undo start over")
    left_open.click("Bring it back")
    left_open.set_network(:ok)
    expect becomes_true(15s, () => left_open.screen().contains("This trip has already left"))
    expect school.gear("Saw").holder?.name == "Cia Falk"
  })
}

test "an undo is offered to a leader from a start over until midnight, on that trip alone"
    with scenarios {
  play(() => {
    school = school_with_plan()
    expect not is_offered(school.leader, school.trip)
    school.start_over()
    kill()
    start([])
    next = school.plan_another()
    expect is_offered(school.leader, school.trip)
    expect not is_offered(school.berg.parent, school.trip)
    expect not is_offered(school.leader, next.trip)

    wait(37h + 58m)  // It's two minutes to midnight on the trip's first day.
    expect is_offered(school.leader, school.trip)
    wait(3m)
    expect not is_offered(school.leader, school.trip)
    expect school.undo() fails e and e.message.contains("This trip has already left")
  })
}

test "only the latest start over is undone, and only once" with scenarios {
  play(() => {
    school = school_with_plan()
    school.start_over()
    expect school.gear("Saw").holder?.name == "Cia Falk"
    school.put_own_gear_first()
    school.start_over()
    expect school.undo() == 1
    expect school.who_has_what() == "Tent: Nils Berg, Stove: Cia Falk, Axe: Liv Ek, Saw: Cia Falk"
    expect school.undo() fails e and e.message == nothing_to_undo
  })
}

test "what had no carrier is unplaced again" with scenarios {
  play(() => {
    school = school_with_plan()
    school.leader.send(Server.plan.take_off(Seen.of(school.gear("Stove"))))
    school.start_over()
    expect school.undo() == 2 and school.gear("Stove").is_unplaced
    expect school.who_has_what() == "Tent: Nils Berg, Stove: nobody, Axe: Liv Ek, Saw: Liv Ek"
  })
}

test "moves that were made by hand since are undone too" with scenarios {
  play(() => {
    school = school_with_plan()
    school.put_own_gear_first()
    school.start_over()
    school.move("Axe", "Cia")
    school.move("Stove", "Liv")
    expect school.undo() == 3 and school.who_has_what() == hand_made
  })
}

test "a withdrawn loan stays withdrawn, and a new one is unplaced" with scenarios {
  play(() => {
    school = school_with_plan()
    school.start_over()
    saw = school.loan("Saw", shown_to: school.berg.parent)
    school.berg.parent.send(Server.loans.withdraw(Seen.of(saw)))
    _ = school.borrow(school.ek, "Rope", 500)
    school.share_out()
    expect school.gear("Rope").holder?.name == "Cia Falk" and is_offered(school.leader, school.trip)
    expect school.undo() == 1 and school.gear("Rope").is_unplaced
    expect school.who_has_what() == "Tent: Nils Berg, Stove: Cia Falk, Axe: Liv Ek, Rope: nobody"
  })
}

test "an undo outlasts a new date, and leaves out a need that has been removed" with scenarios {
  play(() => {
    school = school_with_plan()
    school.start_over()
    _ = school.leader.send(Server.trips.change(school.trip, Edit.of(trip_on(2), trip_on(9))))
    school.leader.send(Server.needs.remove(Seen.of(school.need("Axe"))))
    expect school.undo() == 1
    expect school.who_has_what() == "Tent: Nils Berg, Stove: Cia Falk, Saw: Liv Ek"
    expect school.pack("Liv").room == 1500
  })
}

test "a trip's earlier plan is removed with it" {
  var db = sample_state()
  db.earlier_plans.put("lake", EarlierPlan { hiker_ids: Map() })
  db.remove_trip("lake", Moment.epoch())
  expect db.earlier_plans.size() == 0
}

// ## When the earlier plan is no longer allowed

test "a hiker who is staying home or has been removed is given nothing back" with scenarios {
  play(() => {
    school = school_with_plan()
    school.start_over()
    staying_home = Server.packs.set_coming(school.ek.child_id, school.trip, false)
    school.leader.send(each(staying_home, school.removing_hiker("Liv")))

    // The axe has lost its carrier already, and now Cia loses the saw.
    expect school.undo() == 1 and school.gear("Axe").is_unplaced and school.gear("Saw").is_unplaced
    expect school.who_has_what() == "Tent: Nils Berg, Stove: Cia Falk, Axe: nobody, Saw: nobody"
  })
}

test "gear that has since been marked isn't given back to a child, and takes none of her room"
    with scenarios {
  play(() => {
    school = school_with_plan()
    school.start_over()
    school.mark(["Axe", "Stove"])
    school.change_limit("Liv", 4000)
    expect school.undo() == 1
    expect school.who_has_what() == "Tent: Nils Berg, Stove: Cia Falk, Axe: nobody, Saw: Liv Ek"
  })
}

test "marked gear isn't given back to an adult who has been changed to a child" with scenarios {
  play(() => {
    school = school_with_plan()
    school.mark(["Stove"])
    school.start_over()
    _ = school.leader.send(school.changing_age("Cia", :child))
    _ = school.undo()
    expect school.who_has_what() == "Tent: Nils Berg, Stove: nobody, Axe: Liv Ek, Saw: Liv Ek"
  })
}

// ## When a loan's weight has changed

// Liv had the axe, of 1 kg, and the saw, of 0.5 kg, and has room for 2 kg.
test "a loan that has got heavier stays unplaced, whether or not it would fit" with scenarios {
  grams = each(1500, 600, 501)
  play(() => {
    school = school_with_plan()
    school.start_over()
    expect school.gear("Saw").holder?.name == "Cia Falk"
    school.reweigh(school.berg, "Saw", grams)
    expect school.undo() == 0
    expect school.gear("Axe").holder?.name == "Liv Ek" and school.gear("Saw").is_unplaced
  })
}

test "a heavier loan is unplaced even if it has been placed since" with scenarios {
  play(() => {
    school = school_with_plan()
    school.start_over()
    school.reweigh(school.berg, "Saw", 600)
    school.move("Saw", each("Liv", "Cia"))
    expect school.undo() == 1
    expect school.who_has_what() == "Tent: Nils Berg, Stove: Cia Falk, Axe: Liv Ek, Saw: nobody"
  })
}

test "a heavier loan takes no room from the others, even after a restart" with scenarios {
  play(() => {
    school = school_with_plan()
    school.start_over()
    school.reweigh(school.ek, "Axe", 1800)
    kill()
    start([])
    expect school.undo() == 1
    expect school.who_has_what() == "Tent: Nils Berg, Axe: nobody, Stove: Cia Falk, Saw: Liv Ek"
  })
}

test "a loan that weighs the same again, or less, goes back" with scenarios {
  grams = each(500, 400)
  play(() => {
    school = school_with_plan()
    school.start_over()
    school.reweigh(school.berg, "Saw", 5000)
    school.reweigh(school.berg, "Saw", grams)
    expect school.undo() == 1 and school.who_has_what() == hand_made
  })
}

test "a plan that was remembered with no weights gives back any loan that fits" {
  (grams, carrier) = each((2000, some("liv")), (2001, none))
  var db = sample_state(), hiker_ids = Map<Text, Text>()
  hiker_ids["stove"] = "liv"
  db.reweigh("stove", 1000)
  db.reweigh("stove", grams)
  _ = restore(edit db, "lake", EarlierPlan { hiker_ids })
  expect db.item("stove").carrier?.hiker_id == carrier
}

// ## Races and crashes

test "if two leaders undo at once, one of them is refused" with scenarios {
  play(() => {
    school = school_with_plan()
    school.start_over()
    leaders = [copy school.leader, invited("Eva", :leader).0]
    simulate(only: [], () => {
      replies = tasks.map_index(2, i => leaders[i].post_call(school.undoing()))
      expect replies.count(reply => reply.status() == 200) == 1
      expect replies.count(reply => reply.contains("to undo.")) == 1
      expect school.who_has_what() == hand_made
    })
  })
}

test "an undo that's cut short by a crash and sent again is saved once" with scenarios {
  set_time_limit(2m)
  play(() => {
    school = school_with_plan()
    school.start_over()
    same_call = school.leader.with_header("idempotency-key", "first-undo")
    _ = simulate(() => same_call.post_call(school.undoing()))
    expect same_call.send(school.undoing()) == 1
    kill()
    start([])
    expect school.who_has_what() == hand_made and not is_offered(school.leader, school.trip)
  })
}
