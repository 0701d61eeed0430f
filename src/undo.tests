// A leader undoes a "Start over".
import calls { Edit, ExportCall, Seen }
import tasks
import test_tabs { BrowserTab, css }
import server/scenarios { TestClient, becomes_true, kill, start, wait }
import ./hikers { HikerDetails }
import ./loans
import ./main { play }
import ./packs
import ./people { invited }
import ./plan
import ./school {
  Household, School, hand_made, reweighed, school_with_plan, trip_on, until_first_morning, weighing,
}
import ./trips

const nothing_to_undo = `There's no "Start over" to undo.`

fn start_over(school: School) {
  _ = school.leader.send(Server.plan.share_out(school.trip, :everything))
}

fn switch_on(school: School) {
  school.leader.send(Server.trips.set_own_gear_first(school.trip, true))
}

fn undoing(school: School) -> ExportCall<Int> { Server.plan.undo_start_over(school.trip) }
fn undo(school: School) -> Int { school.leader.send(undoing(school)) }

fn is_offered(client: TestClient, trip: Str) -> Bool {
  client.send(Server.trips.one(trip)).may_undo_start_over
}

fn open_plan(client: TestClient, trip: Str) -> BrowserTab {
  client.open_tab("/trips/{trip}?tab=plan")
}

test "a leader starts over, is asked, and gets the hand-made plan back" with scenarios, test_tabs {
  play(() => {
    school = school_with_plan()
    tab = open_plan(school.leader, school.trip)
    expect tab.is_visible("Start over") and not tab.is_visible("Undo start over")
    expect undo(school) fails e and e.message == nothing_to_undo

    tab.click("Own gear first")
    tab.click("Start over")
    tab.click("Share again")
    tab.click("Undo start over")
    tab.click("Cancel")
    expect school.who_has_what() == "Tent: Nils Berg, Stove: Nils Berg, Axe: Liv Ek, Saw: Cia Falk"
    expect tab.texts(css(".hand-over dd")) == ["2"]

    tab.click("Undo start over")
    tab.click("Bring it back")
    expect tab.is_visible("2 items changed carrier.") and school.who_has_what() == hand_made
    expect tab.texts(css(".carrier[aria-label=Liv] li b")) == ["Axe", "Saw"]
    expect tab.texts(css(".hand-over dd")) == ["3"]
    expect tab.is_checked("Own gear first") and not tab.is_visible("Undo start over")

    ann = school.berg.parent.open_tab("/trips/{school.trip}")
    expect ann.texts(css(".bring li b, .bring li p"))
      == ["Stove", "For Cia Falk to carry", "Saw", "For Liv Ek to carry"]
    expect ann.texts(css(".carry li b")) == ["Tent"]
    bo = school.ek.parent.open_tab("/trips/{school.trip}")
    expect bo.texts(css(".carry li b")) == ["Axe", "Saw"]
    expect bo.texts(css(".give-back b")) == ["Saw to Berg"]
  })
}

test "after a restart another leader can undo, but not a parent, nor on a trip planned from it"
    with scenarios, test_tabs {
  play(() => {
    school = school_with_plan()
    start_over(school)
    kill()
    start([])
    parents = open_plan(school.berg.parent, school.trip)
    expect parents.is_visible("Bring from home") and not parents.is_visible("Undo start over")
    expect school.berg.parent.send(undoing(school)) fails e and e.kind is :forbidden

    next_trip = school.leader.send(Server.trips.add(trip_on(9), school.trip))
    planned = open_plan(school.leader, next_trip)
    expect planned.is_visible("Share out the gear") and not planned.is_visible("Undo start over")
    expect school.leader.send(Server.plan.undo_start_over(next_trip)) fails e
      and e.message == nothing_to_undo

    eva = open_plan(invited("Eva", :leader).0, school.trip)
    eva.click("Undo start over")
    eva.click("Bring it back")
    expect eva.is_visible("1 item changed carrier.") and school.who_has_what() == hand_made
  })
}

test "once the trip has set off, the button is gone and an old page is refused"
    with scenarios, test_tabs {
  play(() => {
    school = school_with_plan()
    start_over(school)
    wait(until_first_morning)
    left_open = open_plan(invited("Eva", :leader).0, school.trip)
    left_open.set_network(:offline)  // So her screen isn't brought up to date.
    tab = open_plan(school.leader, school.trip)
    expect tab.is_visible("Undo start over")
    tab.click("We've set off")
    tab.click("Yes, we've left")
    expect tab.is_visible("Room to spare") and not tab.is_visible("Undo start over")

    left_open.click("Undo start over")
    left_open.click("Bring it back")
    left_open.set_network(:ok)
    expect becomes_true(15s, () => left_open.screen().contains("This trip has already left"))
    expect school.gear("Saw").holder?.name == "Cia Falk"
  })
}

test "an undo is offered to a leader from a start over until midnight, on that trip alone"
    with scenarios {
  play(() => {
    school = school_with_plan()
    expect not is_offered(school.leader, school.trip)
    start_over(school)
    kill()
    start([])
    next_trip = school.leader.send(Server.trips.add(trip_on(9), school.trip))
    expect is_offered(school.leader, school.trip)
    expect not is_offered(school.berg.parent, school.trip)
    expect not is_offered(school.leader, next_trip)

    wait(37h + 58m)  // It's two minutes to midnight on the trip's first day.
    expect is_offered(school.leader, school.trip)
    wait(3m)
    expect not is_offered(school.leader, school.trip)
    expect undo(school) fails e and e.message.contains("This trip has already left")
  })
}

test "only the latest start over is undone, and only once" with scenarios {
  play(() => {
    school = school_with_plan()
    start_over(school)
    expect school.gear("Saw").holder?.name == "Cia Falk"
    switch_on(school)
    start_over(school)
    expect undo(school) == 1
    expect school.who_has_what() == "Tent: Nils Berg, Stove: Cia Falk, Axe: Liv Ek, Saw: Cia Falk"
    expect undo(school) fails e and e.message == nothing_to_undo
  })
}

test "what had no carrier is unplaced again" with scenarios {
  play(() => {
    school = school_with_plan()
    school.leader.send(Server.plan.take_off(Seen.of(school.gear("Stove"))))
    start_over(school)
    expect undo(school) == 2 and school.gear("Stove").is_unplaced
    expect school.who_has_what() == "Tent: Nils Berg, Stove: nobody, Axe: Liv Ek, Saw: Liv Ek"
  })
}

test "moves that were made by hand since are undone too" with scenarios {
  play(() => {
    school = school_with_plan()
    switch_on(school)
    start_over(school)
    school.move("Axe", "Cia")
    school.move("Stove", "Liv")
    expect undo(school) == 3 and school.who_has_what() == hand_made
  })
}

test "a withdrawn loan stays withdrawn, and a new one is unplaced" with scenarios {
  play(() => {
    school = school_with_plan()
    start_over(school)
    saw = school.loan("Saw", shown_to: school.berg.parent)
    school.berg.parent.send(Server.loans.withdraw(Seen.of(saw)))
    _ = school.borrow(school.ek, "Rope", 500)
    school.share_out()
    expect school.gear("Rope").holder?.name == "Cia Falk" and is_offered(school.leader, school.trip)
    expect undo(school) == 1 and school.gear("Rope").is_unplaced
    expect school.who_has_what() == "Tent: Nils Berg, Stove: Cia Falk, Axe: Liv Ek, Rope: nobody"
  })
}

// ## When the earlier plan is no longer allowed

// Liv had the axe and the saw, which weigh 1.5 kg, and her own pack weighs 3 kg.
test "a hiker who has less room sheds the same gear as if there had been no start over"
    with scenarios {
  (limit, hers) = each(
    (4500, "Axe: Liv Ek, Saw: Liv Ek"),
    (4499, "Axe: Liv Ek, Saw: nobody"),
    (3999, "Axe: nobody, Saw: Liv Ek"),
    (3499, "Axe: nobody, Saw: nobody"),
  )
  is_undone = each(false, true)
  play(() => {
    school = school_with_plan()
    if is_undone { start_over(school) }
    lower = Server.packs.set_limit(school.ek.child_id, school.trip, reweighed(5000, limit))
    _ = school.leader.send(lower)
    if is_undone { _ = undo(school) }
    expect school.who_has_what() == "Tent: Nils Berg, Stove: Cia Falk, {hers}"
  })
}

test "a hiker who is staying home or has been removed is given nothing back" with scenarios {
  play(() => {
    school = school_with_plan()
    start_over(school)
    liv = school.hiker("Liv")
    school.leader.send(
      each(Server.packs.set_coming(liv.id, school.trip, false), Server.hikers.remove(Seen.of(liv)))
    )

    // The axe has lost its carrier already, and now Cia loses the saw.
    expect undo(school) == 1 and school.gear("Axe").is_unplaced and school.gear("Saw").is_unplaced
    expect school.who_has_what() == "Tent: Nils Berg, Stove: Cia Falk, Axe: nobody, Saw: nobody"
  })
}

test "gear that has since been marked isn't given back to a child, and takes none of her room"
    with scenarios {
  play(() => {
    school = school_with_plan()
    start_over(school)
    school.mark(["Axe", "Stove"])
    lower = Server.packs.set_limit(school.ek.child_id, school.trip, reweighed(5000, 4000))
    _ = school.leader.send(lower)
    expect undo(school) == 1
    expect school.who_has_what() == "Tent: Nils Berg, Stove: Cia Falk, Axe: nobody, Saw: Liv Ek"
  })
}

test "marked gear isn't given back to an adult who has been changed to a child" with scenarios {
  play(() => {
    school = school_with_plan()
    school.mark(["Stove"])
    start_over(school)
    younger = Edit.of(HikerDetails { name: "Cia", age: :adult }, HikerDetails { name: "Cia" })
    _ = school.leader.send(Server.hikers.change(school.pack("Cia").hiker_id, younger))
    _ = undo(school)
    expect school.who_has_what() == "Tent: Nils Berg, Stove: nobody, Axe: Liv Ek, Saw: Liv Ek"
  })
}

// ## When a loan's weight has changed

fn reweigh(school: School, lender: Household, name: Str, grams: Int) {
  item = school.gear(name)
  change = Edit.of(weighing(item.grams), weighing(grams))
  _ = lender.parent.send(Server.loans.change(item.id, change))
}

// Liv had the axe, of 1 kg, and the saw, of 0.5 kg, and has room for 2 kg.
test "a loan that has got heavier stays unplaced, whether or not it would fit" with scenarios {
  grams = each(1500, 600, 501)
  play(() => {
    school = school_with_plan()
    start_over(school)
    expect school.gear("Saw").holder?.name == "Cia Falk"
    reweigh(school, school.berg, "Saw", grams)
    expect undo(school) == 0
    expect school.gear("Axe").holder?.name == "Liv Ek" and school.gear("Saw").is_unplaced
  })
}

test "a heavier loan is unplaced even if it has been placed since" with scenarios {
  play(() => {
    school = school_with_plan()
    start_over(school)
    reweigh(school, school.berg, "Saw", 600)
    school.move("Saw", each("Liv", "Cia"))
    expect undo(school) == 1
    expect school.who_has_what() == "Tent: Nils Berg, Stove: Cia Falk, Axe: Liv Ek, Saw: nobody"
  })
}

test "a heavier loan takes no room from the others, even after a restart" with scenarios {
  play(() => {
    school = school_with_plan()
    start_over(school)
    reweigh(school, school.ek, "Axe", 1800)
    kill()
    start([])
    expect undo(school) == 1
    expect school.who_has_what() == "Tent: Nils Berg, Axe: nobody, Stove: Cia Falk, Saw: Liv Ek"
  })
}

test "a loan that weighs the same again, or less, goes back" with scenarios {
  grams = each(500, 400)
  play(() => {
    school = school_with_plan()
    start_over(school)
    reweigh(school, school.berg, "Saw", 5000)
    reweigh(school, school.berg, "Saw", grams)
    expect undo(school) == 1 and school.who_has_what() == hand_made
  })
}

// ## Races and crashes

test "if two leaders undo at once, one of them is refused" with scenarios {
  play(() => {
    school = school_with_plan()
    start_over(school)
    leaders = [copy school.leader, invited("Eva", :leader).0]
    simulate(only: [], () => {
      replies = tasks.map_index(2, i => leaders[i].post_call(undoing(school)))
      expect replies.count(reply => reply.status() == 200) == 1
      expect replies.count(reply => reply.contains("to undo.")) == 1
      expect school.who_has_what() == hand_made
    })
  })
}

test "an undo that's cut short by a crash and sent again is saved once" with scenarios {
  set_time_limit(2m)
  play(() => {
    school = school_with_plan()
    start_over(school)
    same_call = school.leader.with_header("idempotency-key", "first-undo")
    _ = simulate(() => same_call.post_call(undoing(school)))
    expect same_call.send(undoing(school)) == 1
    kill()
    start([])
    expect school.who_has_what() == hand_made and not is_offered(school.leader, school.trip)
  })
}
