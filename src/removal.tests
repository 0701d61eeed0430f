// Removing a hiker, a family or a trip.
import calls { ExportCall, Seen }
import test_tabs { css }
import server/scenarios { TestClient, wait }
import ./families
import ./hikers
import ./main { play }
import ./packs
import ./plan
import ./returns
import ./school { School, packed_school, returned_school, school_with_plan, until_first_morning }
import ./trips

fn removing(school: School, name: Str) -> ExportCall<()> {
  Server.hikers.remove(Seen.of(school.hiker(name)))
}

fn removing_the_eks(school: School) -> ExportCall<()> {
  Server.families.remove(Seen.of(school.family("Ek")))
}

fn deleting_the_trip(school: School) -> ExportCall<()> {
  Server.trips.remove(Seen.of(school.listed_trip()))
}

test "a leader removes a hiker, then their family, and then the trip" with scenarios, test_tabs {
  play(() => {
    school = packed_school()
    school.share_out()
    expect school.leader.send(removing_the_eks(school)) fails e
      and e.message == "Remove this family's hikers first."
    tab = school.leader.open_tab("/families")
    for name in ["Liv", "Ek"] {
      tab.click("More for {name}")
      tab.click("Remove")
      tab.click("Remove {name}")
    }

    expect tab.texts(css(".family h2")) == ["Berg"] and school.gear("Stove").is_unplaced
    tab.visit("/trips/{school.trip}")
    expect tab.is_visible("2 of 4 lent, weighing 2 kg in all.")
    tab.click("More for this trip")
    tab.click("Delete")
    tab.click("Delete the trip")
    expect tab.is_visible("No trip is planned yet.")
    expect school.leader.send(Server.packs.list(school.trip)).is_empty()
  })
}

test "nothing that says where borrowed gear is can be removed until it's home" with scenarios {
  play(() => {
    school = returned_school()
    leader = school.leader
    expect leader.send(deleting_the_trip(school)) fails e
      and e.message == "Stove has to go home to Berg first."
    expect leader.send(removing(school, "Liv")) fails e
      and e.message == "Stove has to go home to Berg first."
    leader.send(Server.returns.set_returned(school.gear("Stove").id, true))
    leader.send(removing(school, "Liv"))
    expect not school.gear("Stove").is_unplaced
    expect leader.send(removing_the_eks(school)) fails e
      and e.message == "Tent has to go home to Ek first."
    leader.send(Server.returns.set_returned(school.gear("Tent").id, true))
    leader.send(removing_the_eks(school))
    leader.send(deleting_the_trip(school))
  })
}

// ## Removing a hiker once a trip has left

fn reminders(parent: TestClient) -> List<Text> { parent.open_tab("/").texts(css(".errands b")) }

fn loans_of(parent: TestClient, trip: Str) -> List<Text> {
  parent.open_tab("/trips/{trip}?tab=lists").texts(css(".bring li :is(b, p)"))
}

fn record(school: School, gear: Str, family_id: Str) {
  school.leader.send(Server.plan.leave_with(Seen.of(school.gear(gear)), family_id))
}

test "what a removed hiker carried is with their family, until a leader names another"
    with scenarios, test_tabs {
  play(() => {
    school = school_with_plan()
    (ann, bo) = (school.berg.parent, school.ek.parent)
    school.move("Saw", "Nils")
    wait(until_first_morning)
    school.set_off()
    expect school.leader.send(removing(school, "Nils")) fails e
      and e.message == "Tent has to go home to Ek first."
    record(school, "Tent", school.family("Falk").id)
    school.leader.send(removing(school, "Nils"))

    expect loans_of(ann, school.trip) == ["Stove", "For Cia Falk to carry", "Saw", "With Berg"]
    expect school.leader.open_tab("/trips/{school.trip}?tab=plan").texts(css(".taken :is(h3, b)"))
      == ["With Berg", "Saw", "With Falk", "Tent"]
    expect reminders(ann) == ["Stove: get it back from Cia Falk"]
    expect reminders(bo) == ["Tent: get it back from Falk"]

    record(school, "Saw", school.ek.id)
    expect reminders(ann) == ["Saw: get it back from Ek", "Stove: get it back from Cia Falk"]
    expect reminders(bo) == ["Saw: give it back to Berg", "Tent: get it back from Falk"]
  })
}

test "a tick outlasts its hiker, and can still be taken back" with scenarios, test_tabs {
  play(() => {
    school = school_with_plan()
    (ann, bo) = (school.berg.parent, school.ek.parent)
    wait(until_first_morning)
    school.set_off()
    ann.send(Server.returns.set_returned(school.gear("Saw").id, true))
    leader = school.leader.open_tab("/families")
    leader.click("More for Liv")
    leader.click("Remove")
    expect leader.has_text(css("dialog"), "has left, what they carried is recorded as being with")
    expect leader.has_text(css("dialog"), "On other trips, it's unplaced.")
    leader.click("Remove Liv")
    expect loans_of(bo, school.trip) == ["Tent", "For Nils Berg to carry", "Axe", "With Ek"]
    expect loans_of(ann, school.trip) == ["Stove", "For Cia Falk to carry", "Saw", "Back home"]

    ann.open_tab("/trips/{school.trip}").click("Saw is back with Berg")
    expect reminders(ann).has("Saw: get it back from Ek")
    expect reminders(bo).has("Saw: give it back to Berg")
  })
}
