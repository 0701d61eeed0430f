// Removing a hiker, a family or a trip.
import test_tabs { css }
import server/scenarios { wait }
import ./main { play }
import ./packs
import ./returns
import ./school { Household, packed_school, returned_school, school_with_plan, until_first_morning }

test "a leader removes a hiker, then their family, and then the trip" with scenarios, test_tabs {
  play(() => {
    school = packed_school()
    school.share_out()
    expect school.leader.send(school.removing_family("Ek")) fails e
      and e.message == "Remove this family's hikers first."
    tab = school.leader.open_tab("/families")
    for name in ["Liv", "Ek"] {
      tab.click("More for {name}")
      tab.click("Remove")
      tab.click("Remove {name}")
    }

    expect tab.texts(css(".family h2")) == ["Berg"] and school.gear("Stove").is_unplaced
    tab.visit("/trips/{school.trip}")
    expect tab.is_visible("2 of 4 lent, weighing 2 kg in all.")
    tab.click("More for this trip")
    tab.click("Delete")
    tab.click("Delete the trip")
    expect tab.is_visible("No trip is planned yet.")
    expect school.leader.send(Server.packs.list(school.trip)).is_empty()
  })
}

test "nothing that says where borrowed gear is can be removed until it's home" with scenarios {
  play(() => {
    school = returned_school()
    leader = school.leader
    expect leader.send(school.removing_trip()) fails e
      and e.message == "Stove has to go home to Berg first."
    expect leader.send(school.removing_hiker("Liv")) fails e
      and e.message == "Stove has to go home to Berg first."
    leader.send(Server.returns.set_returned(school.gear("Stove").id, true))
    leader.send(school.removing_hiker("Liv"))
    expect not school.gear("Stove").is_unplaced
    expect leader.send(school.removing_family("Ek")) fails e
      and e.message == "Tent has to go home to Ek first."
    leader.send(Server.returns.set_returned(school.gear("Tent").id, true))
    leader.send(school.removing_family("Ek"))
    leader.send(school.removing_trip())
  })
}

// ## Removing a hiker once a trip has left

fn loans_of(family: Household, trip: Str) -> List<Text> {
  family.parent.open_tab("/trips/{trip}?tab=lists").texts(css(".bring li :is(b, p)"))
}

test "what a removed hiker carried is with their family, until a leader names another"
    with scenarios, test_tabs {
  play(() => {
    school = school_with_plan()
    (berg, ek) = (school.berg, school.ek)
    school.move("Saw", "Nils")
    wait(until_first_morning)
    school.set_off()
    expect school.leader.send(school.removing_hiker("Nils")) fails e
      and e.message == "Tent has to go home to Ek first."
    school.leave_with("Tent", "Falk")
    school.leader.send(school.removing_hiker("Nils"))

    expect loans_of(berg, school.trip) == ["Stove", "For Cia Falk to carry", "Saw", "With Berg"]
    expect school.open_plan(school.leader).texts(css(".taken :is(h3, b)"))
      == ["With Berg", "Saw", "With Falk", "Tent"]
    expect berg.reminders() == ["Stove: get it back from Cia Falk"]
    expect ek.reminders() == ["Tent: get it back from Falk"]

    school.leave_with("Saw", "Ek")
    expect berg.reminders() == ["Saw: get it back from Ek", "Stove: get it back from Cia Falk"]
    expect ek.reminders() == ["Saw: give it back to Berg", "Tent: get it back from Falk"]
  })
}

test "a tick outlasts its hiker, and can still be taken back" with scenarios, test_tabs {
  play(() => {
    school = school_with_plan()
    (berg, ek) = (school.berg, school.ek)
    wait(until_first_morning)
    school.set_off()
    berg.parent.send(Server.returns.set_returned(school.gear("Saw").id, true))
    leader = school.leader.open_tab("/families")
    leader.click("More for Liv")
    leader.click("Remove")
    expect leader.has_text(css("dialog"), "has left, what they carried is recorded as being with")
    expect leader.has_text(css("dialog"), "On other trips, it's unplaced.")
    leader.click("Remove Liv")
    expect loans_of(ek, school.trip) == ["Tent", "For Nils Berg to carry", "Axe", "With Ek"]
    expect loans_of(berg, school.trip) == ["Stove", "For Cia Falk to carry", "Saw", "Back home"]

    berg.parent.open_tab("/trips/{school.trip}").click("Saw is back with Berg")
    expect berg.reminders().has("Saw: get it back from Ek")
    expect ek.reminders().has("Saw: give it back to Berg")
  })
}
