// Removing a hiker, a family or a trip.
import calls { ExportCall, Seen }
import test_tabs { css }
import server/scenarios
import ./families
import ./hikers
import ./main { play }
import ./packs
import ./returns
import ./school { School, packed_school, returned_school }
import ./trips

fn removing_liv(school: School) -> ExportCall<()> {
  Server.hikers.remove(Seen.of(school.leader.send(Server.families.list())[1].hikers[0]))
}

fn removing_the_eks(school: School) -> ExportCall<()> {
  Server.families.remove(Seen.of(school.leader.send(Server.families.list())[1]))
}

fn deleting_the_trip(school: School) -> ExportCall<()> {
  Server.trips.remove(Seen.of(school.leader.send(Server.trips.one(school.trip))))
}

test "a leader removes a hiker, then their family, and then the trip" with scenarios, test_tabs {
  play(() => {
    school = packed_school()
    school.share_out()
    expect school.leader.send(removing_the_eks(school)) fails e
      and e.message == "Remove this family's hikers first."
    tab = school.leader.open_tab("/families")
    for name in ["Liv", "Ek"] {
      tab.click("More for {name}")
      tab.click("Remove")
      tab.click("Remove {name}")
    }

    expect tab.texts(css(".family h2")) == ["Berg"] and school.gear("Stove").is_unplaced
    tab.visit("/trips/{school.trip}")
    expect tab.is_visible("2 of 4 lent, weighing 2 kg in all.")
    tab.click("More for this trip")
    tab.click("Delete")
    tab.click("Delete the trip")
    expect tab.is_visible("No trip is planned yet.")
    expect school.leader.send(Server.packs.list(school.trip)).is_empty()
  })
}

test "nothing that says where borrowed gear is can be removed until it's home" with scenarios {
  play(() => {
    school = returned_school()
    leader = school.leader
    expect leader.send(deleting_the_trip(school)) fails e
      and e.message == "Stove has to go home to Berg first."
    expect leader.send(removing_liv(school)) fails e
      and e.message == "Stove has to go home to Berg first."
    leader.send(Server.returns.set_returned(school.gear("Stove").id, true))
    leader.send(removing_liv(school))
    expect not school.gear("Stove").is_unplaced
    expect leader.send(removing_the_eks(school)) fails e
      and e.message == "Tent has to go home to Ek first."
    leader.send(Server.returns.set_returned(school.gear("Tent").id, true))
    leader.send(removing_the_eks(school))
    leader.send(deleting_the_trip(school))
  })
}
