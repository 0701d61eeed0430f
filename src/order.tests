// The order of names.
import test_tabs { css }
import server/scenarios
import ./families { FamilyDetails }
import ./main { play }
import ./school { childless, household, small_school }

test "Å, Ä and Ö follow Z in that order, whatever their case" with scenarios, test_tabs {
  play(() => {
    school = small_school()
    _ = childless(school.leader, "Falk", "Cia")
    for name in ["Öst", "Ärling", "åberg"] {
      _ = school.leader.send(Server.families.add(FamilyDetails { name }))
    }

    expect school.leader.open_tab("/families").texts(css(".family h2"))
      == ["Berg", "Ek", "Falk", "åberg", "Ärling", "Öst"]
  })
}

test "a tie for gear goes to Åsa before Ärla" with scenarios {
  play(() => {
    school = small_school()
    for (name, parent, child) in [("Alm", "Cia", "Ärla"), ("Falk", "Di", "Åsa")] {
      school.weigh_in(household(school.leader, name, parent, child), limit: 5000, own: 3000)
    }

    _ = school.borrow(school.berg, "Stove", 1000)
    school.share_out()
    expect school.gear("Stove").holder?.name == "Åsa Falk"
  })
}
