import test_tabs { css }
import server/scenarios
import ./loans
import ./main { play }
import ./school { lending, packed_school, small_school }

test "a leader lists gear, edits it and removes it" with scenarios, test_tabs {
  play(() => {
    school = small_school()
    tab = school.leader.open_tab("/trips/{school.trip}")
    for (name, wanted) in [("Stove", "2"), ("Tent", "3")] {
      tab.type("Gear that's needed", name)
      tab.type("How many", wanted)
      tab.click("Add to the list")
    }

    tab.click("More for Tent")
    tab.click("Edit")
    tab.type("Number", "4")
    tab.click("Save")
    expect tab.texts(css(".need .badge")) == ["2 needed", "4 needed"]
    tab.click("More for Stove")
    tab.click("Remove")
    tab.click("Remove it")
    expect tab.texts(css(".need h2")) == ["Tent"]
  })
}

test "a need isn't lowered below its loans, or removed with loans unseen" with scenarios {
  play(() => {
    school = small_school()
    (leader, tents) = (school.leader, school.ask_for("Tent", 2))
    stale = school.need("Tent")
    for family in [school.berg, school.ek] {
      _ = family.parent.send(lending(family, tents, "Tent", 3000))
    }

    fewer = Edit.of(stale.details, NeedDetails { name: "Tent" })
    expect leader.send(Server.needs.change(tents, fewer)) fails e
      and e.message == "2 have been lent already. Withdraw a loan first."
    expect leader.send(Server.needs.remove(Seen.of(stale))) fails e
      and e.code == "changed_elsewhere"
    leader.send(Server.needs.remove(Seen.of(school.need("Tent"))))
    expect school.listed_trip().progress.lent == 0
  })
}

test "a need keeps its name until its loans are withdrawn" with scenarios, test_tabs {
  play(() => {
    school = packed_school()
    school.share_out()
    (ann, tab) = (school.berg.parent, school.leader.open_tab("/trips/{school.trip}"))
    tab.click("More for Stove")
    tab.click("Edit")
    tab.type("Name", "Axe")
    tab.click("Save")
    expect school.ek.parent.open_tab("/trips/{school.trip}").texts(css(".carry li b")) == ["Stove"]
    expect tab.is_visible(
      "Stove can't be renamed while it has loans. They have to be withdrawn first."
    )

    tab.type("Name", "Stove")
    tab.type("Number", "2")
    tab.type("Note", "With fuel")
    tab.click("Save")
    stoves = NeedDetails { name: "Stove", wanted: 2, remark: "With fuel" }
    expect ann.send(Server.needs.list(school.trip)).any(need => need.details == stoves)

    ann.send(Server.loans.withdraw(Seen.of(school.loan("Stove", shown_to: ann))))
    tab.click("More for Stove")
    tab.click("Edit")
    tab.type("Name", "Axe")
    tab.click("Save")
    expect tab.texts(css(".need h2")) == ["Saw", "Axe", "Canoe", "Tent"]
  })
}
