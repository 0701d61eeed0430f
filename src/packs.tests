import test_tabs { css }
import server/scenarios
import ./hikers { HikerDetails }
import ./main { play }
import ./school { first_weight, small_school }

test "a leader sets limits, and sees each hiker's room" with scenarios, test_tabs {
  play(() => {
    school = small_school()
    _ = school.leader.send(Server.hikers.add(school.ek.id, HikerDetails {
      name: "Ulf",
      age: :adult,
    }))

    tab = school.leader.open_tab("/trips/{school.trip}?tab=limits")
    for (field, typed) in [
      ("Limit for Liv", "6"),
      ("Own pack for Liv", "4,25"),
      ("Limit for Nils", "5"),
    ] {
      tab.type(field, typed)
      tab.press_in(field, each("enter", "tab"))
    }

    expect tab.texts(css(".hiker-name")) == ["Ulf Ek", "Liv Ek", "Nils Berg"]
    expect tab.texts(css(".room")) == ["No limit set yet", "1.75 kg to spare", "Pack not weighed"]
    tab.type("Own pack for Nils", "5.4")
    tab.press("enter")
    tab.click("Ulf is coming")
    expect tab.texts(css(".room")) == ["Staying home", "1.75 kg to spare", "0.4 kg over the limit"]
  })
}

test "a parent sees and changes only their own child's pack, and not its limit" with scenarios {
  play(() => {
    school = small_school()
    (ann, trip, liv) = (school.berg.parent, school.trip, school.ek.child_id)
    expect ann.send(Server.packs.list(trip)).map(pack => pack.name) == ["Nils"]
    expect ann.send(Server.packs.set_limit(school.berg.child_id, trip, first_weight(1))) fails e
      and e.kind is :forbidden
    expect ann.send(Server.packs.set_own_weight(liv, trip, first_weight(1))) fails e
      and e.kind is :not_found
    expect ann.send(Server.packs.set_coming(liv, trip, false)) fails e and e.kind is :not_found
  })
}

test "a limit from a screen that's out of date doesn't replace a newer one" with scenarios {
  play(() => {
    school = small_school()
    school.weigh_in(school.ek, limit: 4000, own: 3000)
    late = Server.packs.set_limit(school.ek.child_id, school.trip, first_weight(9000))
    expect school.leader.send(late) fails e and e.code == "changed_elsewhere"
  })
}
