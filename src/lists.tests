// The list that each family gets.
import calls { Edit }
import random
import test_tabs { css }
import server/scenarios { becomes_true, wait }
import ./families { FamilyDetails }
import ./main { play }
import ./plan
import ./school { household, packed_school, small_school }

test "a family is told what to bring, what to carry and whom to return it to"
    with scenarios, test_tabs {
  play(() => {
    school = packed_school()
    ann = school.berg.parent.open_tab("/")
    ann.click("Open Tyresta")
    expect ann.texts(css(".bring li p")) == ["Not shared out yet", "Not shared out yet"]
    school.share_out()
    expect becomes_true(15s, () => ann.texts(css(".carry li b")) == ["Tent", "Saw"])
    expect ann.texts(css(".bring li b, .bring li p"))
      == ["Stove", "For Liv Ek to carry", "Saw", "For Nils Berg to carry"]
    expect ann.texts(css(".give-back b")) == ["Tent to Ek"]
    expect ann.attribute(css(".give-back .phone"), "href") == "tel:070-1740612"
    expect ann.texts(css(".total, .key span")) == ["7 kg of 8 kg", "Own 4 kg", "Shared 3 kg"]

    bo = school.ek.parent.open_tab("/trips/{school.trip}")
    expect bo.texts(css(".bring li p")) == ["Unplaced, so ask a leader", "For Nils Berg to carry"]
    expect bo.texts(css(".give-back b")) == ["Stove to Berg"]
  })
}

test "a family isn't sent who carries what's neither theirs nor with them" with scenarios {
  play(() => {
    school = packed_school()
    school.share_out()
    theirs = school.ek.parent.send(Server.plan.of_trip(school.trip))
    expect theirs.gear.map(item => item.name) == ["Canoe", "Tent", "Stove"]
    expect theirs.packs.map(pack => pack.name) == ["Liv"]
    alm = household(school.leader, "Alm", "Cia", "Kim")
    expect alm.parent.send(Server.plan.of_trip(school.trip)).gear.is_empty()
  })
}

test "a parent weighs their child's pack, and is pointed to what's needed"
    with scenarios, test_tabs {
  play(() => {
    school = small_school()
    _ = school.ask_for("Tent", 2)
    school.weigh_in(school.ek, limit: 5000, own: 3000)
    tab = school.ek.parent.open_tab("/trips/{school.trip}")
    tab.type("Own pack for Liv", "3,8")
    tab.press("enter")
    expect tab.is_visible("3.8 kg of 5 kg")
    tab.click("2 things are still needed")
    expect tab.is_visible("Lend Tent")
  })
}

test "a parent is asked before a child who has gear stays home" with scenarios, test_tabs {
  play(() => {
    school = packed_school()
    school.share_out()
    tab = school.ek.parent.open_tab("/trips/{school.trip}")
    tab.click("Liv is coming")
    tab.click("Cancel")
    expect tab.is_checked("Liv is coming") and not school.gear("Stove").is_unplaced
    tab.click("Liv is coming")
    tab.click("Stay home")
    expect tab.is_visible("Staying home") and school.gear("Stove").is_unplaced
  })
}

test "a leader sees every family's list, or one" with scenarios, test_tabs {
  play(() => {
    school = packed_school()
    school.share_out()
    tab = school.leader.open_tab("/trips/{school.trip}?tab=lists")
    expect tab.texts(css(".give-back b")) == ["Tent to Ek", "Stove to Berg"]
    tab.type("Whose list", "Ek")
    expect tab.texts(css(".give-back b")) == ["Stove to Berg"]
  })
}

test "a parent who is taken out of the family whose list they chose gets their other list"
    with scenarios, test_tabs {
  play(() => {
    school = packed_school()
    just_ann = school.family("Berg").details.parent_ids
    (hers, not_hers) =
      (FamilyDetails { name: "Alm", parent_ids: just_ann }, FamilyDetails { name: "Alm" })
    alm = school.leader.send(Server.families.add(hers))
    tab = school.berg.parent.open_tab("/trips/{school.trip}")
    tab.type("Whose list", "Alm")
    _ = school.leader.send(Server.families.change(alm, Edit.of(hers, not_hers)))
    wait(4s)
    expect tab.texts(css(".family-list h2")) == ["Berg"]
  })
}

test "the lists that are shown are those that the menu names, as families come and go" (seed: u32)
    with scenarios, test_tabs {
  set_time_limit(2m)
  play(() => {
    school = small_school()
    just_ann = school.family("Berg").details.parent_ids
    for name in ["Alm", "Falk"] {
      _ = school.leader.send(Server.families.add(FamilyDetails { name, parent_ids: just_ann }))
    }

    tab = school.berg.parent.open_tab("/trips/{school.trip}")
    var rng = random.new(seed)
    for _ in 0..10 {
      all = school.berg.parent.send(Server.families.list())
      family = all[rng.below(all.size)]
      if family.is_mine and tab.is_visible("Whose list") {
        tab.type("Whose list", family.details.name)
      }

      if family.id != school.berg.id and rng.below(3) > 0 {
        parent_ids: List<Text> = if family.is_mine { [] } else { just_ann }
        change = Edit.of(family.details, FamilyDetails { ..family.details, parent_ids })
        _ = school.leader.send(Server.families.change(family.id, change))
        wait(4s)
      }

      chosen = if tab.is_visible("Whose list") { tab.value("Whose list") } else { "" }
      hers = school.berg.parent.send(Server.families.list()).filter(it => it.is_mine)
      expect tab.texts(css(".family-list h2"))
        == hers.filter(it => chosen == "" or chosen == it.id).map(it => copy it.details.name)
    }
  })
}
