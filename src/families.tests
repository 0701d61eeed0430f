import test_tabs { css, open_tab }
import server/scenarios { anonymous, becomes_true }
import ./account { join_by_form, joined, signed_in }
import ./main { play }
import ./people
import ./school { household }

test "someone joins, and a sign-out clears every tab" with scenarios, test_tabs {
  play(() => {
    tab = open_tab("/")
    join_by_form(tab, "ann")
    expect tab.is_visible("Sign out")
    open_tab("/").click("Sign out")
    expect tab.is_visible("Sign in") and not tab.is_visible("Sign out")
  })
}

test "a leader adds a family with its parent and its hikers" with scenarios, test_tabs {
  play(() => {
    (ann, tab) = (joined("Ann"), signed_in("admin").open_tab("/families"))
    tab.click("Add a family")
    tab.type("Family name", "Berg")
    tab.type("Parents", "ann")
    tab.click(css("[role=option]"))
    tab.click("Save")
    tab.click("Add a hiker to Berg")
    tab.type("First name", "Nisse")
    tab.click("Save")
    tab.click("More for Nisse")
    tab.click("Edit")
    tab.type("First name", "Nils")
    tab.type("Child or adult", "adult")
    tab.click("Save")

    hers = ann.open_tab("/families")
    expect hers.texts(css(".family li > div")) == ["Nils"]
    expect hers.texts(css(".family .badge")) == ["Yours", "Adult"]
    expect not hers.is_visible("Add a family")
  })
}

test "a newcomer sees nothing until a leader gives them a family" with scenarios, test_tabs {
  play(() => {
    leader = signed_in("admin")
    _ = household(leader, "Berg", "Ann", "Nils")
    expect anonymous().send(Server.families.list()) fails e and e.kind is :signed_out
    newcomer = joined("Per").open_tab("/families")
    expect newcomer.is_visible("You've joined. Now ask a leader to add you to your family.")

    tab = leader.open_tab("/families")
    tab.click("Choose a family for Per")
    tab.click(css("[role=menuitem]", text: "Berg"))
    expect not tab.is_visible("Waiting for a family")
    expect becomes_true(30s, () => newcomer.is_visible("Ann and Per"))
  })
}

test "a parent who is taken out of their family sees no more" with scenarios {
  play(() => {
    leader = signed_in("admin")
    berg = household(leader, "Berg", "Ann", "Nils")
    [saved] = berg.parent.send(Server.families.list()) else never
    change = Edit.of(saved.details, FamilyDetails { name: "Berg" })
    _ = leader.send(Server.families.change(berg.id, change))
    expect berg.parent.send(Server.families.list()) fails e and e.kind is :forbidden
  })
}

test "two families can't have the same name" with scenarios {
  play(() => {
    leader = signed_in("admin")
    _ = leader.send(Server.families.add(FamilyDetails { name: "Åberg" }))
    expect leader.send(Server.families.add(FamilyDetails { name: "åberg " })) fails e
      and e.message.contains("Another family has that name")
  })
}

test "withdrawing an invitation takes that parent out of their family" with scenarios {
  play(() => {
    leader = signed_in("admin")
    leader.send(Server.people.invite("Ann", "ann@example.com", :parent))
    ann = leader.send(Server.people.list()).first_where(it => it.is_invited) else never
    id = leader.send(Server.families.add(FamilyDetails { name: "Berg", parent_ids: [ann.id] }))
    leader.send(Server.people.withdraw(ann.id))
    [bergs] = leader.send(Server.families.list()) else never
    expect bergs.parents.is_empty()
    expect leader.send(Server.families.add_parent(id, ann.id)) fails e
      and e.message == "That parent's account has been deleted."
  })
}
