// A leader records that a family has taken an item home.
import tasks
import test_tabs { css }
import server/scenarios { kill, start, wait }
import ./families
import ./main { play }
import ./packs
import ./plan
import ./returns
import ./school { childless, packed_school, returned_school, until_first_evening }

test "a family takes home a canoe that no hiker has room for, and both are reminded"
    with scenarios, test_tabs {
  play(() => {
    school = returned_school()
    (falk, _) = childless(school.leader, "Falk", "Cia")
    leader = school.open_plan(school.leader)
    leader.click("Move Canoe from Ek")
    leader.click("A family has it")
    leader.click(css("[role=menuitem]", text: "Berg"))

    (ann, bo) = (school.berg.parent.open_tab("/"), school.ek.parent.open_tab("/"))
    expect ann.texts(css(".errands li:nth-child(2) :is(b, .phone)"))
      == ["Canoe: give it back to Ek", "070-174 06 12"]
    expect bo.texts(css(".errands li:nth-child(2) :is(b, .phone)"))
      == ["Canoe: get it back from Berg", "070-174 06 14"]

    expect leader.texts(css(".taken :is(h3, b)")) == ["With Berg", "Canoe"]
    expect leader.has_text(css(".carrier[aria-label=Nils] .key"), "Shared 3 kg")
    expect leader.is_visible("4 of 4") and not leader.is_visible("Unplaced")
    expect leader.is_visible("3 still to go home")
    leader.click("Going home")
    expect leader.texts(css(".returns b")).join(", ")
      == "Stove, Liv Ek, Berg, Canoe, Berg, Ek, Tent, Nils Berg, Ek"
    leader.click("Packing list")
    expect leader.texts(css("[aria-label=Berg] .give-back b")) == ["Canoe to Ek", "Tent to Ek"]
    expect leader.texts(css("[aria-label=Berg] .carry li b")) == ["Tent", "Saw"]
    expect leader.texts(css("[aria-label=Ek] .bring li p"))
      == ["With Berg", "For Nils Berg to carry"]

    expect falk.send(Server.plan.of_trip(school.trip)).gear.is_empty()
    expect falk.send(Server.returns.errands()).is_empty()

    expect school.move("Canoe", "Nils") fails e and e.message == "Nils doesn't have room for that."
    kill()
    start([])
    expect school.gear("Canoe").holder?.name == "Berg"
  })
}

test "a family with nobody on the trip takes the tent, and stays until it's returned"
    with scenarios, test_tabs {
  play(() => {
    school = returned_school()
    (leader, ann) = (school.leader, school.berg.parent)
    (cia, _) = childless(leader, "Falk", "Cia")
    for parent in [ann, cia, school.ek.parent] {
      expect parent.send(school.leaving_with("Tent", "Falk")) fails e and e.kind is :forbidden
    }

    school.leave_with("Tent", "Falk")
    bergs = ann.send(Server.plan.of_trip(school.trip))
    [nils] = bergs.packs else never
    expect nils.shared_grams == 500 and bergs.gear.map(it => it.name) == ["Stove", "Saw"]
    expect ann.send(Server.returns.errands()).map(it => it.gear.name) == ["Stove"]
    expect leader.send(school.removing_family("Falk")) fails e
      and e.message == "Tent has to go home to Ek first."

    tab = cia.open_tab("/")
    tab.click("Tent is returned")
    tab.click("Undo")
    expect tab.texts(css(".errands b")) == ["Tent: give it back to Ek"]
    tab.click("Tent is returned")
    expect school.leave_with("Tent", "Berg") fails e and e.message == "That has already gone home."

    school.leave_with("Stove", "Berg")
    expect leader.open_tab("/").is_visible("Nothing left to return")
    leader.send(school.removing_family("Falk"))
    expect school.gear("Tent").is_returned and not school.gear("Tent").is_unplaced
  })
}

test "a leader names another family, and then moves the item to a hiker who has room"
    with scenarios, test_tabs {
  play(() => {
    school = returned_school()
    school.leave_with("Tent", "Ek")
    tab = school.open_plan(school.leader)
    tab.click("Move Tent from Ek")
    tab.click("A family has it")
    tab.click(css("[role=menuitem]", text: "Berg"))
    expect tab.texts(css(".taken h3")) == ["With Berg"]
    tab.click("Move Tent from Ek")
    expect tab.is_disabled("Liv Ek · 0.5 kg to spare")
    tab.click("Nils Berg · 3.5 kg to spare")
    expect tab.count(css(".taken")) == 0 and tab.is_visible("7 kg of 8 kg")
  })
}

test "gear that was forgotten on the first evening can be recorded the next day"
    with scenarios, test_tabs {
  play(() => {
    school = packed_school()
    school.share_out()
    wait(until_first_evening)  // Nobody has pressed "We've set off".
    school.ek.parent.send(Server.packs.set_coming(school.ek.child_id, school.trip, false))
    if each(false, true) {  // With Nils at home too, there's no hiker to offer in the menu.
      school.berg.parent.send(Server.packs.set_coming(school.berg.child_id, school.trip, false))
    }

    expect school.gear("Stove").is_unplaced
    expect school.leave_with("Stove", "Ek") fails e
      and e.message == "Who has an item can be recorded once the trip has left."

    wait(4h)
    tab = school.open_plan(school.leader)
    tab.click("Move Stove from Berg")
    tab.click("A family has it")
    tab.click(css("[role=menuitem]", text: "Ek"))
    expect school.berg.parent.open_tab("/").is_visible("Stove: get it back from Ek")
    expect school.ek.parent.open_tab("/").is_visible("Stove: give it back to Berg")
  })
}

test "if a family is removed just as it's given gear, only one of the two is saved" with scenarios {
  play(() => {
    school = returned_school()
    _ = childless(school.leader, "Falk", "Cia")
    requests = [school.leaving_with("Canoe", "Falk"), school.removing_family("Falk")]
    simulate(only: [], () => {
      statuses = tasks.map_index(2, i => school.leader.post_call(requests[i]).status())
      expect statuses.count(status => status < 300) == 1 and statuses.all(status => status < 500)
      is_still_there = school.leader.send(Server.families.list()).size == 3
      expect (school.gear("Canoe").holder?.name == "Falk") == is_still_there
    })
  })
}
