// A leader records that a family has taken an item home.
import test_tabs { css }
import server/scenarios
import ./main { play }
import ./school { returned_school }

test "a family takes home a canoe that no hiker has room for, and both are reminded"
    with scenarios, test_tabs {
  play(() => {
    school = returned_school()
    leader = school.leader.open_tab("/trips/{school.trip}?tab=plan")
    leader.click("Move Canoe from Ek")
    leader.click("A family has it")
    leader.click(css("[role=menuitem]", text: "Berg"))

    (ann, bo) = (school.berg.parent.open_tab("/"), school.ek.parent.open_tab("/"))
    expect ann.texts(css(".errands li:nth-child(2) :is(b, .phone)"))
      == ["Canoe: give it back to Ek", "070-174 06 12"]
    expect bo.texts(css(".errands li:nth-child(2) :is(b, .phone)"))
      == ["Canoe: get it back from Berg", "070-174 06 14"]
  })
}
