// A leader says that a trip has set off.
import test_tabs { css }
import server/scenarios { wait }
import ./main { play }
import ./packs
import ./school { School, packed_school }

// The gear is shared out, and it's 8:00 on the trip's first day.
fn first_morning() -> School {
  school = packed_school()
  school.share_out()
  wait(22h)
  school
}

test "gear isn't forgotten when its carrier goes home on the first evening"
    with scenarios, test_tabs {
  play(() => {
    school = first_morning()
    leader = school.leader.open_tab("/trips/{school.trip}")
    leader.click("We've set off")
    leader.click("Yes, we've left")
    leader.close()
    wait(12h)
    _ = school.ek.parent.post_call(Server.packs.set_coming(school.ek.child_id, school.trip, false))
    expect school.berg.parent.open_tab("/").texts(css(".errands b"))
      == ["Stove: get it back from Liv Ek", "Tent: give it back to Ek"]
  })
}
