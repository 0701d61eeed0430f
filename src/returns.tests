import calls { Edit }
import random
import test_tabs { css }
import server/scenarios { becomes_true, kill, start, wait }
import ./families { FamilyDetails }
import ./hikers { HikerDetails }
import ./main { play }
import ./school {
  packed_school, returned_school, school_with_plan, until_first_evening, until_first_morning,
}

test "both families are reminded until the gear is home, even weeks later"
    with scenarios, test_tabs {
  play(() => {
    school = returned_school()
    kill()
    wait(500h)
    start([])
    (ann, bo) = (school.berg.parent.open_tab("/"), school.ek.parent.open_tab("/"))
    expect ann.texts(css(".errands b"))
      == ["Stove: get it back from Liv Ek", "Tent: give it back to Ek"]
    expect ann.texts(css(".errands .phone")) == ["070-174 06 12", "070-174 06 12"]
    expect ann.is_visible("2 still to go home")
    ann.click("Tent is returned")
    ann.click("Undo")
    ann.click("Stove is returned")
    expect becomes_true(
      15s,
      () => bo.texts(css(".errands b")) == ["Tent: get it back from Nils Berg"],
    )
    bo.click("Tent is returned")
    expect bo.is_visible("Nothing left to return") and not bo.is_visible("Still to go home")
  })
}

test "a parent in both families is reminded once of each item, as its lender"
    with scenarios, test_tabs {
  play(() => {
    school = school_with_plan()
    [ann_id] = school.family("Berg").details.parent_ids else never
    school.leader.send(Server.families.add_parent(school.ek.id, ann_id))
    wait(until_first_morning)
    school.set_off()
    expect school.berg.reminders() == [
      "Saw: get it back from Liv Ek",
      "Stove: get it back from Cia Falk",
      "Tent: get it back from Nils Berg",
    ]
  })
}

test "a reminder follows a change of name or phone number" with scenarios, test_tabs {
  play(() => {
    school = school_with_plan()
    wait(until_first_morning)
    school.set_off()
    (cia, falk) = (school.hiker("Cia"), school.family("Falk"))
    cecilia = HikerDetails { ..cia.details, name: "Cecilia" }
    falk_lund = FamilyDetails { name: "Falk-Lund", phone: "070-174 06 99" }
    _ = school.leader.send(Server.hikers.change(cia.id, Edit.of(cia.details, cecilia)))
    _ = school.leader.send(Server.families.change(falk.id, Edit.of(falk.details, falk_lund)))
    expect school.berg.parent.open_tab("/").texts(css(".errands li:nth-child(2) :is(b, .phone)"))
      == ["Stove: get it back from Cecilia Falk-Lund", "070-174 06 99"]
  })
}

test "gear can be ticked off again as soon as the other family takes the tick back"
    with scenarios, test_tabs {
  play(() => {
    school = returned_school()
    ann = school.berg.parent.open_tab("/")
    ann.click("Tent is returned")
    school.ek.parent.send(Server.returns.set_returned(school.gear("Tent").id, false))
    wait(4s)
    ann.click("Tent is returned")
    expect school.gear("Tent").is_returned
  })
}

type Press = reminder | reminder_then_undo | checkbox

// Ann has her reminders open, and Bo has the trip's table.
test "each press is saved and shown to both families, however soon it follows another" (seed: u32)
    with scenarios, test_tabs {
  set_time_limit(2m)
  play(() => {
    school = returned_school()
    (ann, bo) =
      (school.berg.parent.open_tab("/"), school.ek.parent.open_tab("/trips/{school.trip}"))
    var rng = random.new(seed), is_home = [false, false]
    for _ in 0..30 {
      i = rng.below(2)
      (name, lender) = [("Stove", "Berg"), ("Tent", "Ek")][i]
      (button, box) = (Text("{name} is returned"), Text("{name} is back with {lender}"))
      press = if is_home[i] { Press.checkbox } else { Press.all[rng.below(3)] }
      if press is :checkbox { bo.click(box) } else { ann.click(button) }
      if press is :reminder_then_undo {
        ann.press("f8")  // This goes to the newest Undo.
        ann.press("enter")
      } else {
        is_home[i] = not is_home[i]
      }

      wait(3s)  // Reminders are brought up to date every two seconds.
      expect school.gear(name).is_returned == is_home[i]
      expect bo.is_checked(box) == is_home[i] and ann.is_visible(button) != is_home[i]
    }
  })
}

test "a leader ticks gear off, including what changed hands on the trail"
    with scenarios, test_tabs {
  play(() => {
    school = returned_school()
    school.move("Saw", "Liv")
    tab = school.leader.open_tab("/trips/{school.trip}")
    expect tab.texts(css(".returns b")).join(", ")
      == "Stove, Liv Ek, Berg, Saw, Liv Ek, Berg, Tent, Nils Berg, Ek"
    tab.click("Saw is back with Berg")
    expect tab.is_visible("2 still to go home")
    expect school.move("Saw", "Nils") fails e and e.message == "That has already gone home."
  })
}

test "nothing is returned before the trip, or if it never went" with scenarios {
  play(() => {
    school = packed_school()
    school.share_out()
    (ann, bo) = (school.berg.parent, school.ek.parent)
    expect ann.send(Server.returns.errands()).is_empty()
    expect ann.send(Server.returns.set_returned(school.gear("Stove").id, true)) fails e
      and e.message == "Gear can be ticked off once the trip has left."
    wait(48h)
    canoe_is_back = Server.returns.set_returned(school.gear("Canoe").id, true)
    expect ann.send(canoe_is_back) fails e and e.kind is :forbidden
    expect bo.send(canoe_is_back) fails e and e.message == "Nobody is listed as carrying that."
  })
}

// README.md owns up to this. If nobody presses "We've set off", the app can't tell that morning
// from that evening.
test "a hiker who goes home on the first evening is warned that their gear will be forgotten"
    with scenarios, test_tabs {
  play(() => {
    school = packed_school()
    school.share_out()
    wait(until_first_evening)  // Liv has carried the Bergs' stove all day.
    bo = school.ek.parent.open_tab("/trips/{school.trip}")
    bo.click("Liv is coming")
    expect bo.screen().contains("If they've already set off with it, cancel")
    goes_ahead = each(false, true)
    bo.click(if goes_ahead { "Stay home" } else { "Cancel" })
    wait(48h)
    errands = school.berg.parent.send(Server.returns.errands())
    expect errands.any(errand => errand.gear.name == "Stove") != goes_ahead
  })
}
