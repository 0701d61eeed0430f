// What the families' lists say on paper. test/sheets.mjs checks how they're split into sheets.
import calls { Edit }
import test_tabs { BrowserTab, css }
import server/scenarios { wait }
import ./families { FamilyDetails }
import ./main { play }
import ./school { childless, packed_school, school_with_axe, trip_on }
import ./trips { TripDetails }

// Each list after the first begins a new sheet, so whatever else is printed is on the first.
fn printed_sheets(tab: BrowserTab) -> List<Text> {
  tab.set_printing(true)
  var sheets = tab.texts(css(".family-list"))
  sheets[0] = tab.texts(css("main > :not([role=tabpanel])")).join(" ") + " " + sheets[0]
  tab.set_printing(false)
  sheets
}

fn times_in(sheet: Str, words: Str) -> Int { sheet.split_text(words).list().size - 1 }

test "each family's sheet names the trip and its date" with scenarios, test_tabs {
  set_time_limit(2m)
  play(() => {
    school = packed_school()
    _ = childless(school.leader, "Falk", "Cia")
    school.share_out()
    sheets = printed_sheets(school.leader.open_tab("/trips/{school.trip}?tab=lists"))
    expect sheets.map(sheet => times_in(sheet, "Tyresta")) == [1, 1, 1]
    expect sheets.map(sheet => times_in(sheet, "March 2, 2027")) == [1, 1, 1]
    for i, name in ["Berg", "Ek", "Falk"] { expect sheets[i].contains(name) }
  })
}

// Ann is a parent in two of the three families. The trip is a day away, due to leave, or over.
test "whoever prints whichever lists, each sheet and the screen have the trip and its message once"
    with scenarios, test_tabs {
  set_time_limit(5m)
  play(() => {
    school = packed_school()
    just_ann = school.family("Berg").details.parent_ids
    _ = school.leader.send(Server.families.add(FamilyDetails { name: "Alm", parent_ids: just_ann }))
    with_message = TripDetails { ..trip_on(2), message: "Meet at the gate" }
    _ = school.leader.send(Server.trips.change(school.trip, Edit.of(trip_on(2), with_message)))
    school.share_out()
    wait(each(0h, 24h, 72h))
    for (reader, count) in [(copy school.leader, 3), (copy school.berg.parent, 2)] {
      tab = reader.open_tab("/trips/{school.trip}?tab=lists")
      for (choice, expected) in [("Every family", count), ("Alm", 1), ("Berg", 1)] {
        tab.type("Whose list", choice)
        sheets = printed_sheets(tab)
        expect sheets.size == expected
        for sheet in sheets {
          expect times_in(sheet, "Tyresta") == 1 and times_in(sheet, "March 2, 2027") == 1
          expect times_in(sheet, "Meet at the gate") == 1
        }

        expect times_in(tab.screen(), "March 2, 2027") == 1
        expect times_in(tab.screen(), "Meet at the gate") == 1
      }

      tab.click("Gear")
      tab.set_printing(true)
      expect times_in(tab.screen(), "Tyresta") == 1 and times_in(tab.screen(), "March 2, 2027") == 1
      expect times_in(tab.screen(), "Meet at the gate") == 1
      tab.close()
    }
  })
}

test "the mark is printed beside what's brought, carried and given back" with scenarios, test_tabs {
  set_time_limit(2m)
  play(() => {
    school = school_with_axe()
    school.mark(["Axe"])
    school.share_out()
    tab = school.leader.open_tab("/trips/{school.trip}?tab=lists")
    expect printed_sheets(tab).map(sheet => times_in(sheet, "Adults only")) == [0, 1, 2]
    expect tab.texts(css(".family-list b:has(+ .adults-only)")) == ["Axe", "Axe", "Axe to Ek"]
  })
}

test "a trip that's planned from another prints its own message, on each family's sheet in order"
    with scenarios, test_tabs {
  set_time_limit(2m)
  play(() => {
    message = "Meet at the gate at 9"
    next = school_with_axe().plan_another(TripDetails { ..trip_on(9), message })
    _ = next.leader.send(Server.families.add(FamilyDetails { name: "Édling" }))
    tab = next.leader.open_tab("/trips/{next.trip}?tab=lists")
    expect tab.texts(css(".family-list h2")) == ["Berg", "Édling", "Ek", "Falk"]
    expect printed_sheets(tab).map(sheet => times_in(sheet, message)) == [1, 1, 1, 1]
  })
}
