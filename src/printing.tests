// The families' lists on paper.
import test_tabs { BrowserTab, css }
import server/scenarios
import ./main { play }
import ./school { childless, packed_school }

// Each list after the first begins a new sheet, so whatever else is printed is on the first.
fn printed_sheets(tab: BrowserTab) -> List<Text> {
  tab.set_printing(true)
  var sheets = tab.texts(css(".family-list"))
  sheets[0] = tab.texts(css("main > :not([role=tabpanel])")).join(" ") + " " + sheets[0]
  tab.set_printing(false)
  sheets
}

fn times_in(sheet: Str, words: Str) -> Int { sheet.split_text(words).list().size - 1 }

test "each family's sheet names the trip and its date" with scenarios, test_tabs {
  set_time_limit(2m)
  play(() => {
    school = packed_school()
    _ = childless(school.leader, "Falk", "Cia")
    school.share_out()
    sheets = printed_sheets(school.leader.open_tab("/trips/{school.trip}?tab=lists"))
    expect sheets.map(sheet => times_in(sheet, "Tyresta")) == [1, 1, 1]
    expect sheets.map(sheet => times_in(sheet, "March 2, 2027")) == [1, 1, 1]
    for i, name in ["Berg", "Ek", "Falk"] { expect sheets[i].contains(name) }
  })
}
