// The switch "Own gear first".
import test_tabs { BrowserTab, css }
import server/scenarios { wait }
import ./main { play }
import ./school { school_with_axe }

fn start_over(tab: BrowserTab) {
  tab.click("Start over")
  tab.click("Share again")
}

test "the switch moves nothing, and starting over gives families their own gear if it fits"
    with scenarios, test_tabs {
  play(() => {
    school = school_with_axe()
    school.share_out()
    tab = school.leader.open_tab("/trips/{school.trip}?tab=plan")
    expect not tab.is_checked("Own gear first")
    tab.click("Own gear first")
    expect school.who_has_what() == "Tent: Nils Berg, Stove: Cia Falk, Axe: Liv Ek, Saw: Cia Falk"
    expect tab.has_text(css(".method"), "The heaviest goes first, each to its lender's family if")

    start_over(tab)
    expect school.who_has_what() == "Tent: Nils Berg, Stove: Nils Berg, Axe: Liv Ek, Saw: Cia Falk"
    expect tab.texts(css("[aria-label=Nils] .total")) == ["8 kg of 8 kg"]
  })
}

test "marked gear goes to its family's own adult, until the switch is off"
    with scenarios, test_tabs {
  play(() => {
    school = school_with_axe()
    school.add_adult(school.ek.id, "Bo", limit: 12_000, own: 10_800)
    school.mark(["Axe", "Saw"])
    tab = school.leader.open_tab("/trips/{school.trip}?tab=plan")
    tab.click("Own gear first")
    tab.click("Share out the gear")
    expect school.who_has_what() == "Tent: Nils Berg, Stove: Nils Berg, Axe: Bo Ek, Saw: Cia Falk"
    expect tab.has_text(css(".method"), "Adults-only gear is placed first")
    expect tab.has_text(css(".method"), "to its lender's family if one who may carry it has room")

    tab.click("Own gear first")
    start_over(tab)
    expect school.who_has_what() == "Tent: Nils Berg, Stove: Liv Ek, Axe: Cia Falk, Saw: Cia Falk"
    expect tab.has_text(css(".method"), "Adults-only gear is placed first")
    expect not tab.has_text(css(".method"), "family")
  })
}

test "a sharing out goes by a switch that's still on its way to the server"
    with scenarios, test_tabs {
  play(() => {
    school = school_with_axe()
    tab = school.leader.open_tab("/trips/{school.trip}?tab=plan")
    tab.set_network(:late_request(5s))
    tab.click("Own gear first")
    tab.set_network(:ok)
    tab.click("Share out the gear")
    wait(1m)
    expect school.gear("Stove").holder?.name == "Nils Berg"
  })
}
