// The switch "Own gear first", and the count that lets a leader compare plans.
import test_tabs { BrowserTab, css }
import server/scenarios { wait }
import ./main { play }
import ./school { school_with_axe }

fn press_start_over(tab: BrowserTab) {
  tab.click("Start over")
  tab.click("Share again")
}

fn to_hand_over(tab: BrowserTab) -> List<Text> { tab.texts(css(".hand-over dd")) }

test "a leader is shown how much is to be handed over, until the trip leaves"
    with scenarios, test_tabs {
  play(() => {
    school = school_with_axe()
    address: Text = "/trips/{school.trip}?tab=plan"
    tab = school.leader.open_tab(address)
    expect tab.is_visible("To hand over") and to_hand_over(tab) == ["0"]
    tab.click("Share out the gear")
    expect to_hand_over(tab) == ["3"]
    tab.click("Move Saw from Berg")
    tab.click("Nobody for now")
    expect to_hand_over(tab) == ["2"]

    parents = school.berg.parent.open_tab(address)
    expect parents.is_visible("Bring from home")
    expect not parents.is_visible("To hand over") and not parents.is_visible("Own gear first")

    wait(48h)
    tab.reload()
    expect tab.is_visible("Room to spare")
    expect not tab.is_visible("To hand over") and not tab.is_visible("Own gear first")
  })
}

test "the switch moves nothing, and starting over gives families their own gear if it fits"
    with scenarios, test_tabs {
  play(() => {
    school = school_with_axe()
    school.share_out()
    tab = school.open_plan(school.leader)
    expect not tab.is_checked("Own gear first")
    tab.click("Own gear first")
    expect school.who_has_what() == "Tent: Nils Berg, Stove: Cia Falk, Axe: Liv Ek, Saw: Cia Falk"
    expect tab.has_text(css(".method"), "The heaviest goes first, each to its lender's family if")

    press_start_over(tab)
    expect school.who_has_what() == "Tent: Nils Berg, Stove: Nils Berg, Axe: Liv Ek, Saw: Cia Falk"
    expect tab.texts(css("[aria-label=Nils] .total")) == ["8 kg of 8 kg"]
    expect to_hand_over(tab) == ["2"]
  })
}

test "marked gear goes to its family's own adult, until the switch is off"
    with scenarios, test_tabs {
  play(() => {
    school = school_with_axe()
    school.add_adult(school.ek.id, "Bo", limit: 12_000, own: 10_800)
    school.mark(["Axe", "Saw"])
    tab = school.open_plan(school.leader)
    tab.click("Own gear first")
    tab.click("Share out the gear")
    expect school.who_has_what() == "Tent: Nils Berg, Stove: Nils Berg, Axe: Bo Ek, Saw: Cia Falk"
    expect to_hand_over(tab) == ["2"]
    expect tab.has_text(css(".method"), "Adults-only gear is placed first")
    expect tab.has_text(css(".method"), "to its lender's family if one who may carry it has room")

    tab.click("Own gear first")
    press_start_over(tab)
    expect school.who_has_what() == "Tent: Nils Berg, Stove: Liv Ek, Axe: Cia Falk, Saw: Cia Falk"
    expect to_hand_over(tab) == ["4"]
    expect tab.has_text(css(".method"), "Adults-only gear is placed first")
    expect not tab.has_text(css(".method"), "family")
  })
}

test "a sharing out goes by a switch that's still on its way to the server"
    with scenarios, test_tabs {
  play(() => {
    school = school_with_axe()
    tab = school.open_plan(school.leader)
    tab.set_network(:late_request(5s))
    tab.click("Own gear first")
    tab.set_network(:ok)
    tab.click("Share out the gear")
    wait(1m)
    expect school.gear("Stove").holder?.name == "Nils Berg"
  })
}
