// The example in README.md, step by step.
import test_tabs { css }
import server/scenarios
import ./account { signed_in }
import ./main { play }

test "the example in README.md runs as it's shown" with scenarios, test_tabs {
  play(() => {
    tab = signed_in("admin").open_tab("/")
    tab.click("Families")
    for (family, child) in [("Berg", "Nils"), ("Ek", "Liv")] {
      tab.click("Add a family")
      tab.type("Family name", family)
      tab.click("Save")
      tab.click("Add a hiker to {family}")
      tab.type("First name", child)
      tab.click("Save")
    }

    tab.click("Trips")
    tab.click("Plan a trip")
    tab.type("Where to", "Tyresta")
    tab.type("First day", "2027-03-01")
    tab.click("Save")

    for (gear, weight, lender) in [("Tent", "2.5", "Ek"), ("Stove", "1.5", "Berg")] {
      tab.type("Gear that's needed", gear)
      tab.click("Add to the list")
      tab.click(css("button", text: "We can lend one"))
      tab.type("Packed weight in kg", weight)
      tab.type("Lent by", lender)
      tab.click("Lend it")
    }

    tab.click("Limits")
    for (hiker, limit, own) in [("Nils", "8", "4"), ("Liv", "5", "3")] {
      tab.type("Limit for {hiker}", limit)
      tab.press("enter")
      tab.type("Own pack for {hiker}", own)
      tab.press("enter")
    }

    tab.click("Who carries")
    tab.click("Share out the gear")
    expect tab.texts(css(".carrier :is(h3, .total, li b)"))
      == ["Liv Ek", "4.5 kg of 5 kg", "Stove", "Nils Berg", "6.5 kg of 8 kg", "Tent"]

    tab.click("Packing list")
    tab.type("Whose list", "Berg")
    expect tab.texts(css(".bring li :is(b, p), .carry li b, .give-back b"))
      == ["Stove", "For Liv Ek to carry", "Tent", "Tent to Ek"]

    tab.click("We've set off")
    tab.click("Yes, we've left")
    tab.click("Going home")
    tab.click("Stove is back with Berg")
    tab.click("Tent is back with Ek")
    tab.click("Packing list")
    expect tab.texts(css(".bring li p")) == ["Back home", "Back home"]
  })
}
