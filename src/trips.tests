import test_tabs { css }
import server/scenarios { kill, start, wait }
import ./account { signed_in }
import ./hikers { HikerDetails }
import ./main { play }
import ./needs
import ./packs
import ./school { school_with_axe, school_with_plan, small_school, trip_on, until_first_morning }

test "a leader plans a trip, but not in the past, and then edits it" with scenarios, test_tabs {
  play(() => {
    tab = signed_in("admin").open_tab("/")
    expect tab.is_visible("No trip is planned yet.")
    tab.click("Plan a trip")
    tab.type("Where to", "Tyresta")
    tab.type("First day", "2027-02-28")
    tab.click("Save")
    expect tab.is_visible("That day has already passed.")
    tab.type("First day", "2027-03-05")
    tab.click("Save")
    expect tab.is_visible("Friday, March 5, 2027 · 1 night")

    tab.click("More for this trip")
    tab.click("Edit")
    tab.type("Nights", "2")
    tab.click("Save")
    expect tab.is_visible("Friday, March 5, 2027 · 2 nights")
  })
}

test "a trip's lists close at midnight in Sweden, after its first day" with scenarios {
  play(() => {
    leader = signed_in("admin")
    id = leader.send(Server.trips.add(trip_on(1), none))
    wait(13h + 58m)
    expect leader.send(Server.trips.one(id)).is_open
    wait(3m)
    expect leader.send(Server.trips.one(id)).stage is :away
    expect leader.send(Server.trips.change(id, Edit.of(trip_on(1), trip_on(9)))) fails e
      and e.message == "This trip has already left, so its lists are closed."
    wait(24h)
    expect leader.send(Server.trips.one(id)).stage is :home
  })
}

test "the next trip is listed first, and those that are over come last" with scenarios, test_tabs {
  play(() => {
    leader = signed_in("admin")
    for details in [trip_on(20, "Later"), trip_on(1, "Over"), trip_on(9, "Next")] {
      _ = leader.send(Server.trips.add(details, none))
    }

    wait(48h)
    tab = leader.open_tab("/")
    expect tab.texts(css(".trip-card h2")) == ["Next", "Later"]
    expect tab.texts(css(".earlier a")) == ["Over"]
  })
}

test "what's waiting is counted before any sharing out, under the name that open pages know"
    with scenarios {
  play(() => {
    school = school_with_axe()
    expect school.leader.post_call(Server.trips.one(school.trip))
      .contains(`"progress":{"wanted":4,"lent":4,"unplaced":4,"owed":0}`)
    expect not school.gear("Axe").is_unplaced
  })
}

// ## Planning a trip from an earlier one

test "a new trip can copy a gear list and limits, but not loans or pack weights" with scenarios {
  play(() => {
    school = small_school()
    school.weigh_in(school.ek, limit: 4000, own: 3000)
    _ = school.borrow(school.ek, "Stove", 900)
    next = school.plan_another().trip
    [liv] = school.ek.parent.send(Server.packs.list(next)) else never
    [stove] = school.ek.parent.send(Server.needs.list(next)) else never
    expect liv.limit?.grams == 4000 and liv.own is none
    expect stove.details.name == "Stove" and stove.loans.is_empty()
  })
}

test "after a restart, a new trip copies the marks and the switch" with scenarios, test_tabs {
  play(() => {
    school = school_with_axe()
    school.mark(["Axe"])
    school.put_own_gear_first()
    kill()
    start([])

    next = school.plan_another()
    marked = next.leader.send(Server.needs.list(next.trip)).filter(need => need.is_adults_only)
    expect marked.map(need => Text(need.details.name)) == ["Axe"]
    expect next.open_plan(next.leader).is_checked("Own gear first")
  })
}

test "a hiker who joined after the earlier trip left has no limit to copy"
    with scenarios, test_tabs {
  play(() => {
    school = school_with_plan()
    wait(until_first_morning)
    school.set_off()
    _ = school.leader.send(Server.hikers.add(school.ek.id, HikerDetails { name: "Per" }))
    expect school.leader.open_tab("/trips/{school.trip}?tab=limits").texts(css(".hiker-name"))
      == ["Cia Falk", "Liv Ek", "Nils Berg"]

    tab = school.leader.open_tab("/trips/{school.plan_another().trip}?tab=limits")
    expect tab.texts(css(".hiker-name")) == ["Cia Falk", "Liv Ek", "Nils Berg", "Per Ek"]
    expect tab.texts(css(".room"))
      == ["Pack not weighed", "Pack not weighed", "Pack not weighed", "No limit set yet"]
  })
}
