// The order of names.
import calls { Seen }
import random
import test_tabs { css }
import server/scenarios { wait }
import ./families { FamilyDetails }
import ./account { signed_in }
import ./hikers { HikerDetails }
import ./loans
import ./main { play }
import ./model { spelled }
import ./needs { NeedDetails }
import ./plan
import ./school { childless, household, small_school, trip_on, weighing }
import ./trips

test "Å, Ä and Ö follow Z in that order, whatever their case" with scenarios, test_tabs {
  play(() => {
    school = small_school()
    _ = childless(school.leader, "Falk", "Cia")
    for name in ["Öst", "Ärling", "åberg"] {
      _ = school.leader.send(Server.families.add(FamilyDetails { name }))
    }

    expect school.leader.open_tab("/families").texts(css(".family h2"))
      == ["Berg", "Ek", "Falk", "åberg", "Ärling", "Öst"]
  })
}

test "É is sorted as E, and other accented letters come between Z and Å" with scenarios {
  play(() => {
    leader = signed_in("admin")
    in_order: List<Text> = [
      "Eberg", "Édling", "Ek", "Lindén", "Lindh", "Zorn", "Èze", "Über", "Åberg",
    ]
    for name in in_order.reversed() { _ = leader.send(Server.families.add(FamilyDetails { name })) }
    expect leader.send(Server.families.list()).map(family => Text(family.details.name)) == in_order
  })
}

test "a tie for gear goes to Åsa before Ärla, and to Élsa before Emil" with scenarios {
  (first, second) = each(("Åsa", "Ärla"), ("Élsa", "Emil"))
  play(() => {
    school = small_school()
    for (name, parent, child) in [("Alm", "Cia", second), ("Falk", "Di", first)] {
      school.weigh_in(household(school.leader, name, parent, child), limit: 5000, own: 3000)
    }

    _ = school.borrow(school.berg, "Stove", 1000)
    school.share_out()
    expect school.gear("Stove").holder?.name == "{first} Falk"
  })
}

test "a hiker is found in the table of limits by their name as it's spelled"
    with scenarios, test_tabs {
  play(() => {
    school = small_school()
    _ = household(school.leader, "Öst", "Cia", "Åsa")
    tab = school.leader.open_tab("/trips/{school.trip}?tab=limits")
    tab.type(css("input[type=search]"), each("Åsa", "asa", "öst"))
    wait(1s)
    expect tab.texts(css(".hiker-name")) == ["Åsa Öst"]
  })
}

// No two differ only in case, or in the accent on an E.
fn draw_names(seed: Int, count: Int) -> List<Text> {
  var rng = random.new(seed), names = List<Text>()
  letters = "AaEeÉéOoZzÅåÄäÖö".chars.list()
  while names.size < count {
    name =
      List.filled_by(1 + rng.below(3), _ => Text("{letters[rng.below(letters.size)]}")).join("")
    if not names.any(other => spelled(other) == spelled(name)) { names.push(name) }
  }

  names
}

// Each name is given to a family, and to a child in the first family. Each family lends an axe,
// and the next one takes it home.
test "every list of families or hikers is in Swedish order, whatever the names" (seed: u32)
    with scenarios, test_tabs {
  set_time_limit(2m)
  play(() => {
    (leader, names) = (signed_in("admin"), draw_names(seed, 8))
    ids = names.map(name => leader.send(Server.families.add(FamilyDetails { name })))
    trip = leader.send(Server.trips.add(trip_on(1), none))
    axes = leader.send(Server.needs.add(trip, NeedDetails { name: "Axe", wanted: 8 }))
    for i, name in names {
      _ = leader.send(Server.hikers.add(ids[0], HikerDetails { name }))
      _ = leader.send(Server.loans.lend(axes, Seen.of<Text>("Axe"), weighing(900), ids[i]))
    }

    wait(24h)
    for i, axe in leader.send(Server.plan.of_trip(trip)).gear {
      leader.send(Server.plan.leave_with(Seen.of(axe), ids[(i + 1) % ids.size]))
    }

    in_order = names.sorted_by(name => spelled(name))
    full_names = in_order.map(name => Text("{name} {names[0]}"))
    tab = leader.open_tab("/families")
    expect tab.texts(css(".family h2")) == in_order
    expect tab.texts(css(".family li > div")) == in_order

    tab.visit("/trips/{trip}")
    expect tab.texts(css(".returns td:nth-child(3) b")) == in_order
    tab.click("Carried by")
    expect tab.texts(css(".returns td:nth-child(2) b")) == in_order
    tab.click("Packing list")
    expect tab.texts(css(".family-list h2")) == in_order
    tab.click("Who carries")
    expect tab.texts(css(".carrier h3")) == full_names
    tab.click("Limits")
    expect tab.texts(css(".hiker-name")) == full_names
    tab.click("Hiker")
    expect tab.texts(css(".hiker-name")) == full_names
  })
}
