import tasks
import test_tabs { css }
import server/scenarios { becomes_true, wait }
import ./main { play }
import ./school { household, lending, small_school, weighing }

test "a parent lends a stove, corrects its weight and withdraws it" with scenarios, test_tabs {
  play(() => {
    school = small_school()
    _ = school.ask_for("Stove", 3)
    _ = school.borrow(school.ek, "Tent", 3000)
    tab = school.berg.parent.open_tab("/trips/{school.trip}?tab=gear")
    tab.click("Lend Stove")
    for (typed, reason) in [("1200", "up to 100 kg"), ("0", "Everything weighs something.")] {
      tab.type("Packed weight in kg", typed)
      tab.click("Lend it")
      expect tab.screen().contains(reason)
    }

    tab.type("Packed weight in kg", "1,2")
    tab.click("Lend it")
    expect tab.texts(css(".need .badge")) == ["2 needed", "Covered"]
    expect tab.is_visible("2 of 4 lent, weighing 4.2 kg in all.")
    expect not tab.is_visible("More for Tent from Ek")

    tab.click("More for Stove from Berg")
    tab.click("Edit")
    tab.type("Packed weight in kg", "950 g")
    tab.click("Save")
    expect tab.texts(css(".need .number")) == ["0.95 kg", "3 kg"]
    tab.click("More for Stove from Berg")
    tab.click("Withdraw")
    tab.click("Withdraw it")
    tab.click("Trips")
    expect tab.is_visible("1 of 4 lent")
  })
}

test "of two families who both see the last need, the slower is told" with scenarios, test_tabs {
  play(() => {
    school = small_school()
    _ = school.ask_for("Stove")
    ann = school.berg.parent.open_tab("/trips/{school.trip}?tab=gear")
    bo = school.ek.parent.open_tab("/trips/{school.trip}?tab=gear")
    for tab in [ann, bo] {
      tab.click("Lend Stove")
      tab.type("Packed weight in kg", "1")
    }

    bo.set_network(:late_request(2s))
    bo.click("Lend it")
    ann.click("Lend it")
    refusal = "Thank you, but someone has just lent the last one that's needed."
    expect becomes_true(5s, () => bo.is_visible(refusal))
    bo.click("Cancel")
    expect becomes_true(15s, () => bo.texts(css(".need li > div")) == ["Berg"])
  })
}

test "four families race to lend two tents, and exactly two succeed" with scenarios {
  play(() => {
    school = small_school()
    others = ["Alm", "Falk"].map(name => household(school.leader, name, name, "Kim"))
    (lenders, tents) = (others + [school.berg, school.ek], school.ask_for("Tent", 2))
    simulate(only: [], () => {
      replies = tasks.map_index(
        4,
        i => lenders[i].parent.post_call(lending(lenders[i], tents, "Tent", 3000)),
      )
      expect replies.count(reply => reply.status() == 200) == 2
      expect replies.count(reply => reply.contains("just lent the last one")) == 2
    })
  })
}

test "a loan is saved once, whatever the network does" with scenarios, test_tabs {
  play(() => {
    school = small_school()
    _ = school.ask_for("Stove", 3)
    tab = school.berg.parent.open_tab("/trips/{school.trip}?tab=gear")
    tab.click("Lend Stove")
    tab.type("Packed weight in kg", "1")
    tab.set_network(each(:lost_request(1), :lost_reply(1), :repeat(5s)))
    tab.click("Lend it")
    wait(45s)
    expect tab.is_visible("1 of 3 lent, weighing 1 kg in all.")
  })
}

test "a parent can't lend, edit or withdraw for another family" with scenarios {
  play(() => {
    school = small_school()
    (stove, tents) = (school.borrow(school.berg, "Stove", 900), school.ask_for("Tent"))
    bo = school.ek.parent
    seen = Seen.of(school.loan("Stove", shown_to: bo))
    expect bo.send(lending(school.berg, tents, "Tent", 3000)) fails e and e.kind is :forbidden
    expect bo.send(Server.loans.change(stove, Edit.of(weighing(900), weighing(1)))) fails e
      and e.kind is :forbidden
    expect bo.send(Server.loans.withdraw(seen)) fails e and e.kind is :forbidden
  })
}

test "nobody lends a stove for what has become a tent" with scenarios {
  play(() => {
    school = small_school()
    stale = lending(school.ek, school.ask_for("Tent"), "Stove", 900)
    expect school.ek.parent.send(stale) fails e and e.code == "changed_elsewhere"
  })
}
