import calls { Edit, Seen }
import server/access_test { Customer }
import server/scenarios { TestClient, anonymous, wait }
import server/two_worlds
import ./account { joined, signed_in }
import ./main { play }
import ./people { invited }
import ./school {
  Household, first_weight, household, lending, packed_school, trip_on, until_home_again, weighing,
}
import ./families { FamilyDetails }
import ./hikers { HikerDetails }
import ./loans
import ./plan
import ./packs
import ./needs { NeedDetails }
import ./trips
import ./returns

// This fails if a user can see or change what's another's, or use what's only for staff. It finds
// each export by itself. What the app is meant to share is listed here.
test "each route keeps users apart" with scenarios {
  set_time_limit(5m)
  access_test.run(play, set_up_users, [
    :shared("/_calls/account/join"),
    :shared("/_calls/reset/*"),
    :shared_input("/_calls/packs/* /_calls/plan/of_trip", "trip_id"),
    :shared_input("/_calls/loans/lend", "need_id"),
    :shared("/_calls/families/list /_calls/trips/list /_calls/trips/one /_calls/needs/list"),
  ])
}

// The test above lets a `:shared` route send anything. This one plays a scene twice, changing only
// a secret, and fails if any route then sends an outsider something different. privacy.tests does
// the same for limits and packs.
test "only a leader can tell what a member's email address is" with scenarios {
  set_time_limit(5m)
  two_worlds.run(play, worlds => {
    (school, (newcomer, _)) = (packed_school(), invited("per"))
    (admin, bo) = (school.leader, school.ek.parent)
    _ = worlds.secretly_either(
      owner: admin,
      outsiders: [bo, newcomer, anonymous()],
      () => admin.post_call(Server.people.invite("Cia", "cia@example.com", :parent)),
      () => admin.post_call(Server.people.invite("Cia", "amy@example.com", :parent)),
    )

    // Bo is told Cia's name once she's in a family.
    cia = admin.send(Server.people.list()).first_where(person => person.is_invited) else never
    admin.send(Server.families.add_parent(school.berg.id, cia.id))
    _ = bo.send(
      Server.loans.change(school.gear("Tent").id, Edit.of(weighing(2500), weighing(2400)))
    )
    school.share_out()
    bo.send(Server.loans.withdraw(Seen.of(school.loan("Canoe", shown_to: bo))))
    wait(until_home_again)
    bo.send(Server.returns.set_returned(school.gear("Tent").id, true))
  })
}

// List what a lower role may use after `except`, so that a route that's added later is refused too.
const only_for_the_school = """
  /_calls/* except /_calls/account/* /_calls/reset/* /_calls/session /_calls/sign_out
  """

const only_for_leaders = """
  /_calls/people/* /_calls/families/* /_calls/hikers/* /_calls/trips/* /_calls/needs/*
  /_calls/plan/* /_calls/packs/set_limit
  except /_calls/families/list /_calls/trips/list /_calls/trips/one /_calls/needs/list
  /_calls/plan/of_trip
  """

const only_for_admins = """
  /_calls/people/* except /_calls/people/list /_calls/people/invite /_calls/people/withdraw
  /_calls/people/set_disabled
  """

// This is called for each of two users, on one server. If the test can't make an export work, it
// prints a line to add here, and a release waits for that.
fn set_up_users(name: Str) -> Customer {
  (signed_out, admin) = (joined("old-{name}"), signed_in("admin"))
  family = household(admin, name, name, "young-{name}")
  trip = admin.send(Server.trips.add(trip_on(5), none))
  stoves = admin.send(Server.needs.add(trip, NeedDetails { name: "Stove", wanted: 99 }))
  stove = family.parent.send(lending(family, stoves, "Stove", 900))
  _ = family.parent.send(Server.loans.change(stove, Edit.of(weighing(900), weighing(900))))
  _ = family.parent.send(Server.packs.set_own_weight(family.child_id, trip, first_weight(3000)))
  leave_something_owed(admin, family, name)
  expect signed_out.post("/_calls/sign_out", "").status() == 204
  ((clerk, _), (leaver, leaver_id)) =
    (invited("clerk-{name}", :leader), invited("left-{name}", :leader))
  Customer {
    people: [copy family.parent],
    staff: [copy admin, copy clerk],  // They may see every user's data.
    staff_only: [only_for_leaders],
    refused: [
      (signed_out, "/_calls/account/my_name"),
      (clerk, only_for_admins),
      (joined("new-{name}"), only_for_the_school),
    ],
    leavers: [(leaver, admin.new_call(Server.people.set_disabled(leaver_id, true)))],
  }
}

// Has another family's hiker carry this family's axe, on a trip that then leaves. That takes a day,
// so the second user's trip is a day later.
fn leave_something_owed(admin: TestClient, lender: Household, name: Str) {
  friends = admin.send(Server.families.add(FamilyDetails { name: "friends-of-{name}" }))
  friend = admin.send(Server.hikers.add(friends, HikerDetails { name: "Kim" }))
  trip =
    admin.send(Server.trips.add(trip_on(if name == access_test.names[0] { 1 } else { 2 }), none))
  _ = admin.send(Server.packs.set_limit(friend, trip, first_weight(9000)))
  _ = admin.send(Server.packs.set_own_weight(friend, trip, first_weight(4000)))
  axes = admin.send(Server.needs.add(trip, NeedDetails { name: "Axe" }))
  _ = lender.parent.send(lending(lender, axes, "Axe", 800))
  _ = admin.send(Server.plan.share_out(trip, :the_rest))
  wait(24h)
}
