// A leader undoes a "Start over".
import calls { Seen }
import server/scenarios { TestClient, kill, start, wait }
import ./main { play }
import ./plan
import ./school { School, school_with_axe, trip_on }
import ./trips

const hand_made = "Tent: Nils Berg, Stove: Cia Falk, Axe: Liv Ek, Saw: Liv Ek"

// The gear has been shared out, and the leader has moved the saw from Cia to Liv.
fn school_with_plan() -> School {
  school = school_with_axe()
  school.share_out()
  move(school, "Saw", "Liv")
  expect school.who_has_what() == hand_made
  school
}

fn move(school: School, item: Str, hiker: Str) {
  school.leader.send(Server.plan.hand_over(Seen.of(school.gear(item)), school.pack(hiker).hiker_id))
}

fn start_over(school: School) {
  _ = school.leader.send(Server.plan.share_out(school.trip, :everything))
}

fn is_offered(client: TestClient, trip: Str) -> Bool {
  client.send(Server.trips.one(trip)).may_undo_start_over
}

test "an undo is offered to a leader from a start over until midnight, on that trip alone"
    with scenarios {
  play(() => {
    school = school_with_plan()
    expect not is_offered(school.leader, school.trip)
    start_over(school)
    kill()
    start([])
    next_trip = school.leader.send(Server.trips.add(trip_on(9), school.trip))
    expect is_offered(school.leader, school.trip)
    expect not is_offered(school.berg.parent, school.trip)
    expect not is_offered(school.leader, next_trip)

    wait(37h + 58m)  // It's two minutes to midnight on the trip's first day.
    expect is_offered(school.leader, school.trip)
    wait(3m)
    expect not is_offered(school.leader, school.trip)
  })
}
