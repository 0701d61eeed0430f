// The people and the trip that the scenes share.
import time
import server/scenarios { TestClient }
import ./families { FamilyDetails }
import ./hikers { HikerDetails }
import ./people { invited }
import ./trips { TripDetails }

pub data Household { parent: TestClient, id: Text, child_id: Text }

// Adds a family of one parent and one child.
pub fn household(leader: TestClient, name: Str, parent_name: Str, child: Str) -> Household {
  (parent, parent_id) = invited(parent_name)
  id = leader.send(Server.families.add(FamilyDetails {
    name,
    phone: "070-174 06 05",
    parent_ids: [parent_id],
  }))

  child_id = leader.send(Server.hikers.add(id, HikerDetails { name: child }))
  Household { parent, id, child_id }
}

// A scene starts on March 1, 2027, just after 10:00 in Sweden.
pub fn trip_on(march_day: Int, name: Str = "Tyresta") -> TripDetails {
  TripDetails { name, starts_on: time.Date.of(2027, 3, march_day) else never }
}
