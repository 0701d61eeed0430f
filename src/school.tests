// The people whom the scenes share.
import server/scenarios { TestClient }
import ./families { FamilyDetails }
import ./hikers { HikerDetails }
import ./people { invited }

pub data Household { parent: TestClient, id: Text, child_id: Text }

// Adds a family of one parent and one child.
pub fn household(leader: TestClient, name: Str, parent_name: Str, child: Str) -> Household {
  (parent, parent_id) = invited(parent_name)
  id = leader.send(Server.families.add(FamilyDetails {
    name,
    phone: "070-174 06 05",
    parent_ids: [parent_id],
  }))

  child_id = leader.send(Server.hikers.add(id, HikerDetails { name: child }))
  Household { parent, id, child_id }
}
