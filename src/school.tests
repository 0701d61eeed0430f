// The people and the trip that the scenes share.
import calls { Edit, ExportCall, Seen }
import time
import server/scenarios { TestClient }
import ../share/weights { Weight }
import ./account { signed_in }
import ./families { FamilyDetails }
import ./hikers { HikerDetails }
import ./loans { LoanDetails }
import ./needs { NeedDetails }
import ./packs
import ./people { invited }
import ./trips { TripDetails }

pub data Household { parent: TestClient, id: Text, child_id: Text }

// Adds a family of one parent and one child.
pub fn household(leader: TestClient, name: Str, parent_name: Str, child: Str) -> Household {
  (parent, parent_id) = invited(parent_name)
  id = leader.send(Server.families.add(FamilyDetails {
    name,
    phone: "070-174 06 05",
    parent_ids: [parent_id],
  }))

  child_id = leader.send(Server.hikers.add(id, HikerDetails { name: child }))
  Household { parent, id, child_id }
}

// A scene starts on March 1, 2027, just after 10:00 in Sweden.
pub fn trip_on(march_day: Int, name: Str = "Tyresta") -> TripDetails {
  TripDetails { name, starts_on: time.Date.of(2027, 3, march_day) else never }
}

pub data School { leader: TestClient, berg: Household, ek: Household, trip: Text }

// Ann Berg's son Nils and Bo Ek's daughter Liv are going to Tyresta tomorrow, for one night.
pub fn small_school() -> School {
  leader = signed_in("admin")
  (berg, ek) = (household(leader, "Berg", "Ann", "Nils"), household(leader, "Ek", "Bo", "Liv"))
  trip = leader.send(Server.trips.add(trip_on(2), none))
  School { leader, berg, ek, trip }
}

pub fn School.ask_for(self, name: Str, wanted: Int = 1) -> Text {
  @leader.send(Server.needs.add(@trip, NeedDetails { name, wanted }))
}

// Puts one thing on the gear list, has the family lend it, and returns the item's id.
pub fn School.borrow(self, lender: Household, name: Str, grams: Int) -> Text {
  lender.parent.send(lending(lender, @ask_for(name), name, grams))
}

pub fn lending(lender: Household, need_id: Str, name: Text, grams: Int) -> ExportCall<Text> {
  Server.loans.lend(need_id, Seen.of(name), weighing(grams), lender.id)
}

pub fn weighing(grams: Int) -> LoanDetails { LoanDetails { weight: Weight { grams } } }

pub fn first_weight(grams: Int) -> Edit<Weight?> { Edit.of(none, some(Weight { grams })) }

// The leader sets the child's limit, and the parent enters their pack's weight.
pub fn School.weigh_in(self, family: Household, limit: Int, own: Int) {
  _ = @leader.send(Server.packs.set_limit(family.child_id, @trip, first_weight(limit)))
  _ = family.parent.send(Server.packs.set_own_weight(family.child_id, @trip, first_weight(own)))
}
