// The people, the trip and the requests that the scenes share.
import calls { Edit, ExportCall, Seen }
import test_tabs { BrowserTab, css }
import time
import server/scenarios { TestClient, wait }
import ../share/weights { Weight }
import ./account { signed_in }
import ./families { FamilyDetails, ListedFamily }
import ./gear { Gear }
import ./hikers { HikerDetails, ListedHiker }
import ./loans { Loan, LoanDetails }
import ./needs { ListedNeed, NeedDetails }
import ./packs { ListedPack }
import ./people { invited }
import ./plan
import ./rows { Age }
import ./trips { ListedTrip, TripDetails }

pub data Household { parent: TestClient, id: Text, child_id: Text }

// Adds a family of one parent and no hikers. Its phone number ends in the length of its name.
pub fn childless(leader: TestClient, name: Str, parent_name: Str) -> (TestClient, Text) {
  (parent, parent_id) = invited(parent_name)
  id = leader.send(Server.families.add(FamilyDetails {
    name,
    phone: "070-174 06 1{name.size}",
    parent_ids: [parent_id],
  }))

  (parent, id)
}

// The same, with one child.
pub fn household(leader: TestClient, name: Str, parent_name: Str, child: Str) -> Household {
  (parent, id) = childless(leader, name, parent_name)
  child_id = leader.send(Server.hikers.add(id, HikerDetails { name: child }))
  Household { parent, id, child_id }
}

// A scene starts on March 1, 2027, just after 10:00 in Sweden. These are counted from then, for a
// trip that begins the next day.
pub const until_first_morning = 22h  // 8:00 on March 2
pub const until_first_evening = 34h  // 20:00 on March 2
pub const until_home_again = 72h     // 10:00 on March 4

pub fn trip_on(march_day: Int, name: Str = "Tyresta") -> TripDetails {
  TripDetails { name, starts_on: time.Date.of(2027, 3, march_day) else never }
}

pub data School { leader: TestClient, berg: Household, ek: Household, trip: Text }

// Ann Berg's son Nils and Bo Ek's daughter Liv are going to Tyresta tomorrow, for one night.
pub fn small_school() -> School {
  leader = signed_in("admin")
  (berg, ek) = (household(leader, "Berg", "Ann", "Nils"), household(leader, "Ek", "Bo", "Liv"))
  trip = leader.send(Server.trips.add(trip_on(2), none))
  School { leader, berg, ek, trip }
}

pub fn School.ask_for(self, name: Str, wanted: Int = 1) -> Text {
  @leader.send(Server.needs.add(@trip, NeedDetails { name, wanted }))
}

// Puts one thing on the gear list, has the family lend it, and returns the item's id.
pub fn School.borrow(self, lender: Household, name: Str, grams: Int) -> Text {
  lender.parent.send(lending(lender, @ask_for(name), name, grams))
}

pub fn lending(lender: Household, need_id: Str, name: Text, grams: Int) -> ExportCall<Text> {
  Server.loans.lend(need_id, Seen.of(name), weighing(grams), lender.id)
}

pub fn weighing(grams: Int) -> LoanDetails { LoanDetails { weight: Weight { grams } } }

pub fn first_weight(grams: Int) -> Edit<Weight?> { Edit.of(none, some(Weight { grams })) }

// The leader sets the child's limit, and the parent enters their pack's weight.
pub fn School.weigh_in(self, family: Household, limit: Int, own: Int) {
  _ = @leader.send(Server.packs.set_limit(family.child_id, @trip, first_weight(limit)))
  _ = family.parent.send(Server.packs.set_own_weight(family.child_id, @trip, first_weight(own)))
}

pub fn reweighed(was: Int, now: Int) -> Edit<Weight?> {
  Edit.of(some(Weight { grams: was }), some(Weight { grams: now }))
}

// Nils has room for 4 kg, and Liv for 2 kg. The canoe fits neither. The tent goes to Nils, which
// leaves Liv with the most room, so she gets the stove, and he gets the saw.
pub fn packed_school() -> School {
  school = small_school()
  school.weigh_in(school.berg, limit: 8000, own: 4000)
  school.weigh_in(school.ek, limit: 5000, own: 3000)
  _ = school.borrow(school.berg, "Saw", 500)
  _ = school.borrow(school.berg, "Stove", 1500)
  _ = school.borrow(school.ek, "Canoe", 20_000)
  _ = school.borrow(school.ek, "Tent", 2500)
  school
}

// The adult Cia Falk comes too, and has room for 3 kg. An axe is lent in place of the canoe.
pub fn school_with_axe() -> School {
  school = small_school()
  school.weigh_in(school.berg, limit: 8000, own: 4000)
  school.weigh_in(school.ek, limit: 5000, own: 3000)
  falk = school.leader.send(Server.families.add(FamilyDetails { name: "Falk" }))
  school.add_adult(falk, "Cia", limit: 13_000, own: 10_000)
  _ = school.borrow(school.berg, "Saw", 500)
  _ = school.borrow(school.berg, "Stove", 1500)
  _ = school.borrow(school.ek, "Axe", 1000)
  _ = school.borrow(school.ek, "Tent", 2500)
  school
}

pub const hand_made = "Tent: Nils Berg, Stove: Cia Falk, Axe: Liv Ek, Saw: Liv Ek"

// That school's gear has been shared out, and the leader has moved the saw from Cia to Liv.
pub fn school_with_plan() -> School {
  school = school_with_axe()
  school.share_out()
  school.move("Saw", "Liv")
  expect school.who_has_what() == hand_made
  school
}

pub fn School.add_adult(self, family_id: Str, name: Str, limit: Int, own: Int) {
  id = @leader.send(Server.hikers.add(family_id, HikerDetails { name, age: :adult }))
  _ = @leader.send(Server.packs.set_limit(id, @trip, first_weight(limit)))
  _ = @leader.send(Server.packs.set_own_weight(id, @trip, first_weight(own)))
}

// The packed school, on the day after it came home.
pub fn returned_school() -> School {
  school = packed_school()
  school.share_out()
  wait(until_home_again)
  school
}

// ## Requests
// Those whose names have an "-ing" only make the request, for a scene to send as it likes. The
// others send it too, as the leader unless they're given someone else.

// Gives the same school, going on a trip that's planned from this one.
pub fn School.plan_another(self, details: TripDetails = trip_on(9)) -> School {
  School { ..self, trip: @leader.send(Server.trips.add(details, @trip)) }
}

pub fn School.share_out(self) { _ = @leader.send(Server.plan.share_out(@trip, :the_rest)) }
pub fn School.start_over(self) { _ = @leader.send(Server.plan.share_out(@trip, :everything)) }

pub fn School.undoing(self) -> ExportCall<Int> { Server.plan.undo_start_over(@trip) }
pub fn School.undo(self) -> Int { @leader.send(@undoing()) }

pub fn School.moving(self, gear: Str, hiker: Str) -> ExportCall<()> {
  Server.plan.hand_over(Seen.of(@gear(gear)), @hiker(hiker).id)
}

pub fn School.move(self, gear: Str, hiker: Str) { @leader.send(@moving(gear, hiker)) }

pub fn School.leaving_with(self, gear: Str, family: Str) -> ExportCall<()> {
  Server.plan.leave_with(Seen.of(@gear(gear)), @family(family).id)
}

pub fn School.leave_with(self, gear: Str, family: Str) { @leader.send(@leaving_with(gear, family)) }

pub fn School.marking(self, need: Str, is_adults_only: Bool = true) -> ExportCall<Int> {
  Server.needs.set_adults_only(@need(need).id, is_adults_only)
}

pub fn School.mark(self, names: [Str]) {
  for name in names { _ = @leader.send(@marking(name)) }
}

pub fn School.putting_own_gear_first(self) -> ExportCall<()> {
  Server.trips.set_own_gear_first(@trip, true)
}

pub fn School.put_own_gear_first(self) { @leader.send(@putting_own_gear_first()) }

// The leader has been told that this many items are waiting for a carrier.
pub fn School.setting_off(self, waiting: Int = 0) -> ExportCall<()> {
  Server.trips.set_off(@trip, Seen.of(waiting))
}

pub fn School.set_off(self, waiting: Int = 0) { @leader.send(@setting_off(waiting)) }

pub fn School.change_limit(self, hiker: Str, grams: Int) {
  pack = @pack(hiker)
  change = Edit.of(pack.limit, some(Weight { grams }))
  _ = @leader.send(Server.packs.set_limit(pack.hiker_id, @trip, change))
}

pub fn School.reweigh(self, lender: Household, gear: Str, grams: Int) {
  item = @gear(gear)
  change = Edit.of(weighing(item.grams), weighing(grams))
  _ = lender.parent.send(Server.loans.change(item.id, change))
}

pub fn School.changing_age(self, hiker: Str, age: Age) -> ExportCall<HikerDetails> {
  ListedHiker { id, details } = @hiker(hiker)
  Server.hikers.change(id, Edit.of(details, HikerDetails { ..details, age }))
}

pub fn School.removing_hiker(self, name: Str) -> ExportCall<()> {
  Server.hikers.remove(Seen.of(@hiker(name)))
}

pub fn School.removing_family(self, name: Str) -> ExportCall<()> {
  Server.families.remove(Seen.of(@family(name)))
}

pub fn School.removing_trip(self) -> ExportCall<()> { Server.trips.remove(Seen.of(@listed_trip())) }

// ## Screens

// Opens "Who carries".
pub fn School.open_plan(self, reader: TestClient) -> BrowserTab {
  reader.open_tab("/trips/{@trip}?tab=plan")
}

pub fn Household.reminders(self) -> List<Text> { @parent.open_tab("/").texts(css(".errands b")) }

// ## Finding things by name, as the leader is shown them

pub fn School.listed_trip(self) -> ListedTrip { @leader.send(Server.trips.one(@trip)) }

pub fn School.family(self, name: Str) -> ListedFamily {
  all = @leader.send(Server.families.list())
  all.first_where(family => family.details.name == name) else panic("there's no such family")
}

pub fn School.hiker(self, name: Str) -> ListedHiker {
  all = @leader.send(Server.families.list()).flat_map(family => family.hikers)
  all.first_where(hiker => hiker.details.name == name) else panic("there's no such hiker")
}

pub fn School.pack(self, name: Str) -> ListedPack {
  all = @leader.send(Server.packs.list(@trip))
  all.first_where(pack => pack.name == name) else panic("they aren't on the trip")
}

pub fn School.need(self, name: Str) -> ListedNeed { need_shown_to(@leader, @trip, name) }

// A loan says whether its reader may change it, so this gives it as that person is shown it.
pub fn School.loan(self, name: Str, shown_to: TestClient) -> Loan {
  [only] = need_shown_to(shown_to, @trip, name).loans else panic("there isn't just one")
  only
}

fn need_shown_to(reader: TestClient, trip: Str, name: Str) -> ListedNeed {
  all = reader.send(Server.needs.list(trip))
  all.first_where(need => need.details.name == name) else panic("it isn't on the list")
}

pub fn School.gear(self, name: Str) -> Gear {
  all = @leader.send(Server.plan.of_trip(@trip)).gear
  all.first_where(item => item.name == name) else panic("it hasn't been lent")
}

// Gives each item and who has it, heaviest first.
pub fn School.who_has_what(self) -> Text {
  all = @leader.send(Server.plan.of_trip(@trip)).gear
  all.map(item => Text("{item.name}: {item.holder?.name else "nobody"}")).join(", ")
}
