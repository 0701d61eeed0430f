// What the server saves. Rows are held in memory, and each change is synced to a log on disk before
// the reply is sent. rules.stet has what every change is held to.
part carrying
part facts
part removing
part rules

import calls
import server/members
import server/private_rows { Private }
import server/saved_state
import server/store
import ../share/weights { Grams }
import ./roles { Role }
import ./rows { Carrier, EarlierPlan, Family, Hiker, Item, Need, Pack, Trip }
import ./shedding { weight_of }

// A form shows the message that follows each `where`.
pub type UserName = Text
  where not it.is_blank() and it.char_count() <= 100, "Enter a name of up to 100 characters."

// A trip's id and a hiker's.
pub type PackKey = (Text, Text)

pub data NeedIndexes { trip: store.Index<Text> }

pub NeedIndexes is store.Indexes<Text, Need> {
  fn add_keys(edit self, _id: Text, need: Need) { @trip.add(need.trip_id) }
}

pub data ItemIndexes { trip: store.Index<Text>, need: store.Index<Text> }

pub ItemIndexes is store.Indexes<Text, Item> {
  fn add_keys(edit self, _id: Text, item: Item) {
    @trip.add(item.trip_id)
    @need.add(item.need_id)
  }
}

pub type State {
  // By user id. Show these to others, and not email addresses.
  pub names: store.Table<Text, UserName> = store.Table(),
  pub families: store.Table<Text, Family> = store.Table(),
  pub hikers: store.Table<Text, Hiker> = store.Table(),
  pub trips: store.Table<Text, Trip> = store.Table(),
  pub needs: store.Table<Text, Need, store.InMemory, NeedIndexes> = store.Table(),
  pub items: store.Table<Text, Item, store.InMemory, ItemIndexes> = store.Table(),

  // Each pack is private to its hiker's family.
  pub packs: store.Table<PackKey, Private<Pack>> = store.Table(),

  // The grams of shared gear that each hiker has been given.
  loads: store.Table<PackKey, Size> = store.Table(),

  // By trip id, from its latest "Start over" until that's undone.
  pub earlier_plans: store.Table<Text, EarlierPlan> = store.Table(),
}

pub State is store.Tables

pub const database = saved_state.Database<State>.new()

// Users sign in with an email address that they've shown is theirs. Their session is in a cookie.
pub const store_options: saved_state.Options = saved_state.Options {
  members: members.Options {
    token_transport: :cookie,
    names: :confirmed_emails,
    // So that an admin who leaves can be removed by another. Any admin can then demote or disable
    // the rest, so say that in your README.
    top_role: Role.admin.rank(),
  },
}

pub State is saved_state.Stored {
  keeps_members = true
  keeps_jobs = true
  staff_role = Role.leader.rank()  // The lowest rank for an export that takes `Staff`.

  // These run after every change, and if one is broken, nothing is saved. `stet prove` shows that
  // no mutation breaks those that have a `proved require`.
  fn rules(before: State, after: State, edit tx: saved_state.Tx) {
    // A new table won't compile until it's listed here, as a reminder to give it rules.
    State {
      names,
      families: _,
      hikers: _,
      trips: _,
      needs: _,
      items: _,
      packs: _,
      loads: _,
      earlier_plans: _,
    } = after

    is_leader = tx.role >= Role.leader.rank()

    only_own_name = names.all_changes(before.names, (member_id, _, _) => member_id == tx.user_id)
    tx.guard_rule("only a leader can set someone else's name", only_own_name or is_leader)

    kept_school = tx.keeps_rule(
      "only a leader changes the families, the trips and the gear lists",
      is_leader or has_same_school(before, after),
    )
    proved require kept_school

    kept_packs = tx.keeps_rule(
      "a parent changes only their own family's packs, and never a limit",
      is_leader or edits_only_own_packs(before, after, tx.user_id),
    )
    proved require kept_packs

    kept_loans = tx.keeps_rule(
      "a parent changes only their own family's loans",
      is_leader or edits_only_own_loans(before, after, tx.user_id),
    )
    proved require kept_loans

    kept_carriers =
      tx.keeps_rule("only a leader hands out gear", is_leader or hands_out_nothing(before, after))
    proved require kept_carriers

    kept_owners =
      tx.keeps_rule("a pack belongs to its hiker's family", keeps_packs_in_family(before, after))
    proved require kept_owners

    kept_borrowers = tx.keeps_rule(
      "a carrier is listed under their own family",
      names_carriers_family(before, after),
    )
    proved require kept_borrowers

    kept_order = tx.keeps_rule(
      "gear is only left with one of the families, and only once its trip has left",
      leaves_with_families_only_afterward(before, after, tx.now),
    )
    proved require kept_order

    kept_things = tx.keeps_rule(
      "what was lent doesn't become something else",
      keeps_names_of_loans(before, after),
    )
    proved require kept_things

    kept_debts = tx.keeps_rule(
      "gear that has left isn't forgotten until it's home",
      remembers_what_is_owed(before, after, tx.now),
    )
    proved require kept_debts

    kept_names = tx.keeps_rule(
      "nothing that a reminder names is removed until the gear is home",
      keeps_what_reminders_name(before, after, tx.now),
    )
    proved require kept_names

    kept_ticks = tx.keeps_rule("gear is only back home by a tick", ticks_by_itself(before, after))
    proved require kept_ticks

    // The invariants below only test the rows that changed. This is about every hiker and item.
    if not tx.skips_proof {
      proved require if before.is_valid() { after.is_valid() }
    }
  }

  fn invariants(before: State, after: State, edit checks: saved_state.Checks) {
    kept_loads =
      checks.keeps_rule("a load is the weight of the hiker's gear", loads_add_up(before, after))
    proved require kept_loads

    kept_limits =
      checks.keeps_rule("no gear takes a hiker over their limit", is_within_limits(before, after))
    proved require kept_limits

    kept_needs = checks.keeps_rule("no more is lent than is needed", is_within_needs(before, after))
    proved require kept_needs

    kept_children = checks.keeps_rule(
      "no child carries adults-only gear",
      keeps_adults_gear_off_children(before, after),
    )
    proved require kept_children
  }
}

// ## Finding rows
// An id may come from a screen that's out of date, so these say what has become of its row.

pub fn State.family(self, id: Str) -> Family {
  @families.get(id) else fail calls.not_found("That family has been removed.")
}

pub fn State.hiker(self, id: Str) -> Hiker {
  @hikers.get(id) else fail calls.not_found("That hiker has been removed.")
}

pub fn State.trip(self, id: Str) -> Trip {
  @trips.get(id) else fail calls.not_found("That trip has been deleted.")
}

// Gives a trip whose lists can still be changed.
pub fn State.open_trip(self, id: Str, now: Moment) -> Trip {
  trip = @trip(id)
  if trip.has_left(now) {
    fail calls.invalid("This trip has already left, so its lists are closed.")
  }

  trip
}

pub fn State.need(self, id: Str) -> Need {
  @needs.get(id) else fail calls.not_found("That's no longer on the gear list.")
}

pub fn State.needs_on(self, trip_id: Str) -> List<(Text, Need)> {
  @needs.all_with_key(it => it.trip, trip_id).to_list()
}

pub fn State.lent_for(self, need_id: Str) -> List<Text> {
  @items.all_with_key(it => it.need, need_id).keys()
}

pub fn State.lent_count(self, need_id: Str) -> Int { @items.count_by(it => it.need, need_id) }

pub fn State.item(self, id: Str) -> Item {
  @items.get(id) else fail calls.not_found("That loan has been withdrawn.")
}

// Gives each of a trip's items with its id, in the order that they were lent.
pub fn State.items_on(self, trip_id: Str) -> List<(Text, Item)> {
  @items.all_with_key(it => it.trip, trip_id).to_list()
}

// Gives the ids of the adults-only items in a hiker's packs, on every trip.
pub fn State.adults_gear_of(self, hiker_id: Str) -> List<Text> {
  @items.all()
    .keys()
    .filter(
      id => @items.get(id) is some(item)
        and item.carrier?.hiker_id == hiker_id
        and @is_adults_only(item.need_id)
    )
}

// Until the gear is first shared out, nothing is called unplaced.
pub fn State.is_unplaced(self, item: Item) -> Bool {
  item.is_waiting() and @trip(item.trip_id).is_shared_out
}

// ## Facts that the rules rest on

pub fn State.is_parent(self, user_id: Str, family_id: Str) -> Bool {
  @families.get(family_id) is some(family) and family.parent_ids.has(user_id)
}

pub fn State.has_left(self, trip_id: Str, now: Moment) -> Bool {
  @trips.get(trip_id) is some(trip) and trip.has_left(now)
}

pub fn State.is_adult(self, hiker_id: Str) -> Bool { @hikers.get(hiker_id)?.age == :adult }

pub fn State.is_adults_only(self, need_id: Str) -> Bool {
  @needs.get(need_id)?.is_adults_only == true
}

pub fn State.may_carry(self, hiker_id: Str, item: Item) -> Bool {
  not @is_adults_only(item.need_id) or @is_adult(hiker_id)
}

pub fn State.is_with_child(self, item: Item) -> Bool {
  item.carrier?.hiker_id is some(hiker_id) and not @is_adult(hiker_id)
}

fn State.is_misplaced(self, item: Item) -> Bool {
  @is_adults_only(item.need_id) and @is_with_child(item)
}

// The rules have to look inside every pack, whoever is making the change.
fn open_pack(stored: Private<Pack>) -> Pack {
  stored.read(private_rows.read_as(stored.owner)) else panic("its owner can read it")
}

fn State.allowance(self, key: PackKey) -> Size {
  open_pack(@packs.get(key) else return 0).allowance()
}

pub fn State.load(self, key: PackKey) -> Size { @loads.get(key) else 0 }
