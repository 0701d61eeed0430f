// The school's trips.
import calls { Edit, Seen }
import json { Json }
import time
import server/backend { Now, Staff, Tx, User }
import ../share/weights { Grams }
import ./access
import ./access { Viewer }
import ./calendar
import ./needs
import ./rows { Message, Name, Need, Nights, Trip }
import ./state { State }

pub data TripDetails { name: Name, starts_on: time.Date, nights: Nights = 1, message: Message = "" }
pub type Stage = gathering | shared_out | away | home

// How many items the trip needs, and how many are at each step. `owed` depends on who carries
// what, so for a parent it counts only what their own families lend, carry or have.
pub data Progress { wanted: Int, lent: Int, waiting: Int, owed: Int }

// Pages that are already open read and send `waiting` under its older name.
pub Progress is Json { waiting as "unplaced" }

pub data ListedTrip {
  key id: Text,
  details: TripDetails,
  stage: Stage,
  is_open: Bool,
  may_set_off: Bool,
  may_undo_start_over: Bool,
  has_adults_only: Bool,
  is_own_gear_first: Bool,
  progress: Progress,
}

// Gives the earliest first.
export query list(user: User, db: State, now: Now) -> List<ListedTrip> {
  viewer = access.viewer(db, user)
  all = db.trips.all().keys().map(id => listed(db, viewer, id, now))
  all.sorted_by(trip => trip.details.starts_on)
}

export query one(user: User, db: State, now: Now, id: Text) -> ListedTrip {
  listed(db, access.viewer(db, user), id, now)
}

fn listed(db: State, viewer: Viewer, id: Str, now: Moment) -> ListedTrip {
  (trip, gear_list, items) = (db.trip(id), db.needs_on(id), db.items_on(id))
  progress = Progress {
    wanted: gear_list.sum(((_, need)) => need.wanted),
    lent: items.size,
    waiting: items.count(((_, item)) => item.is_waiting()),
    owed: access.traceable_items(db, viewer, id).count(((_, item)) => item.is_owed()),
  }

  ListedTrip {
    id,
    details: details_of(trip),
    stage: stage_of(trip, now),
    is_open: not trip.has_left(now),
    may_set_off: viewer.is_leader and is_due_to_leave(trip, now),
    may_undo_start_over: viewer.is_leader and not trip.has_left(now) and db.earlier_plans.has(id),
    has_adults_only: gear_list.any(((_, need)) => need.is_adults_only),
    is_own_gear_first: trip.is_own_gear_first,
    progress,
  }
}

fn is_due_to_leave(trip: Trip, now: Moment) -> Bool {
  not trip.has_left(now) and calendar.today(now) == trip.starts_on
}

fn stage_of(trip: Trip, now: Moment) -> Stage {
  if not trip.has_left(now) {
    return if trip.is_shared_out { :shared_out } else { :gathering }
  }

  nights_gone = calendar.today(now).day_number() - trip.starts_on.day_number()
  if nights_gone <= trip.nights { :away } else { :home }
}

fn details_of(trip: Trip) -> TripDetails {
  TripDetails {
    name: trip.name,
    starts_on: trip.starts_on,
    nights: trip.nights,
    message: trip.message,
  }
}

// Everyone starts out as coming. `model_id` is a trip whose gear list, limits and "Own gear first"
// are copied.
export mutation add(
  _: Staff,
  edit db: State,
  edit tx: Tx,
  details: TripDetails,
  model_id: Text?,
) -> Text {
  TripDetails { name, starts_on, nights, message } = details
  check_not_past(starts_on, tx.now)
  id = tx.new_id()
  is_own_gear_first = model_id is some(earlier) and db.trip(earlier).is_own_gear_first
  db.trips.insert(id, Trip { name, starts_on, nights, message, is_own_gear_first })
  if model_id is some(earlier) { copy_needs(edit db, edit tx, from_id: earlier, to_id: id) }

  leader = access.actor(db, tx)
  for (hiker_id, hiker) in db.hikers.all().to_list() {
    invariant db.overloads_nobody_new(old db) and db.only_enrolls(old db)

    db.enroll((id, hiker_id), hiker.family_id, limit_to_copy(db, leader, model_id, hiker_id))
  }

  id
}

// Gives none if no trip is being copied, or if the hiker wasn't on it.
fn limit_to_copy(db: State, leader: Viewer, model_id: Str?, hiker_id: Str) -> Grams? {
  access.pack(db, leader, (try model_id, hiker_id))?.limit
}

fn copy_needs(edit db: State, edit tx: Tx, from_id: Str, to_id: Str) {
  for (_, need) in db.needs_on(from_id) {
    invariant db.overfills_no_need(old db) and db.renames_no_loan(old db)
    invariant db.marks_no_loan(old db)

    id = tx.new_id()

    // No loan can name an id that was just made, but the prover doesn't know that. This check is
    // how it knows that a copied mark puts no adults-only gear on a child.
    if db.lent_count(id) > 0 { panic("a new need has no loans") }
    needs.save(edit db, id, Need { ..need, trip_id: to_id })
  }
}

export mutation change(
  _: Staff,
  edit db: State,
  edit tx: Tx,
  id: Text,
  details: Edit<TripDetails>,
) -> TripDetails {
  saved = db.open_trip(id, tx.now)
  typed = details.over(details_of(saved))
  TripDetails { name, starts_on, nights, message } = typed
  check_not_past(starts_on, tx.now)
  db.trips.put(id, Trip { ..saved, name, starts_on, nights, message })
  typed
}

// This moves nothing, but decides how the gear is shared out next time.
export mutation set_own_gear_first(_: Staff, edit db: State, edit tx: Tx, id: Text, is_on: Bool) {
  claim identical(db.items, (old db).items)
  claim if succeeds { db.trips.row(id)?.is_own_gear_first == is_on }
  claim if (old db).has_left(id, tx.now) { fails }

  db.trips.put(id, Trip { ..db.open_trip(id, tx.now), is_own_gear_first: is_on })
}

// This can't be undone, so the leader has to have been told how many items are waiting. Requests
// call that number `unplaced`.
export mutation set_off(_: Staff, edit db: State, edit tx: Tx, id: Text, unplaced: Seen<Int>) {
  // The trip has then left, which is all that the rules about owed gear go by.
  claim if succeeds {
    db.has_left(id, tx.now) and identical(db.items, (old db).items)
  }

  claim if (old db).has_left(id, tx.now) { succeeds and identical(db, old db) }
  claim if (old db).trips.row(id) is some(trip) and not trip.has_set_off {
    if calendar.today(tx.now) < trip.starts_on { fails }
  }

  trip = db.trip(id)
  if trip.has_left(tx.now) { return }
  if not is_due_to_leave(trip, tx.now) {
    fail calls.invalid("A trip can't set off before its first day.")
  }

  unplaced.check_unchanged(
    db.items_on(id).count(((_, item)) => item.is_waiting()),
    message: "The number of items with no carrier has just changed. Please look again.",
  )
  db.trips.put(id, Trip { ..trip, has_set_off: true })
}

export mutation remove(_: Staff, edit db: State, edit tx: Tx, seen: Seen<ListedTrip>) {
  id = seen.value.id
  seen.check_unchanged(listed(db, access.actor(db, tx), id, tx.now))
  db.remove_trip(id, tx.now)
}

fn check_not_past(day: time.Date, now: Moment) {
  if day < calendar.today(now) { fail calls.invalid("That day has already passed.") }
}
