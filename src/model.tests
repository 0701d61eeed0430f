// A slow, plain school, written from README.md and NOTES.md. season.tests compares the server with
// it, so it must share no code with the server. Its types have names of their own, so that none is
// taken for one in rows.stet.

// A hiker.
pub data Walker { id: Text, family: Text, name: Text, is_adult: Bool }

// A need on a trip's gear list.
pub data Want { id: Text, trip: Text, name: Text, wanted: Int, is_adults_only: Bool = false }

// A trip. Its first `day` is counted from the start of the season.
pub data Outing {
  id: Text,
  day: Int,
  is_shared_out: Bool = false,
  has_set_off: Bool = false,
  is_own_gear_first: Bool = false,
}

// A hiker's place on a trip, which the server calls their pack.
pub data Place {
  trip: Text,
  hiker: Walker,
  is_coming: Bool = true,
  limit: Int? = none,
  own: Int? = none,
}

// A loan.
pub data Thing {
  id: Text,
  trip: Text,
  need: Text,
  name: Text,  // What it was lent as.
  lender: Text,
  grams: Int,
  carrier: Walker? = none,
  taken_by: Text? = none,  // A family that a leader says has it.
  is_returned: Bool = false,
}

// Rows are in the order that they were added. Only this file can change them.
pub type Model {
  pub readonly today: Int = 0,
  pub readonly families: List<Text> = [],
  pub readonly hikers: List<Walker> = [],
  pub readonly trips: List<Outing> = [],
  pub readonly places: List<Place> = [],
  pub readonly needs: List<Want> = [],
  pub readonly things: List<Thing> = [],
  undoable: Map<Text, List<Thing>> = Map(),  // A trip's things, as they were before a start over.
}

pub fn Model.new() -> Model { Model {} }

pub fn Model.has_left(self, trip_id: Str) -> Bool {
  @trips.any(trip => trip.id == trip_id and (trip.has_set_off or trip.day < @today))
}

pub fn Model.is_unplaced(self, thing: Thing) -> Bool {
  is_shared_out = @trips.any(trip => trip.id == thing.trip and trip.is_shared_out)
  is_shared_out and thing.family() is none and not thing.is_returned
}

pub fn Model.is_owed(self, thing: Thing) -> Bool {
  thing.is_with_others() and @has_left(thing.trip)
}

pub fn Model.is_adults_only(self, thing: Thing) -> Bool {
  @needs.any(need => need.id == thing.need and need.is_adults_only)
}

pub fn Model.may_carry(self, hiker: Walker, thing: Thing) -> Bool {
  hiker.is_adult or not @is_adults_only(thing)
}

// Gives the family that has it, on a hiker's back or not.
pub fn Thing.family(self) -> Text? {
  if @carrier is some(hiker) { hiker.family } else { @taken_by }
}

pub fn Thing.is_with_others(self) -> Bool {
  @family() is some(family) and family != @lender and not @is_returned
}

pub fn Thing.concerns(self, family: Str) -> Bool { @lender == family or @family() == family }

fn Thing.is_in(self, place: Place) -> Bool { @trip == place.trip and @carrier == place.hiker }

pub fn Model.can_undo(self, trip_id: Str) -> Bool {
  @undoable.has(trip_id) and not @has_left(trip_id)
}

// Gives whoever carried it just before the latest start over, unless they've been removed.
pub fn Model.earlier_carrier(self, thing: Thing) -> Walker? {
  was = try (try @undoable.get(thing.trip)).first_where(it => it.id == thing.id)
  @hikers.first_where(hiker => hiker.id == was.carrier?.id)
}

pub fn Model.has_got_heavier(self, thing: Thing) -> Bool {
  earlier = @undoable.get(thing.trip) else return false
  earlier.any(was => was.id == thing.id and was.grams < thing.grams)
}

pub fn Model.lent(self, need: Want) -> Int { @things.count(thing => thing.need == need.id) }

pub fn Model.load(self, place: Place) -> Int {
  @things.sum(thing => if thing.is_in(place) { thing.grams } else { 0 })
}

// This is negative if they carry too much.
pub fn Model.room(self, place: Place) -> Int {
  match (place.is_coming, place.limit, place.own) {
    (true, some(limit), some(own)) if limit > own => limit - own - @load(place)
    else => -@load(place)
  }
}

// Gives each letter's place in the Swedish alphabet, where É has that of E.
pub fn spelled(name: Str) -> List<Int> {
  alphabet = "AaBbCcDdEeFfGgHhIiJjKkLlMmNnOoPpQqRrSsTtUuVvWwXxYyZzÅåÄäÖö".chars.list()
  letters = name.chars.list().map(letter => if letter is 'É' | 'é' { 'e' } else { letter })
  letters.map(letter => (alphabet.find(letter) else panic("it isn't a letter")) / 2)
}

// Gives the adults and then the children, each by name.
pub fn Model.places_on(self, trip_id: Str) -> List<Place> {
  on_trip = @places.filter(place => place.trip == trip_id)
  on_trip.sorted_by(place => (not place.hiker.is_adult, spelled(place.hiker.name)))
}

// Blanks what the family mustn't be told: the other families' packs, and where the gear is that it
// doesn't lend, carry or have. Of that gear, it may only know whether it's waiting for a carrier.
// It's told nothing of what could be undone.
pub fn Model.known_to(self, family: Str) -> Model {
  things = @things.map(thing => if thing.concerns(family) {
    copy thing
  } else {
    Thing {
      ..thing,
      carrier: none,
      taken_by: none,
      is_returned: thing.family() is not none or thing.is_returned,
    }
  })

  places = @places.filter(place => place.hiker.family == family)
  Model { ..self, places, things, undoable: Map() }
}

// ## Changes
// Each is what a request does if it's accepted. season.tests says when it should be.

pub fn Model.pass_a_day(edit self) { @today += 1 }

// ### Families and hikers

pub fn Model.add_family(edit self, id: Str) { @families.push(id) }

pub fn Model.add_hiker(edit self, hiker: Walker) {
  @hikers.push(hiker)
  for trip in copy @trips {
    if not @has_left(trip.id) { @places.push(Place { trip: trip.id, hiker }) }
  }
}

pub fn Model.change_age(edit self, hiker: Walker) {
  changed = Walker { ..hiker, is_adult: not hiker.is_adult }
  @hikers[@hikers.find(hiker) else never] = changed
  for edit place in @places {
    if place.hiker == hiker { place.hiker = changed }
  }

  for thing in @things.filter(thing => thing.carrier == hiker) {
    if @may_carry(changed, thing) {
      @put(Thing { ..thing, carrier: changed })
    } else if @has_left(thing.trip) {
      @put(Thing { ..thing, carrier: none, taken_by: hiker.family })
    } else {
      @put(Thing { ..thing, carrier: none })
    }
  }
}

pub fn Model.remove_hiker(edit self, hiker: Walker) {
  for thing in @things.filter(thing => thing.carrier == hiker) {
    taken_by = if @has_left(thing.trip) { some(hiker.family) } else { none }
    @put(Thing { ..thing, carrier: none, taken_by })
  }

  @places.retain(place => place.hiker != hiker)
  @hikers.retain(other => other != hiker)
}

pub fn Model.remove_family(edit self, id: Str) {
  @things.retain(thing => thing.lender != id)
  for thing in @things.filter(thing => thing.taken_by == id) {
    @put(Thing { ..thing, taken_by: none })
  }

  @families.retain(other => other != id)
}

// ### Trips

// It's planned from the trip `earlier`, if there is one. `need_ids` are for the copies of its
// needs.
pub fn Model.add_trip(edit self, id: Str, day: Int, earlier: Str?, need_ids: [Text]) {
  is_own_gear_first = @trips.any(trip => trip.id == earlier and trip.is_own_gear_first)
  @trips.push(Outing { id, day, is_own_gear_first })
  for hiker in copy @hikers {
    limit = @places.first_where(it => it.trip == earlier and it.hiker == hiker)?.limit
    @places.push(Place { trip: id, hiker, limit })
  }

  for i, need in @needs.filter(need => need.trip == earlier) {
    @needs.push(Want { ..need, id: need_ids[i], trip: id })
  }
}

pub fn Model.move_trip(edit self, trip: Outing, day: Int) {
  @trips[@trips.find(trip) else never].day = day
}

pub fn Model.switch(edit self, trip: Outing, is_own_gear_first: Bool) {
  @trips[@trips.find(trip) else never].is_own_gear_first = is_own_gear_first
}

pub fn Model.set_off(edit self, trip: Outing) {
  if trip.day == @today { @trips[@trips.find(trip) else never].has_set_off = true }
}

pub fn Model.remove_trip(edit self, trip: Outing) {
  @things.retain(thing => thing.trip != trip.id)
  @needs.retain(need => need.trip != trip.id)
  @places.retain(place => place.trip != trip.id)
  @trips.retain(other => other != trip)
}

// ### Needs and loans

pub fn Model.add_need(edit self, need: Want) { @needs.push(need) }

pub fn Model.change_need(edit self, need: Want, changed: Want) {
  @needs[@needs.find(need) else never] = changed
}

// Returns how many things lost their carrier.
pub fn Model.mark(edit self, need: Want, is_adults_only: Bool) -> Int {
  @needs[@needs.find(need) else never].is_adults_only = is_adults_only
  if not is_adults_only { return 0 }
  lost = @things.filter(thing => thing.need == need.id and thing.carrier?.is_adult == false)
  for thing in lost { @put(Thing { ..thing, carrier: none }) }
  lost.size
}

pub fn Model.remove_need(edit self, need: Want) {
  @things.retain(thing => thing.need != need.id)
  @needs.retain(other => other != need)
}

pub fn Model.lend(edit self, id: Str, need: Want, lender: Str, grams: Int) {
  @things.push(Thing { id, trip: need.trip, need: need.id, name: need.name, lender, grams })
}

pub fn Model.reweigh(edit self, thing: Thing, grams: Int) {
  @put(Thing { ..thing, grams, carrier: if grams > thing.grams { none } else { thing.carrier } })
}

pub fn Model.withdraw(edit self, thing: Thing) { @things.retain(other => other != thing) }

// ### Who has what

fn Model.put(edit self, changed: Thing) {
  @things = @things.map(thing => if thing.id == changed.id { copy changed } else { copy thing })
}

pub fn Model.hand_over(edit self, thing: Thing, hiker: Walker) {
  @put(Thing { ..thing, carrier: hiker, taken_by: none })
}

pub fn Model.leave_with(edit self, thing: Thing, family: Str) {
  @put(Thing { ..thing, carrier: none, taken_by: family })
}

pub fn Model.take_off(edit self, thing: Thing) { @put(Thing { ..thing, carrier: none }) }

pub fn Model.tick(edit self, thing: Thing, is_returned: Bool) {
  @put(Thing { ..thing, is_returned })
}

pub fn Model.repack(edit self, changed: Place) {
  for edit place in @places {
    if place.trip == changed.trip and place.hiker == changed.hiker { place = changed }
  }

  while @room(changed) < 0 {
    carried = @things.filter(thing => thing.is_in(changed))
    enough = carried.filter(thing => thing.grams >= -@room(changed)).sorted_by(thing => thing.grams)
    heaviest = carried.sorted_by(thing => -thing.grams)
    @put(Thing { ..(enough + heaviest)[0], carrier: none })
  }
}

// Returns how many things didn't fit.
pub fn Model.share_out(edit self, trip_id: Str, starts_over: Bool) -> Int {
  if starts_over {
    @undoable[trip_id] = @things.filter(thing => thing.trip == trip_id)
  }

  for edit thing in @things {
    if starts_over and thing.trip == trip_id { thing.carrier = none }
  }

  waiting = @things.filter(thing => thing.trip == trip_id and thing.carrier is none)
  heaviest_first = waiting.sorted_by(thing => -thing.grams)
  marked = heaviest_first.filter(thing => @is_adults_only(thing))
  rest = heaviest_first.filter(thing => not @is_adults_only(thing))
  is_own_first = @trips.any(trip => trip.id == trip_id and trip.is_own_gear_first)
  for thing in marked + rest {
    roomiest_first = @places_on(trip_id).sorted_by(place => -@room(place))
    able = roomiest_first.filter(it => @may_carry(it.hiker, thing) and @room(it) >= thing.grams)
    own = able.filter(place => is_own_first and place.hiker.family == thing.lender)
    if (own + able).first() is some(place) { @put(Thing { ..thing, carrier: place.hiker }) }
  }

  for edit trip in @trips {
    if trip.id == trip_id { trip.is_shared_out = true }
  }

  @things.count(thing => thing.trip == trip_id and thing.carrier is none)
}

// Returns how many things changed carrier.
pub fn Model.undo_start_over(edit self, trip_id: Str) -> Int {
  before = @things.filter(thing => thing.trip == trip_id)
  for thing in before {
    carrier = @earlier_carrier(thing)
    is_allowed = carrier is some(hiker) and @may_carry(hiker, thing) and not @has_got_heavier(thing)
    @put(Thing { ..thing, carrier: if is_allowed { carrier } else { none } })
  }

  for place in @places_on(trip_id) { @repack(place) }
  _ = @undoable.swap_remove(trip_id)
  before.count(thing => not @things.has(thing))
}
