// Plays drawn seasons on the real server and on the plain school in model.tests. Each request has
// to be accepted just when it's valid in the model, and everyone then has to be shown what the
// model has.
import calls { Edit, ExportCall, Seen }
import random
import server/scenarios { Reply, TestClient, kill, start, wait }
import ../share/weights { Weight }
import ./account { signed_in }
import ./families { FamilyDetails }
import ./gear { Gear }
import ./hikers { HikerDetails }
import ./loans
import ./main { play }
import ./model { Model, Outing, Place, Thing, Walker, Want }
import ./needs { ListedNeed, NeedDetails }
import ./packs
import ./people { invited }
import ./plan
import ./returns
import ./school { trip_on, weighing }
import ./trips { Progress, TripDetails }

// Removals are drawn less often, or there would soon be nothing left to carry.
table Step      | odds: Int {
  add_hiker     | 2
  change_age    | 5
  remove_hiker  | 2
  remove_family | 2
  add_trip      | 2
  move_trip     | 1
  switch        | 3
  set_off       | 2
  remove_trip   | 2
  add_need      | 3
  change_need   | 2
  mark          | 5
  remove_need   | 1
  lend          | 12
  reweigh       | 4
  withdraw      | 3
  set_limit     | 6
  weigh_pack    | 8
  set_coming    | 3
  place_rest    | 4
  start_over    | 3
  undo          | 3
  hand_over     | 5
  leave_with    | 6
  take_off      | 2
  tick          | 6
  next_day      | 2
  restart       | 1
}

// The ways in which a child could come to have adults-only gear, an undo could overload someone or
// give back a heavier loan, or a removal could lose track of gear.
type Risk =
  | moved
  | marked
  | aged_before_leaving
  | aged_after_leaving
  | undone
  | undone_without_room
  | undone_when_heavier
  | removed_after_leaving

// A leader has no family.
data Caller { client: TestClient, family: Text? }

type Season {
  rng: random.Rng,
  leader: TestClient,
  parents: List<Caller> = [],
  model: Model = Model(),
  step: Step = :restart,
  answers: Set<(Step, Bool)> = Set(),
  risks: Set<Risk> = Set(),
}

test "the server agrees with a plain school, whatever is asked in whatever order" (seed: u32)
    with scenarios {
  set_time_limit(5m)
  play(() => { _ = play_season(seed) })
}

// Otherwise the test above could pass without ever getting as far as a return or a removal.
test "the drawn seasons have every kind of request both accepted and refused" with scenarios {
  set_time_limit(10m)
  var answers = Set<(Step, Bool)>(), risks = Set<Risk>()
  for seed in 0..24 {
    play(() => {
      season = play_season(seed)
      for answer in season.answers { answers.add(answer) }
      for risk in season.risks { risks.add(risk) }
    })
  }

  expect Risk.all.filter(risk => not risks.has(risk)) == []

  requests = Step.all.filter(step => step is not (:next_day | :restart))
  expect requests.filter(step => not answers.has((step, true))) == []
  expect requests.filter(step => not answers.has((step, false))) == [:add_hiker, :change_age]
}

fn play_season(seed: Int) -> Season {
  var season = Season { rng: random.new(seed), leader: signed_in("admin") }
  for name in ["Ann", "Bo", "Cy"] {
    (client, id) = invited(name)
    family = season.leader.send(Server.families.add(FamilyDetails { name, parent_ids: [id] }))
    season.parents.push(Caller { client, family })
    season.model.add_family(family)
  }

  // It begins with a trip that's ready to be shared out.
  opening: [(Step, Int)] = [(:add_hiker, 3), (:add_trip, 1), (:add_need, 3), (:lend, 6)]
  for (step, times) in opening {
    for _ in 0..times { season.take_step(step) }
  }

  for place in copy season.model.places { season.set_limit(place) }
  for place in copy season.model.places { season.weigh_pack(place) }

  bag = Step.all.flat_map(step => List.filled(step.odds, step))
  detour = match season.rng.below(6) {
    0 => []
    1 => early_departure
    else => season.detour()
  }

  for step in detour + List.filled_by(100, _ => season.one_of(bag) else never) {
    season.take_watched_step(step)
    season.check_what_is_shown(Caller { client: season.leader, family: none })
    season.check_what_is_shown(season.one_of(copy season.parents) else never)
  }

  season
}

// ## Drawing

fn Season.one_of<T: Copy>(edit self, take choices: List<T>) -> T? {
  if choices.is_empty() { none } else { choices[@rng.below(choices.size)] }
}

// Left to chance, a trip usually leaves before a start over is undone. So most seasons begin with
// one, and with some of the changes that could keep an item from going back.
fn Season.detour(edit self) -> List<Step> {
  upsets: List<Step> = [:mark, :change_age, :weigh_pack, :set_coming, :reweigh, :hand_over]
  var steps: List<Step> = [:mark, :place_rest, :hand_over, :start_over]
  for _ in 0..8 { steps.push(@one_of(upsets) else never) }
  steps + [:reweigh, :undo]
}

// Nor is there often still marked gear on an adult by the time that a trip leaves.
const early_departure: List<Step> = [:mark, :mark, :place_rest, :set_off, :change_age, :change_age]

// Weights are whole kilograms and sometimes a gram more, so ties and near misses are common.
fn Season.grams(edit self, least_kg: Int, most_kg: Int) -> Int {
  1000 * (least_kg + @rng.below(most_kg - least_kg + 1)) + (if @rng.below(6) == 0 { 1 } else { 0 })
}

// Half the time, this is someone who carries such a thing, if anyone does. Otherwise it's any
// hiker.
fn Season.hiker_with(edit self, is_such: fn(Model, Thing) -> Bool) -> Walker? {
  carriers = @model.things.filter(thing => is_such(@model, thing)).filter_map(it => it.carrier)
  @one_of(if carriers.is_empty() or @rng.below(2) == 0 { @model.hikers } else { carriers })
}

// This is usually that family's parent, and otherwise a leader or any parent.
fn Season.caller_for(edit self, family: Str) -> Caller {
  match @rng.below(5) {
    0 => Caller { client: @leader, family: none }
    1 => @one_of(@parents) else never
    else => @parents.first_where(parent => parent.family == family) else never
  }
}

// This is usually a leader, and otherwise any parent.
fn Season.caller_for_leaders(edit self) -> Caller {
  if @rng.below(5) == 0 {
    @one_of(@parents) else never
  } else {
    Caller { client: @leader, family: none }
  }
}

fn Caller.acts_for(self, family: Str) -> Bool { @family is none or @family == family }

// ## Requests

// A refusal has to be the route's own, since a broken rule or a panic would also save nothing.
fn Season.ask<T: Owned>(edit self, client: TestClient, call: ExportCall<T>, is_valid: Bool) -> T? {
  @answers.add((@step, is_valid))
  answer = client.send(call) catch refusal {
    expect not is_valid and refusal.kind is (:invalid | :forbidden | :not_found)
    return none
  }

  expect is_valid
  some(answer)
}

fn Season.leader_may<T: Owned>(edit self, call: ExportCall<T>, is_valid: Bool) -> Bool {
  @ask(copy @leader, call, is_valid) is not none
}

fn Season.take_step(edit self, step: Step) {
  @step = step
  match step {
    :add_hiker => @add_hiker(@one_of(@model.families) else return)
    :change_age => @change_age(@hiker_with((model, it) => model.is_adults_only(it)) else return)
    :remove_hiker => @remove_hiker(@hiker_with((model, it) => model.is_owed(it)) else return)
    :remove_family => @remove_family(@one_of(@model.families) else return)
    :add_trip => @add_trip()
    :move_trip => @move_trip(@one_of(@model.trips) else return)
    :switch => @switch(@one_of(@model.trips) else return)
    :set_off => @set_off(@one_of(@model.trips) else return)
    :remove_trip => @remove_trip(@one_of(@model.trips) else return)
    :add_need => @add_need(@one_of(@model.trips) else return)
    :change_need => @change_need(@one_of(@model.needs) else return)
    :mark => @mark(@one_of(@model.needs) else return)
    :remove_need => @remove_need(@one_of(@model.needs) else return)
    :lend => @lend(@one_of(@model.needs) else return)
    :reweigh => @reweigh(@one_of(@model.things) else return)
    :withdraw => @withdraw(@one_of(@model.things) else return)
    :set_limit => @set_limit(@one_of(@model.places) else return)
    :weigh_pack => @weigh_pack(@one_of(@model.places) else return)
    :set_coming => @set_coming(@one_of(@model.places) else return)
    :place_rest => @share_out(@one_of(@model.trips) else return, :the_rest)
    :start_over => @share_out(@one_of(@model.trips) else return, :everything)
    :undo => @undo(@one_of(@model.trips) else return)
    :hand_over => @hand_over(@one_of(@model.things) else return)
    :leave_with => @leave_with(@one_of(@model.things) else return)
    :take_off => @take_off(@one_of(@model.things) else return)
    :tick => @tick(@one_of(@model.things) else return)
    :next_day => {
      wait(24h)
      @model.pass_a_day()
    }
    :restart => {
      kill()
      start([])
    }
  }
}

fn hiker_details(name: Text, is_adult: Bool) -> HikerDetails {
  HikerDetails { name, age: if is_adult { :adult } else { :child } }
}

fn Season.add_hiker(edit self, family: Text) {
  names: List<Text> = ["Nils", "liv", "Émil", "emil", "Åsa", "åsa", "Ärla", "Örjan"]
  (name, is_adult) = (@one_of(names) else never, @rng.below(3) == 0)
  id = @ask(copy @leader, Server.hikers.add(family, hiker_details(name, is_adult)), true) else never
  @model.add_hiker(Walker { id, family, name, is_adult })
}

fn Season.change_age(edit self, hiker: Walker) {
  for thing in @model.things.filter(it => it.carrier == hiker and @model.is_adults_only(it)) {
    @risks.add(if @model.has_left(thing.trip) { :aged_after_leaving } else { :aged_before_leaving })
  }

  change = Edit.of(
    hiker_details(hiker.name, hiker.is_adult),
    hiker_details(hiker.name, not hiker.is_adult),
  )
  if @leader_may(Server.hikers.change(hiker.id, change), true) { @model.change_age(hiker) }
}

fn Season.remove_hiker(edit self, hiker: Walker) {
  all = @leader.send(Server.families.list()).flat_map(family => family.hikers)
  seen = Seen.of(all.first_where(listed => listed.id == hiker.id) else never)
  owes = @model.things.any(thing => thing.carrier == hiker and @model.is_owed(thing))
  if not @leader_may(Server.hikers.remove(seen), not owes) { return }
  if @model.things.any(thing => thing.carrier == hiker and @model.has_left(thing.trip)) {
    @risks.add(:removed_after_leaving)
  }

  @model.remove_hiker(hiker)
}

fn Season.remove_family(edit self, id: Text) {
  seen = Seen.of(@leader.send(Server.families.list()).first_where(it => it.id == id) else never)
  is_valid = not @model.hikers.any(hiker => hiker.family == id)
    and not @model.things.any(thing => thing.concerns(id) and @model.is_owed(thing))
  if @leader_may(Server.families.remove(seen), is_valid) { @model.remove_family(id) }
}

fn trip_on_day(day: Int) -> TripDetails {
  TripDetails { name: "Tyresta", starts_on: trip_on(1).starts_on.plus_days(day) else never }
}

// One time in five, this is yesterday.
fn Season.near_day(edit self) -> Int { @model.today + (@one_of([-1, 0, 0, 1, 1]) else never) }

fn Season.add_trip(edit self) {
  day = if @model.trips.is_empty() { @model.today } else { @near_day() }
  earlier = if @rng.below(3) > 0 { @one_of(@model.trips)?.id } else { none }
  adding = Server.trips.add(trip_on_day(day), earlier)
  id = @ask(copy @leader, adding, day >= @model.today) else return
  need_ids = @leader.send(Server.needs.list(id)).map(need => copy need.id)
  @model.add_trip(id, day, earlier, need_ids)
}

fn Season.move_trip(edit self, trip: Outing) {
  day = @near_day()
  moving = Server.trips.change(trip.id, Edit.of(trip_on_day(trip.day), trip_on_day(day)))
  if not @leader_may(moving, not @model.has_left(trip.id) and day >= @model.today) { return }
  @model.move_trip(trip, day)
}

fn Season.switch(edit self, trip: Outing) {
  (caller, is_on) = (@caller_for_leaders(), @rng.below(3) > 0)
  is_valid = caller.family is none and not @model.has_left(trip.id)
  _ = @ask(caller.client, Server.trips.set_own_gear_first(trip.id, is_on), is_valid) else return
  @model.switch(trip, is_on)
}

fn Season.set_off(edit self, trip: Outing) {
  caller = @caller_for_leaders()
  unplaced = @model.things.count(thing => thing.trip == trip.id and thing.carrier is none)
  is_valid = caller.family is none and trip.day <= @model.today
  _ = @ask(caller.client, Server.trips.set_off(trip.id, Seen.of(unplaced)), is_valid) else return
  @model.set_off(trip)
}

fn Season.remove_trip(edit self, trip: Outing) {
  seen = Seen.of(@leader.send(Server.trips.one(trip.id)))
  owes = @model.things.any(thing => thing.trip == trip.id and @model.is_owed(thing))
  if @leader_may(Server.trips.remove(seen), not owes) { @model.remove_trip(trip) }
}

fn details_of(need: Want) -> NeedDetails { NeedDetails { name: need.name, wanted: need.wanted } }

fn Season.add_need(edit self, trip: Outing) {
  need = Want { id: "", trip: trip.id, name: "Stove", wanted: 1 + @rng.below(4) }
  adding = Server.needs.add(trip.id, details_of(need))
  id = @ask(copy @leader, adding, not @model.has_left(trip.id)) else return
  @model.add_need(Want { ..need, id })
}

fn Season.change_need(edit self, need: Want) {
  name = @one_of<Text>(["Stove", "Stove", "stove", "Axe"]) else never
  changed = Want { ..need, name, wanted: 1 + @rng.below(4) }
  changing = Server.needs.change(need.id, Edit.of(details_of(need), details_of(changed)))
  is_valid = not @model.has_left(need.trip)
    and changed.wanted >= @model.lent(need)
    and (name == need.name or @model.lent(need) == 0)
  if @leader_may(changing, is_valid) { @model.change_need(need, changed) }
}

fn Season.mark(edit self, need: Want) {
  (caller, is_on) = (@caller_for_leaders(), @rng.below(4) > 0)
  is_valid = caller.family is none and not @model.has_left(need.trip)
  lost = @ask(caller.client, Server.needs.set_adults_only(need.id, is_on), is_valid) else return
  expect lost == @model.mark(need, is_on)
  if lost > 0 { @risks.add(:marked) }
}

fn Season.listed_need(self, trip: Str, id: Str) -> ListedNeed {
  @leader.send(Server.needs.list(trip)).first_where(listed => listed.id == id) else never
}

fn Season.remove_need(edit self, need: Want) {
  seen = Seen.of(@listed_need(need.trip, need.id))
  if not @leader_may(Server.needs.remove(seen), not @model.has_left(need.trip)) { return }
  @model.remove_need(need)
}

fn Season.may_edit(self, caller: Caller, family: Str, trip: Str) -> Bool {
  caller.acts_for(family) and not @model.has_left(trip)
}

fn Season.lend(edit self, need: Want) {
  lender = @one_of(@model.families) else return
  (caller, grams) = (@caller_for(lender), @grams(1, 4))
  is_valid = @may_edit(caller, lender, need.trip) and @model.lent(need) < need.wanted
  lending = Server.loans.lend(need.id, Seen.of(need.name), weighing(grams), lender)
  id = @ask(caller.client, lending, is_valid) else return
  @model.lend(id, need, lender, grams)
}

// Half the time it's just a gram more, which would usually still fit.
fn Season.reweigh(edit self, thing: Thing) {
  caller = @caller_for(thing.lender)
  grams = if @rng.below(2) == 0 { thing.grams + 1 } else { @grams(1, 4) }
  changing = Server.loans.change(thing.id, Edit.of(weighing(thing.grams), weighing(grams)))
  _ = @ask(caller.client, changing, @may_edit(caller, thing.lender, thing.trip)) else return
  @model.reweigh(thing, grams)
}

fn Season.withdraw(edit self, thing: Thing) {
  caller = @caller_for(thing.lender)
  loan = @listed_need(thing.trip, thing.need).loans.first_where(it => it.id == thing.id) else never
  is_valid = @may_edit(caller, thing.lender, thing.trip)
  _ = @ask(caller.client, Server.loans.withdraw(Seen.of(loan)), is_valid) else return
  @model.withdraw(thing)
}

fn weight(grams: Int?) -> Weight? { Weight { grams: try grams } }
fn entering(was: Int?, now: Int?) -> Edit<Weight?> { Edit.of(weight(was), weight(now)) }

// Now and then the field is cleared.
fn Season.entry(edit self, least_kg: Int, most_kg: Int) -> Int? {
  if @rng.below(12) == 0 { none } else { @grams(least_kg, most_kg) }
}

fn Season.set_limit(edit self, place: Place) {
  limit = @entry(4, 12)
  setting = Server.packs.set_limit(place.hiker.id, place.trip, entering(place.limit, limit))
  if @leader_may(setting, not @model.has_left(place.trip)) {
    @model.repack(Place { ..place, limit })
  }
}

fn Season.weigh_pack(edit self, place: Place) {
  (caller, own) = (@caller_for(place.hiker.family), @entry(0, 5))
  setting = Server.packs.set_own_weight(place.hiker.id, place.trip, entering(place.own, own))
  _ = @ask(caller.client, setting, @may_edit(caller, place.hiker.family, place.trip)) else return
  @model.repack(Place { ..place, own })
}

fn Season.set_coming(edit self, place: Place) {
  (caller, is_coming) = (@caller_for(place.hiker.family), @rng.below(2) == 0)
  setting = Server.packs.set_coming(place.hiker.id, place.trip, is_coming)
  _ = @ask(caller.client, setting, @may_edit(caller, place.hiker.family, place.trip)) else return
  @model.repack(Place { ..place, is_coming })
}

fn Season.share_out(edit self, trip: Outing, scope: plan.Scope) {
  sharing = Server.plan.share_out(trip.id, scope)
  left_over = @ask(copy @leader, sharing, not @model.has_left(trip.id)) else return
  expect left_over == @model.share_out(trip.id, scope is :everything)
}

fn Season.undo(edit self, trip: Outing) {
  (caller, before) = (@caller_for_leaders(), copy @model)
  is_valid = caller.family is none and @model.can_undo(trip.id)
  changed = @ask(caller.client, Server.plan.undo_start_over(trip.id), is_valid) else return
  expect changed == @model.undo_start_over(trip.id)
  for thing in @model.things.filter(it => it.trip == trip.id and it.carrier is none) {
    hiker = before.earlier_carrier(thing) else continue
    fits = @model.places_on(trip.id).any(it => it.hiker == hiker and @model.room(it) >= thing.grams)
    if not @model.may_carry(hiker, thing) {
      @risks.add(:undone)
    } else if not before.has_got_heavier(thing) {
      @risks.add(:undone_without_room)
    } else if fits {
      @risks.add(:undone_when_heavier)
    }
  }
}

fn Season.seen_gear(self, thing: Thing) -> Seen<Gear> {
  all = @leader.send(Server.plan.of_trip(thing.trip)).gear
  Seen.of(all.first_where(listed => listed.id == thing.id) else never)
}

fn Season.hand_over(edit self, thing: Thing) {
  hiker = @one_of(@model.hikers) else return
  var after = copy @model
  after.hand_over(thing, hiker)
  fits = after.places_on(thing.trip).any(place => place.hiker == hiker and after.room(place) >= 0)
  moving = Server.plan.hand_over(@seen_gear(thing), hiker.id)
  if fits and not @model.may_carry(hiker, thing) { @risks.add(:moved) }
  is_valid = fits and @model.may_carry(hiker, thing) and not thing.is_returned
  if @leader_may(moving, is_valid) { @model = after }
}

// The family may be one that has been removed.
fn Season.leave_with(edit self, thing: Thing) {
  (caller, family) = (@caller_for_leaders(), @one_of(@parents)?.family else never)
  is_valid = caller.family is none
    and @model.has_left(thing.trip)
    and not thing.is_returned
    and @model.families.has(family)
  _ = @ask(caller.client, Server.plan.leave_with(@seen_gear(thing), family), is_valid) else return
  @model.leave_with(thing, family)
}

fn Season.take_off(edit self, thing: Thing) {
  if @leader_may(Server.plan.take_off(@seen_gear(thing)), not @model.has_left(thing.trip)) {
    @model.take_off(thing)
  }
}

fn Season.tick(edit self, thing: Thing) {
  family = @one_of([thing.lender, thing.family() else thing.lender]) else never
  (caller, is_returned) = (@caller_for(family), @rng.below(3) > 0)
  is_valid = caller.may_trace(thing) and @model.has_left(thing.trip) and thing.family() is not none
  _ = @ask(caller.client, Server.returns.set_returned(thing.id, is_returned), is_valid) else return
  @model.tick(thing, is_returned)
}

// ## What's shown

// If a step changes nothing that a family may know, it mustn't change a byte of what they're sent.
// This compares whole replies, so it also covers a count or a field that's added later.
fn Season.take_watched_step(edit self, step: Step) {
  (before, sent) = (copy @model, @parents.map(parent => @replies_to(parent.client)))
  @take_step(step)
  for i, parent in @parents {
    family = parent.family else never
    if @model.known_to(family) == before.known_to(family) {
      expect @replies_to(parent.client) == sent[i]
    }
  }
}

fn Season.replies_to(self, client: TestClient) -> List<Text> {
  var replies: List<Reply> = [
    client.post_call(Server.families.list()),
    client.post_call(Server.trips.list()),
    client.post_call(Server.returns.errands()),
  ]
  for trip in @model.trips {
    replies.push(client.post_call(Server.trips.one(trip.id)))
    replies.push(client.post_call(Server.needs.list(trip.id)))
    replies.push(client.post_call(Server.packs.list(trip.id)))
    replies.push(client.post_call(Server.plan.of_trip(trip.id)))
  }

  replies.map(reply => copy reply.body)
}

fn Caller.may_trace(self, thing: Thing) -> Bool { thing.concerns(@family else return true) }

fn Season.check_what_is_shown(self, caller: Caller) {
  if caller.family is some(family) and not @model.families.has(family) {
    expect caller.client.send(Server.trips.list()) fails e and e.kind is :forbidden
    return
  }

  expect caller.client.send(Server.trips.list()).map(trip => (copy trip.id, trip.is_open))
    == @model.trips.sorted_by(it => it.day).map(it => (copy it.id, not @model.has_left(it.id)))

  due = @model.trips.filter(it => it.day == @model.today and not it.has_set_off)
  expect caller.client.send(Server.trips.list()).filter(it => it.may_set_off).map(it => copy it.id)
    == due.filter(_ => caller.family is none).map(it => copy it.id)

  for trip in @model.trips {
    @check_plan(caller, trip.id)
    @check_gear_list(caller, trip.id)
    @check_progress(caller, trip.id)

    shown = caller.client.send(Server.trips.one(trip.id))
    expect shown.is_own_gear_first == trip.is_own_gear_first
    expect shown.may_undo_start_over == (caller.family is none and @model.can_undo(trip.id))
    expect shown.has_adults_only == @model.needs.any(it => it.trip == trip.id and it.is_adults_only)
  }

  ours = @model.things.filter(thing => caller.family is some(family) and thing.concerns(family))
  owed = ours.filter(thing => @model.is_owed(thing)).sorted_by(thing => thing.trip[..])
  errands = caller.client.send(Server.returns.errands())
  expect errands.map(it => (copy it.gear.id, it.gear.holder?.hiker_id, it.is_ours))
    == owed.map(it => (copy it.id, it.carrier?.id, caller.family == it.lender))
  expect errands.map(it => it.gear.holder?.family.id) == owed.map(it => it.family())
}

fn Season.check_plan(self, caller: Caller, trip_id: Str) {
  shown = caller.client.send(Server.plan.of_trip(trip_id))
  places = @model.places_on(trip_id).filter(place => caller.acts_for(place.hiker.family))
  expect shown.packs.map(it => (copy it.hiker_id, it.is_coming, it.limit, it.own))
    == places.map(it => (copy it.hiker.id, it.is_coming, weight(it.limit), weight(it.own)))
  expect shown.packs.map(pack => (pack.shared_grams, Int(pack.room)))
    == places.map(place => (@model.load(place), @model.room(place)))

  things = @model.things.filter(thing => thing.trip == trip_id and caller.may_trace(thing))
  heaviest_first = things.sorted_by(thing => -thing.grams)
  expect shown.gear.map(it => (copy it.id, it.grams, copy it.lender.id, it.holder?.hiker_id))
    == heaviest_first.map(it => (copy it.id, it.grams, copy it.lender, it.carrier?.id))
  expect shown.gear.map(it => (copy it.name, it.is_adults_only))
    == heaviest_first.map(it => (copy it.name, @model.is_adults_only(it)))
  expect shown.gear.map(it => (it.holder?.family.id, it.is_unplaced, it.is_returned))
    == heaviest_first.map(it => (it.family(), @model.is_unplaced(it), it.is_returned))

  // This doesn't go by the model, which could share a mistake.
  for child in shown.packs.filter(pack => pack.age is :child) {
    expect not shown.gear.any(it => it.is_adults_only and it.holder?.hiker_id == child.hiker_id)
  }
}

fn Season.check_gear_list(self, caller: Caller, trip_id: Str) {
  shown = caller.client.send(Server.needs.list(trip_id))
  wants = @model.needs.filter(need => need.trip == trip_id)
  expect shown.map(need => (copy need.id, copy need.details, need.is_adults_only))
    == wants.map(need => (copy need.id, details_of(need), need.is_adults_only))

  for i, need in wants {
    things = @model.things.filter(thing => thing.need == need.id)
    expect shown[i].loans.map(loan => (copy loan.id, loan.is_unplaced, loan.may_change))
      == things.map(it => (copy it.id, @model.is_unplaced(it), caller.acts_for(it.lender)))
  }
}

fn Season.check_progress(self, caller: Caller, trip_id: Str) {
  things = @model.things.filter(thing => thing.trip == trip_id)
  expect caller.client.send(Server.trips.one(trip_id)).progress == Progress {
    wanted: @model.needs.sum(need => if need.trip == trip_id { need.wanted } else { 0 }),
    lent: things.size,
    waiting: things.count(thing => thing.family() is none and not thing.is_returned),
    owed: things.count(thing => caller.may_trace(thing) and thing.is_with_others()),
  }
}
