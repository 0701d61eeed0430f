// Proves that no query about the school tells a family anything of another family's pack, beyond
// what the plan does. Nothing calls this code. README.md says what the plan gives away.
import server/backend { Now, User }
import server/private_rows { Private }
import ./access
import ./families
import ./gear
import ./needs
import ./packs
import ./plan
import ./returns
import ./roles { Role }
import ./rows { Pack }
import ./state { PackKey, State }
import ./trips

// Every query about the school. Add a case for each new one.
pub type Query = families | trips | trip | needs | errands | packs | plan

// Swaps one hiker's pack for any other, with another limit, weight or answer to "coming?". Each
// query then gives an outsider just the same reply or refusal.
pub fn another_pack_changes_no_reply(
  db: State,
  user: User,
  now: Now,
  query: Query,
  trip_id: Text,
  key: PackKey,
  other_pack: Pack,
) -> ProofOnly<Bool> fails nothing {
  claim result

  other = with_pack_swapped(db, user, key, other_pack) else return proof_only(true)

  // Both states have packs for the same hikers, and those that this user may open are the same.
  if outcome(() => access.viewer(db, user)) is :replied(who) {
    (keys, other_keys) = (db.packs.keys_in(:under(trip_id)), other.packs.keys_in(:under(trip_id)))
    prove every it in keys { other_keys.has(it) }
    prove every it in other_keys { keys.has(it) }
    prove keys == other_keys by { same_members_sorted(keys, other_keys, (a, b) => a < b) }
    prove every it in keys {
      identical(access.pack(db, who, it), access.pack(other, who, it))
    }

    prove identical(
      keys.map(it => (it, access.pack(db, who, it))),
      other_keys.map(it => (it, access.pack(other, who, it))),
    )
    (first, second) = (access.packs_on(db, who, trip_id), access.packs_on(other, who, trip_id))
    prove identical(first, second)

    // So the two halves of a plan are the same.
    same_packs = agree(db, other, it => packs.visible(it, who, trip_id))
    prove same_packs
    same_gear = agree(
      db,
      other,
      it => access.traceable_items(it, who, trip_id)
        .map(((id, item)) => gear.describe(it, id, item)),
    )
    prove same_gear
  }

  match query {
    :families => agree(db, other, it => families.list(user, it))
    :trips => agree(db, other, it => trips.list(user, it, now))
    :trip => agree(db, other, it => trips.one(user, it, now, trip_id))
    :needs => agree(db, other, it => needs.list(user, it, trip_id))
    :errands => agree(db, other, it => returns.errands(user, it, now))
    :packs => agree(db, other, it => packs.list(user, it, trip_id))
    :plan => agree(db, other, it => plan.of_trip(user, it, trip_id))
  }
}

// Gives none if the pack is theirs to see. This doesn't ask access.stet, or a mistake there would
// change the rule along with the code.
fn with_pack_swapped(db: State, user: User, key: PackKey, pack: Pack) -> State? {
  owner = (try db.packs.get(key)).owner
  is_parent = db.families.get(owner) is some(family) and family.parent_ids.has(user.id)
  if is_parent or user.role >= Role.leader.rank() { return none }
  var other = copy db
  other.packs.put(key, Private(owner, pack))
  other
}

inline fn agree<T, E>(db: State, other: State, ask: fn(State) -> T fails E) -> ProofOnly<Bool> {
  (first, second) = (outcome(() => ask(db)), outcome(() => ask(other)))
  proof_only(identical(first, second))
}

type Outcome<T, E> = replied(T) | refused(E)

fn outcome<T, E>(ask: fn() -> T fails E) -> Outcome<T, E> {
  :replied(ask() catch refusal { return :refused(refusal) })
}
