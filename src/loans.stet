// What the families lend.
import calls { Edit, Seen }
import server/backend { Tx }
import server/private_rows
import ../share/weights { Weight }
import ./access
import ./access { Viewer }
import ./rows { Item, Remark }
import ./state { State }

pub type ItemWeight = Weight where it.grams > 0, "Everything weighs something."
pub data LoanDetails { weight: ItemWeight, label: Remark = "" }

// The whole school sees this, so it doesn't say who carries the item.
pub data Loan {
  key id: Text,
  lender: Text,
  details: LoanDetails,
  is_unplaced: Bool,
  may_change: Bool,
}

pub fn listed(db: State, viewer: Viewer, id: Str) -> Loan {
  item = db.item(id)
  Loan {
    id,
    lender: db.family(item.lender_id).name,
    details: details_of(item),
    is_unplaced: db.is_unplaced(item),
    may_change: access.may_act_for(db, viewer, item.lender_id),
  }
}

fn details_of(item: Item) -> LoanDetails {
  LoanDetails { weight: Weight { grams: item.grams }, label: item.label }
}

// `seen_name` keeps someone from lending a stove for what has since become a tent.
export mutation lend(
  edit db: State,
  edit tx: Tx,
  need_id: Text,
  seen_name: Seen<Text>,
  details: LoanDetails,
  family_id: Text,
) -> Text {
  claim never uses private_rows.read_as

  access.check_acts_for(db, access.actor(db, tx), family_id)
  need = db.need(need_id)
  _ = db.open_trip(need.trip_id, tx.now)
  seen_name.check_unchanged(need.name)
  check_is_still_needed(db, need_id)

  id = tx.new_id()
  LoanDetails { weight, label } = details
  db.items.insert(id, Item {
    trip_id: need.trip_id,
    need_id,
    lender_id: family_id,
    label,
    grams: weight.grams,
  })

  id
}

fn check_is_still_needed(db: State, need_id: Str) {
  claim succeeds
    == (db.needs.get(need_id) is some(need)
      and db.items.count_by(it => it.need, need_id) < need.wanted)

  if db.lent_count(need_id) >= db.need(need_id).wanted {
    fail calls.invalid("Thank you, but someone has just lent the last one that's needed.")
  }
}

export mutation change(
  edit db: State,
  edit tx: Tx,
  id: Text,
  details: Edit<LoanDetails>,
) -> LoanDetails {
  claim never uses private_rows.read_as

  saved = access.own_loan(db, access.actor(db, tx), id)
  _ = db.open_trip(saved.trip_id, tx.now)
  typed = details.over(details_of(saved))
  db.items.put(id, Item { ..saved, label: typed.label })
  db.reweigh(id, typed.weight.grams)
  typed
}

export mutation withdraw(edit db: State, edit tx: Tx, seen: Seen<Loan>) {
  claim never uses private_rows.read_as

  (id, actor) = (seen.value.id, access.actor(db, tx))
  _ = db.open_trip(access.own_loan(db, actor, id).trip_id, tx.now)
  seen.check_unchanged(listed(db, actor, id))
  db.remove_item(id, tx.now)
}
