// The school's families, and their parents.
import calls { Edit, Seen }
import unicode
import server/backend { Staff, Tx, User }
import ../share/alphabet
import ./access
import ./account
import ./hikers { ListedHiker }
import ./rows { Family, Name, Phone }
import ./state { State }

pub data FamilyDetails { name: Name, phone: Phone = "", parent_ids: List<Text> = [] }

pub data ListedFamily {
  key id: Text,
  details: FamilyDetails,
  parents: List<Text>,
  hikers: List<ListedHiker>,
  is_mine: Bool,
}

export query list(user: User, db: State) -> List<ListedFamily> {
  viewer = access.viewer(db, user)
  all = db.families.all().keys().map(id => listed(db, viewer.id, id))
  all.sorted_by(family => alphabet.sort_key(family.details.name))
}

fn listed(db: State, viewer_id: Str, id: Str) -> ListedFamily {
  family = db.family(id)
  ListedFamily {
    id,
    details: details_of(family),
    parents: family.parent_ids.map(parent_id => account.name_of(db, parent_id)),
    hikers: hikers.in_family(db, id),
    is_mine: db.is_parent(viewer_id, id),
  }
}

export mutation add(_: Staff, edit db: State, edit tx: Tx, details: FamilyDetails) -> Text {
  id = tx.new_id()
  db.families.insert(id, checked(db, id, details))
  id
}

export mutation change(
  _: Staff,
  edit db: State,
  id: Text,
  details: Edit<FamilyDetails>,
) -> FamilyDetails {
  family = checked(db, id, details.over(details_of(db.family(id))))
  db.families.put(id, family)
  details_of(family)
}

export mutation add_parent(_: Staff, edit db: State, id: Text, parent_id: Text) {
  var details = details_of(db.family(id))
  details.parent_ids.push(parent_id)
  db.families.put(id, checked(db, id, details))
}

export mutation remove(leader: Staff, edit db: State, edit tx: Tx, seen: Seen<ListedFamily>) {
  id = seen.value.id
  seen.check_unchanged(listed(db, leader.id, id))
  db.remove_family(id, tx.now)
}

// Takes an account that has been deleted out of its families.
pub fn forget_parent(edit db: State, parent_id: Str) {
  for id in db.families.all().keys() {
    invariant every other: Text { db.families.has(other) == (old db).families.has(other) }

    _ = db.families.update(id, family => family.parent_ids.retain(other => other != parent_id))
  }
}

fn details_of(family: Family) -> FamilyDetails {
  FamilyDetails { name: family.name, phone: family.phone, parent_ids: family.parent_ids }
}

// Gear is returned to a family by its name, so no two may have the same one.
fn checked(db: State, id: Str, details: FamilyDetails) -> Family {
  FamilyDetails { name, phone, parent_ids } = details
  for row in db.families.all() {
    if row.key() != id and unicode.name_key(row.value().name) == unicode.name_key(name) {
      fail calls.invalid("Another family has that name. Add a first name to tell them apart.")
    }
  }

  if not parent_ids.all(parent_id => db.names.has(parent_id)) {
    fail calls.invalid("That parent's account has been deleted.")
  }

  Family { name, phone, parent_ids: db.names.all().keys().filter(it => parent_ids.has(it)) }
}
