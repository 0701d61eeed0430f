// The school's families.
import server/backend { User }
import ./access
import ./state { State }

pub data ListedFamily { key id: Text, name: Text }

export query list(user: User, db: State) -> List<ListedFamily> {
  access.families(db, user).map(((id, family)) => ListedFamily { id, name: family.name })
}
