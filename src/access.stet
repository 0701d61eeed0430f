// Who may see and do what. Queries and mutations don't test the user themselves. They take `Staff`
// if they're only for leaders, and otherwise begin here.
import calls
import server/backend { User }
import ./roles { Role }
import ./state { State }

// A leader, or a parent in one of the families. Only this module can make one.
pub check Viewer { pub readonly id: Text, pub readonly is_leader: Bool }

pub fn viewer(db: State, user: User) -> Viewer { admit(db, user.id, user.role) }

fn admit(db: State, id: Str, rank: Int) -> Viewer {
  is_leader = rank >= Role.leader.rank()
  if not is_leader and not db.families.all().values().any(family => family.parent_ids.has(id)) {
    fail calls.forbidden("You've joined. Now ask a leader to add you to your family.")
  }

  Viewer { id, is_leader }
}
