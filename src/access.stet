// Who may see and do what. Queries and mutations get their rows from these functions, and don't
// test the user themselves.
import server/backend { User }
import ./roles { Role }
import ./rows { Family }
import ./state { State }

// Everyone in the school may see every family. A newcomer sees none.
pub fn families(db: State, user: User) -> List<(Text, Family)> {
  all = db.families.all().to_list()
  is_parent = all.any(((_, family)) => family.parent_ids.has(user.id))
  if is_parent or user.role >= Role.leader.rank() { all } else { [] }
}
