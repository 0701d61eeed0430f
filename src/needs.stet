// A trip's gear list: what's needed, and what has been lent for each need.
import calls
import ./rows { Need }
import ./state { State }

pub fn save(edit db: State, id: Str, need: Need) {
  lent = db.lent_count(id)
  if need.wanted < lent {
    fail calls.invalid("{lent} have been lent already. Withdraw a loan first.")
  }

  db.needs.put(id, need)
}
