// Who may see and do what. Queries and mutations ask these functions, and don't test the user
// themselves.
import calls
import ./roles { Role }
import ./state { Area, State }

pub table Action | role: Role | refusal: Str {
  keep_lists     | :registrar | "Only a registrar can change the areas and their streets."
}

// A mutation passes `tx.role` as the rank, since that's the one that `State.rules` goes by.
pub fn permit(rank: Int, action: Action) {
  if not may(rank, action) { fail calls.forbidden(action.refusal) }
}

pub fn may(rank: Int, action: Action) -> Bool { roles.with_rank(rank) == action.role }

// Everyone who is signed in may read the areas.
pub fn area(db: State, id: Str) -> Area {
  db.areas.get(id) else fail calls.not_found("There's no such dispatch area.")
}
