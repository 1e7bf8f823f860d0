// A planned street's best open name is current, and its other open names are in reserve. That isn't
// saved, but found from the ranks each time, so only the history has to be told of a new turn.
import calls
import server/backend { Tx }
import ./history
import ./state { PlannedStreet, Proposal, State }

// A street that has had a name approved gets no other, even once that one is retired.
pub fn check_is_unnamed(db: State, street: PlannedStreet) {
  if db.approved_choice_for(street) is some((_, approved)) {
    fail calls.invalid("This planned street has already been named {approved.name}.")
  }
}

// Records that the best name that's still open is now current.
pub fn begin_next(edit db: State, edit tx: Tx, street: PlannedStreet) {
  [(id, next), ..] = db.open_choices_for(street) else return
  history.add(edit db, edit tx, id, next, :became_current, "")
}

// Closes the reserves of a planned street that has just been named.
pub fn release_reserves(edit db: State, edit tx: Tx, street: PlannedStreet) {
  for (id, reserve) in db.open_choices_for(street) {
    db.proposals.put(id, Proposal { ..reserve, status: :not_needed })
    history.add(edit db, edit tx, id, reserve, :set_status(:not_needed), "")
  }
}
