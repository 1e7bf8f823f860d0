// A planned street's best open name is current, and its other open names are in reserve. That isn't
// saved, but found from the ranks each time, so only the history has to be told of a new turn.
import calls
import server/backend { Tx }
import ./history
import ./state { PlannedStreet, Proposal, State }

// A street that has had a name approved gets no other, even once that one is retired.
pub fn check_is_unnamed(db: State, street: PlannedStreet) {
  if db.approved_choice_for(street) is some((_, approved)) {
    fail calls.invalid("This planned street has already been named {approved.name}.")
  }
}

// Records that the best name that's still open is now current.
pub fn begin_next(edit db: State, edit tx: Tx, street: PlannedStreet) {
  [(id, next), ..] = db.open_choices_for(street) else return
  history.add(edit db, edit tx, id, next, :became_current, "")
}

// Closes the reserves of a planned street that has just been named.
pub fn release_reserves(edit db: State, edit tx: Tx, street: PlannedStreet) {
  claim every id: Text {
    is_released_if(old db, db, id, (old db).has_choice(street, id, :open))
  }

  claim only_adds_own_events(old db, db)
  claim db.open_choices_for(street).is_empty()

  reserves = db.open_choices_for(street)
  for done, (id, reserve) in reserves {
    invariant every other: Text {
      is_released_if(old db, db, other, any found in reserves[..done] { found.0 == other })
    }

    invariant only_adds_own_events(old db, db)

    db.proposals.put(id, Proposal { ..reserve, status: :not_needed })
    history.add(edit db, edit tx, id, reserve, :set_status(:not_needed), "")
  }
}

// If it should be, the proposal has closed as not needed, and its history says so. Else it's as it
// was.
pub spec fn is_released_if(before: State, after: State, id: Text, should_be: Bool) -> Bool {
  growth = after.history.count_in(:under(id)) - before.history.count_in(:under(id))
  if not should_be {
    return after.proposals.row(id) == before.proposals.row(id) and growth >= 0
  }

  before.proposals.row(id) is some(was)
    and after.proposals.row(id) == Proposal { ..was, status: :not_needed }
    and growth > 0
}

pub spec fn only_adds_own_events(before: State, after: State) -> Bool {
  every key: (Text, Text) {
    after.history.row(key) == before.history.row(key)
      or (before.history.row(key) is none
        and after.history.row(key)?.owner == before.proposals.row(key.0)?.developer_id)
  }
}
