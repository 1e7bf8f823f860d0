// The ways in which a proposal closes.
import server/backend { Tx }
import ./access
import ./history
import ./state { Note, Proposal, State, Status }

export mutation withdraw(edit db: State, edit tx: Tx, id: Text) {
  proposal = access.proposal_to(db, tx, id, :withdraw)
  close(edit db, edit tx, id, proposal, :withdrawn, "")
}

fn close(edit db: State, edit tx: Tx, id: Str, proposal: Proposal, status: Status, note: Note) {
  db.proposals.put(id, Proposal { ..proposal, status })
  history.add(edit db, edit tx, id, proposal, :set_status(status), note)
}
