// The ways in which a proposal closes.
import calls { Seen }
import server/backend { Tx, User }
import server/private_rows
import ./access
import ./area_list { AreaList }
import ./clashes { Clash, Finder, Ruling }
import ./history
import ./names/likeness
import ./names/reading { Name }
import ./news_mail
import ./rules
import ./state { Note, Proposal, State, Status, Street }
import ./turns

// A proposal as the registrar saw it, with the ruling on each clash by the street's id.
pub data Docket { id: Text, rulings: List<(Text, Ruling)> }

pub fn Docket.new(id: Str, found: [Clash]) -> Docket {
  Docket { id, rulings: found.map(clash => (clash.question.street_id, clash.ruling)) }
}

// Changes are made one at a time, so the list can't change between this check and the new street.
export mutation approve(user: User, edit db: State, edit tx: Tx, seen: Seen<Docket>, note: Note) {
  claim before private_rows.read_as(owner) { access.may_read(user, owner) }

  id = seen.value.id
  proposal = access.proposal_to(db, tx, id, :decide)
  check_is_ready(db, AreaList(db, proposal.area_id), id, proposal)
  check_unchanged(db, user, seen, proposal)
  grant(edit db, edit tx, id, proposal, note)
  news_mail.queue(edit tx, id, proposal, :set_status(:approved))
}

// Fails with the reason if this open proposal can't be approved now.
pub fn check_is_ready(db: State, list: AreaList, id: Str, proposal: Proposal) {
  access.check_is_current(db, proposal)
  if proposal.choice is some(choice) { turns.check_is_unnamed(db, choice.street) }
  check_against_list(db, list, id, proposal)
  if db.objections(id, proposal) is [(_, retired), ..] {
    fail calls.invalid(
      "A dispatcher objects to {proposal.name} beside {retired}, which has since been retired."
    )
  }
}

// Saves an approval. Telling the developer is left to the caller.
pub fn grant(edit db: State, edit tx: Tx, id: Str, proposal: Proposal, note: Note) {
  // The street takes its proposal's id.
  street = Street { name: proposal.name, origin: :approved, added_by: tx.user_id, added_at: tx.now }
  db.streets.insert((proposal.area_id, id), street)
  prove rules.is_distinct(db, (proposal.area_id, id))
  close(edit db, edit tx, id, proposal, :approved, note)
  if proposal.choice is some(choice) { turns.release_reserves(edit db, edit tx, choice.street) }
}

export mutation reject(user: User, edit db: State, edit tx: Tx, seen: Seen<Docket>, note: Note) {
  claim before private_rows.read_as(owner) { access.may_read(user, owner) }

  id = seen.value.id
  proposal = access.proposal_to(db, tx, id, :decide)
  if note.is_blank() {
    fail calls.invalid("Tell the developer why it's rejected.", field: "note")
  }

  check_unchanged(db, user, seen, proposal)
  drop(edit db, edit tx, id, proposal, :rejected, note)
  news_mail.queue(edit tx, id, proposal, :set_status(:rejected))
}

export mutation withdraw(edit db: State, edit tx: Tx, id: Text) {
  proposal = access.proposal_to(db, tx, id, :withdraw)
  drop(edit db, edit tx, id, proposal, :withdrawn, "")
}

fn check_against_list(db: State, list: AreaList, id: Str, proposal: Proposal) {
  require list.area_id == proposal.area_id
  claim if succeeds { rules.is_cleared(db, id, proposal) }

  // It doesn't hold up a name that's cleared, unless that's on the list already.
  claim if rules.is_cleared(db, id, proposal) and db.streets.row((proposal.area_id, id)) is none {
    succeeds
  }

  name = Name(proposal.name)
  for done, street in list.streets {
    invariant every i in 0..done {
      rules.is_cleared_beside(db, id, proposal, (list.area_id, list.streets[i].id))
    }

    if likeness.is_duplicate(name, street.name) {
      fail calls.invalid("{street.text} is already a street in this area.")
    }

    if not likeness.resembles(name, street.name) { continue }
    match db.ruling(id, street.id) {
      :consented => {}
      :objected =>
        fail calls.invalid("A dispatcher objects to {proposal.name} beside {street.text}.")
      :unanswered => fail lacks_consent(proposal.name, street.text)
    }
  }
}

pub fn lacks_consent(name: Str, street: Str) -> calls.CallError {
  calls.invalid("{name} resembles {street}, and no dispatcher has consented to that yet.")
}

fn check_unchanged(db: State, user: User, seen: Seen<Docket>, proposal: Proposal) {
  var finder = Finder()
  id = seen.value.id
  seen.check_unchanged(Docket(id, finder.clashes(db, user, id, proposal)))
}

// Closes a name that won't be used. If it was current, the next choice takes its turn.
fn drop(edit db: State, edit tx: Tx, id: Str, proposal: Proposal, status: Status, note: Note) {
  was_current = not db.is_in_reserve(proposal)
  close(edit db, edit tx, id, proposal, status, note)
  if was_current and proposal.choice is some(choice) {
    turns.begin_next(edit db, edit tx, choice.street)
  }
}

fn close(edit db: State, edit tx: Tx, id: Str, proposal: Proposal, status: Status, note: Note) {
  db.proposals.put(id, Proposal { ..proposal, status })
  history.add(edit db, edit tx, id, proposal, :set_status(status), note)
}
