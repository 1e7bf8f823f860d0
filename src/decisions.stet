// The ways in which a proposal closes.
import calls { Seen }
import server/backend { Tx, User }
import server/private_rows
import ./access
import ./area_list { AreaList }
import ./clashes { Clash, Finder, Ruling }
import ./history
import ./names/likeness
import ./names/reading { Name }
import ./news_mail
import ./rules
import ./state { Note, Proposal, State, Status, Street }
import ./turns

// A proposal as the registrar saw it, with the ruling on each clash by the street's id.
pub data Docket { id: Text, rulings: List<(Text, Ruling)> }

pub fn Docket.new(id: Str, found: [Clash]) -> Docket {
  Docket { id, rulings: found.map(clash => (clash.question.street_id, clash.ruling)) }
}

// Changes are made one at a time, so the list can't change between this check and the new street.
export mutation approve(user: User, edit db: State, edit tx: Tx, seen: Seen<Docket>, note: Note) {
  claim before private_rows.read_as(owner) { access.may_read(user, owner) }

  id = seen.value.id
  proposal = access.proposal_to(db, tx, id, :decide)
  check_is_ready(db, AreaList(db, proposal.area_id), id, proposal)
  check_unchanged(db, user, seen, proposal)
  grant(edit db, edit tx, id, proposal, note)
  prove rules.is_distinct(db, (proposal.area_id, id))
  news_mail.queue(edit tx, id, proposal, :set_status(:approved))
}

// It's the best open choice for an unnamed street, or stands alone, and dispatch lets it pass.
pub spec fn is_ready(db: State, id: Text, proposal: Proposal) -> Bool {
  has_turn = proposal.choice is not some(own) or every other_id: Text {
    not db.has_choice(own.street, other_id, :approved)
      and (not db.has_choice(own.street, other_id, :open)
        or db.proposals.row(other_id) is some(other) and other.rank() >= own.rank)
  }

  has_turn
    and rules.is_cleared(db, id, proposal)
    and every street_id: Text { not db.objection_stands(id, proposal, street_id) }
}

// Fails with the reason if this open proposal can't be approved now.
pub fn check_is_ready(db: State, list: AreaList, id: Str, proposal: Proposal) {
  proved require list.area_id == proposal.area_id and list.is_of(db)
  claim if succeeds and proposal.status is :open { is_ready(db, id, proposal) }

  access.check_is_current(db, proposal)
  if proposal.choice is some(choice) { turns.check_is_unnamed(db, choice.street) }
  check_against_list(db, list, id, proposal)
  if db.objections(id, proposal) is [(_, retired), ..] {
    fail calls.invalid(
      "A dispatcher objects to {proposal.name} beside {retired}, which has since been retired."
    )
  }
}

// Saves an approval. Telling the developer is left to the caller.
pub fn grant(edit db: State, edit tx: Tx, id: Str, proposal: Proposal, note: Note) {
  claim is_granted(old db, db, id, proposal)

  // The street takes its proposal's id.
  street = Street { name: proposal.name, origin: :approved, added_by: tx.user_id, added_at: tx.now }
  db.streets.insert((proposal.area_id, id), street)
  close(edit db, edit tx, id, proposal, :approved, note)
  if proposal.choice is some(choice) { turns.release_reserves(edit db, edit tx, choice.street) }
}

// The name has been approved and its reserves released, and nothing else has happened.
pub spec fn is_granted(before: State, after: State, id: Text, proposal: Proposal) -> Bool {
  is_approved(before, after, id, proposal)
    and after.streets.differs_only_at(before.streets, (proposal.area_id, id))
    and every other: Text {
      other == id
        or turns.is_released_if(before, after, other, is_open_beside(before, other, proposal))
    }
    and (before.proposals.row(id)?.developer_id != proposal.developer_id
      or turns.only_adds_own_events(before, after))
}

// It has closed as approved, its history has grown, and it's a new street.
pub spec fn is_approved(before: State, after: State, id: Text, proposal: Proposal) -> Bool {
  key = (proposal.area_id, id)
  after.proposals.row(id) == Proposal { ..proposal, status: :approved }
    and after.history.count_in(:under(id)) > before.history.count_in(:under(id))
    and before.streets.row(key) is none
    and after.streets.row(key) is some(street)
    and street.name == proposal.name
    and street.origin is :approved
}

// Whether `other` is an open choice for the same planned street.
pub spec fn is_open_beside(db: State, other: Text, proposal: Proposal) -> Bool {
  proposal.choice is some(choice) and db.has_choice(choice.street, other, :open)
}

export mutation reject(user: User, edit db: State, edit tx: Tx, seen: Seen<Docket>, note: Note) {
  claim before private_rows.read_as(owner) { access.may_read(user, owner) }

  id = seen.value.id
  proposal = access.proposal_to(db, tx, id, :decide)
  if note.is_blank() {
    fail calls.invalid("Tell the developer why it's rejected.", field: "note")
  }

  check_unchanged(db, user, seen, proposal)
  drop(edit db, edit tx, id, proposal, :rejected, note)
  news_mail.queue(edit tx, id, proposal, :set_status(:rejected))
}

export mutation withdraw(edit db: State, edit tx: Tx, id: Text) {
  proposal = access.proposal_to(db, tx, id, :withdraw)
  drop(edit db, edit tx, id, proposal, :withdrawn, "")
}

fn check_against_list(db: State, list: AreaList, id: Str, proposal: Proposal) {
  proved require list.area_id == proposal.area_id and list.is_of(db)
  claim if succeeds { rules.is_cleared(db, id, proposal) }

  // It doesn't hold up a name that's cleared, unless that's on the list already.
  claim if rules.is_cleared(db, id, proposal) and db.streets.row((proposal.area_id, id)) is none {
    succeeds
  }

  proof unfold list.is_of(db)
  name = Name(proposal.name)
  for done, street in list.streets {
    invariant every i in 0..done {
      rules.is_cleared_beside(db, id, proposal, (list.area_id, list.streets[i].id))
    }

    if likeness.is_duplicate(name, street.name) {
      fail calls.invalid("{street.name.text} is already a street in this area.")
    }

    if not likeness.resembles(name, street.name) { continue }
    match db.ruling(id, street.id) {
      :consented => {}
      :objected =>
        fail calls.invalid("A dispatcher objects to {proposal.name} beside {street.name.text}.")
      :unanswered => fail lacks_consent(proposal.name, street.name.text)
    }
  }
}

pub fn lacks_consent(name: Str, street: Str) -> calls.CallError {
  calls.invalid("{name} resembles {street}, and no dispatcher has consented to that yet.")
}

fn check_unchanged(db: State, user: User, seen: Seen<Docket>, proposal: Proposal) {
  var finder = Finder()
  id = seen.value.id
  seen.check_unchanged(Docket(id, finder.clashes(db, user, id, proposal)))
}

// Closes a name that won't be used. If it was current, the next choice takes its turn.
fn drop(edit db: State, edit tx: Tx, id: Str, proposal: Proposal, status: Status, note: Note) {
  was_current = not db.is_in_reserve(proposal)
  close(edit db, edit tx, id, proposal, status, note)
  if was_current and proposal.choice is some(choice) {
    turns.begin_next(edit db, edit tx, choice.street)
  }
}

fn close(edit db: State, edit tx: Tx, id: Str, proposal: Proposal, status: Status, note: Note) {
  db.proposals.put(id, Proposal { ..proposal, status })
  history.add(edit db, edit tx, id, proposal, :set_status(status), note)
}
