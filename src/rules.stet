// The tests behind `State.rules`, in the same order as its list in state_rules.stet. Each compares
// the State before a change with the State after it.
import server/saved_state { Tx }
import /share/submission_limits { max_open_choices }
import ./area_list { AreaList }
import ./names/likeness
import ./names/reading { Name }
import ./roles { Role }
import ./state { Answers, Proposal, State }

fn has_role(tx: Tx, role: Role) -> Bool { roles.with_rank(tx.role) == role }

// ## People

pub fn names_are_own(before: State, after: State, tx: Tx) -> Bool {
  has_role(tx, :registrar) or after.names.all_changes(before.names, (id, _, _) => id == tx.user_id)
}

// ## Proposals

pub fn proposals_are_developers(before: State, after: State, tx: Tx) -> Bool {
  is_own = after.proposals.all_changes(before.proposals, (_, was, now) => {
    if was is not none { return true }
    has_role(tx, :developer) and now?.developer_id == tx.user_id and now?.status == :open
  })

  is_own
    and after.applications.all_new_values(
      before.applications,
      it => it.owner,
      id => id == tx.user_id,
    )
}

// A developer who is over the limit from an earlier release can still have theirs closed.
pub fn proposals_are_limited(before: State, after: State, tx: Tx) -> Bool {
  after.proposals.all_changes(before.proposals, (_, was, now) => {
    (none, some(proposal)) = (was, now) else return true
    after.current_proposal_count(proposal.developer_id, tx.now) <= state.max_current_proposals
  })
}

pub fn new_proposals_are_distinct(before: State, after: State) -> Bool {
  after.proposals.all_changes(before.proposals, (id, was, _) => {
    was is not none or holds_own_name(after, id)
  })
}

// No other open proposal in its area duplicates this one.
pub spec fn is_sole_holder(db: State, id: Text) -> Bool {
  opaque

  proposal = db.proposals.row(id) else return true
  every other: Text {
    other == id or not db.is_proposing(other, proposal.area_id, Name(proposal.name))
  }
}

fn holds_own_name(db: State, id: Text) -> Bool {
  claim result == is_sole_holder(db, id)

  proposal = db.proposals.get(id) else return true
  db.open_proposals_of(proposal.area_id, Name(proposal.name)).all(((other, _)) => other == id)
}

pub fn new_proposals_are_unlisted(before: State, after: State) -> Bool {
  after.proposals.all_changes(before.proposals, (id, was, _) => {
    was is not none or has_no_street(after, id)
  })
}

// No street in its area duplicates this proposal.
pub spec fn is_unlisted(db: State, id: Text) -> Bool {
  opaque

  proposal = db.proposals.row(id) else return true
  every key: (Text, Text) { not db.is_called(key, proposal.area_id, Name(proposal.name)) }
}

fn has_no_street(db: State, id: Text) -> Bool {
  claim result == is_unlisted(db, id)

  proposal = db.proposals.get(id) else return true
  db.streets_called(proposal.area_id, Name(proposal.name)).is_empty()
}

pub fn proposals_only_close(before: State, after: State) -> Bool {
  only_closes = after.proposals.all_changes(before.proposals, (_, was, now) => {
    was is none or (now is some(next) and was == Proposal { ..next, status: :open })
  })

  only_closes and after.applications.all_old_rows(before.applications, _ => false)
}

pub fn withdrawals_are_own(before: State, after: State, tx: Tx) -> Bool {
  after.proposals.all_changes(before.proposals, (_, _, now) => {
    now?.status != :withdrawn or now?.developer_id == tx.user_id
  })
}

// ## Dispatchers' answers

pub fn answers_are_dispatchers(before: State, after: State, tx: Tx) -> Bool {
  after.answers.all_changes(before.answers, (key, _, _) => {
    proposal = before.proposals.get(key.0) else return false
    has_role(tx, :dispatcher) and proposal.status is :open and proposal.developer_id != tx.user_id
  })
}

pub fn answers_are_own(before: State, after: State, tx: Tx) -> Bool {
  after.answers.all_changes(before.answers, (_, was, now) => {
    (earlier, later) = ((was else Answers {}).verdicts, (now else Answers {}).verdicts)
    earlier.all((id, verdict) => id == tx.user_id or later.get(id) == verdict)
      and later.all((id, verdict) => id == tx.user_id or earlier.get(id) == verdict)
  })
}

// So no consent can be given in advance, to a street that the dispatcher hasn't seen. Beside a
// retired street, only a dispatcher who objects has anything left to answer.
pub fn answers_are_to_clashes(before: State, after: State, tx: Tx) -> Bool {
  after.answers.all_changes(before.answers, (key, _, _) => {
    proposal = before.proposals.get(key.0) else return false
    street = before.street_name(proposal.area_id, key.1) else return false
    is_listed = before.streets.has((proposal.area_id, key.1))
    is_objector = before.verdict_of(tx.user_id, key.0, key.1) == :object
    (is_listed or is_objector) and likeness.resembles(Name(proposal.name), Name(street))
  })
}

// ## Decisions

pub fn decisions_are_registrars(before: State, after: State, tx: Tx) -> Bool {
  after.proposals.all_changes(before.proposals, (_, _, now) => {
    is_decided = now?.status == :approved or now?.status == :rejected
    not is_decided or (has_role(tx, :registrar) and now?.developer_id != tx.user_id)
  })
}

// This goes by the list as it is after the change, so it also stops one change from approving
// two similar names together.
pub fn approvals_have_consent(before: State, after: State) -> Bool {
  after.proposals.all_new_values(
    before.proposals,
    proposal => approved_in(proposal),
    area => area is not some(area_id) or approvals_may_stand_in(before, after, area_id),
  )
}

// Returns the proposal's area if it's approved.
fn approved_in(proposal: Proposal) -> Text? {
  if proposal.status is :approved { proposal.area_id } else { none }
}

// This reads the area's list once, however many names the change approves there.
fn approvals_may_stand_in(before: State, after: State, area_id: Text) -> Bool {
  list = AreaList(after, area_id)
  prove list.is_of(after)  // so `may_stand` means just what `is_cleared` says

  after.proposals.all_changes(before.proposals, (id, _, now) => {
    proposal = now else return true
    approved_in(proposal) != area_id or may_stand(after, list, id, proposal)
  })
}

// The brief's rule: among the area's other streets there's no duplicate, and each look-alike has
// consent for this very proposal.
pub spec fn is_cleared(db: State, id: Str, proposal: Proposal) -> Bool {
  every key: (Text, Text) {
    if key.0 == proposal.area_id { is_cleared_beside(db, id, proposal, key) }
  }
}

pub spec fn is_cleared_beside(db: State, id: Str, proposal: Proposal, key: (Text, Text)) -> Bool {
  street = db.streets.row(key) else return true
  (name, listed) = (Name(proposal.name), Name(street.name))
  has_consent = db.ruling(id, key.1) is :consented
  is_new = not likeness.is_duplicate(name, listed)
  key.1 == id or (is_new and (has_consent or not likeness.resembles(name, listed)))
}

fn may_stand(db: State, list: AreaList, id: Str, proposal: Proposal) -> Bool {
  proved require list.area_id == proposal.area_id
  claim if list.is_of(db) { result == is_cleared(db, id, proposal) }

  proof unfold list.is_of(db)
  name = Name(proposal.name)
  for done, street in list.streets {
    invariant every i in 0..done {
      key = (list.area_id, list.streets[i].id)
      if list.is_of(db) { is_cleared_beside(db, id, proposal, key) }
    }

    if street.id == id { continue }
    if likeness.is_duplicate(name, street.name) { return false }
    if likeness.resembles(name, street.name) and db.ruling(id, street.id) is not :consented {
      return false
    }
  }

  true
}

// This starts from the answers and not from the list, so no change to a list can hide an objection.
pub fn approvals_are_unopposed(before: State, after: State) -> Bool {
  after.proposals.all_changes(before.proposals, (id, _, now) => {
    proposal = now else return true
    proposal.status is not :approved or before.objections(id, proposal).is_empty()
  })
}

pub fn approvals_are_listed(before: State, after: State) -> Bool {
  has_street = after.proposals.all_changes(before.proposals, (id, _, now) => {
    proposal = now else return true
    proposal.status is not :approved
      or after.streets.get((proposal.area_id, id))?.name == proposal.name
  })

  has_approval = after.streets.all_changes(before.streets, (key, _, now) => {
    if now?.origin != :approved { return true }
    proposal = after.proposals.get(key.1) else return false
    proposal.status is :approved
      and proposal.area_id == key.0
      and before.proposals.get(key.1)?.status == :open
  })

  has_street and has_approval
}

// ## The lists

pub fn lists_are_registrars(before: State, after: State, tx: Tx) -> Bool {
  is_registrar = has_role(tx, :registrar)
  after.areas.all_changes(before.areas, (_, _, _) => is_registrar)
    and after.streets.all_changes(before.streets, (_, _, _) => is_registrar)
    and after.retirements.all_changes(before.retirements, (_, _, _) => is_registrar)
}

pub fn areas_stay(before: State, after: State) -> Bool {
  after.areas.all_changes(before.areas, (_, _, now) => now is not none)
}

pub fn streets_are_fixed(before: State, after: State) -> Bool {
  after.streets.all_changes(before.streets, (_, was, now) => was is none or now is none)
}

pub fn new_streets_are_distinct(before: State, after: State) -> Bool {
  after.streets.all_changes(
    before.streets,
    (key, was, _) => was is not none or has_own_name(after, key),
  )
}

// No other street in its area duplicates this one.
pub spec fn is_distinct(db: State, key: (Text, Text)) -> Bool {
  opaque

  street = db.streets.row(key) else return true
  every other: (Text, Text) {
    other == key or not db.is_called(other, key.0, Name(street.name))
  }
}

fn has_own_name(db: State, key: (Text, Text)) -> Bool {
  claim result == is_distinct(db, key)

  street = db.streets.get(key) else return true
  db.streets_called(key.0, Name(street.name)).all(((other, _)) => other == key)
}

// Otherwise the registrar could skip the dispatchers, by saying that a proposed street exists.
pub fn recorded_streets_are_unproposed(before: State, after: State) -> Bool {
  after.streets.all_changes(before.streets, (key, was, now) => {
    was is not none or now?.origin != :recorded or has_no_proposal(after, key)
  })
}

// No open proposal in its area duplicates this street.
pub spec fn is_unproposed(db: State, key: (Text, Text)) -> Bool {
  opaque

  street = db.streets.row(key) else return true
  every id: Text { not db.is_proposing(id, key.0, Name(street.name)) }
}

fn has_no_proposal(db: State, key: (Text, Text)) -> Bool {
  claim result == is_unproposed(db, key)

  street = db.streets.get(key) else return true
  db.open_proposals_of(key.0, Name(street.name)).is_empty()
}

pub fn retirements_are_recorded(before: State, after: State, tx: Tx) -> Bool {
  is_recorded = after.streets.all_changes(before.streets, (key, was, now) => {
    if now is not none { return true }
    after.retirements.get(key) is some(record)
      and record.name == was?.name
      and record.by == tx.user_id
  })

  is_recorded and after.retirements.all_old_rows(before.retirements, _ => false)
}

// Answers are saved by a street's id, so a street that took a retired one's would get its consents.
pub fn retired_streets_stay_retired(before: State, after: State) -> Bool {
  after.streets.all_changes(
    before.streets,
    (key, _, now) => now is none or not after.retirements.has(key),
  )
}

// ## History

pub fn history_only_grows(before: State, after: State) -> Bool {
  after.history.all_old_rows(before.history, _ => false)
}

pub fn steps_are_in_history(before: State, after: State) -> Bool {
  after.proposals.all_changes(before.proposals, (id, _, _) => has_new_event(before, after, id))
    and after.answers.all_changes(
      before.answers,
      (key, _, _) => has_new_event(before, after, key.0),
    )
}

fn has_new_event(before: State, after: State, id: Text) -> Bool {
  after.history.count_under(id) > before.history.count_under(id)
}

// A private row can be opened for its owner, so this is what keeps it from other developers.
pub fn private_rows_are_developers(before: State, after: State) -> Bool {
  has_own_plans = after.applications.all_changes(before.applications, (id, _, now) => {
    now is none or now?.owner == after.proposals.get(id)?.developer_id
  })

  has_own_history = after.history.all_changes(before.history, (key, _, now) => {
    now is none or now?.owner == after.proposals.get(key.0)?.developer_id
  })

  has_own_plans and has_own_history
}

// ## Submissions

pub fn submissions_are_developers(before: State, after: State, tx: Tx) -> Bool {
  after.submissions.all_changes(before.submissions, (_, was, now) => {
    was is none and has_role(tx, :developer) and now?.owner == tx.user_id
  })
}

pub fn choices_are_submitters(before: State, after: State) -> Bool {
  after.proposals.all_changes(before.proposals, (_, was, now) => {
    (none, some(proposal)) = (was, now) else return true
    choice = proposal.choice else return true
    after.submissions.get(choice.street.submission_id)?.owner == proposal.developer_id
  })
}

pub fn new_choices_join_the_queue(before: State, after: State) -> Bool {
  after.proposals.all_changes(before.proposals, (_, was, now) => {
    (none, some(proposal)) = (was, now) else return true
    choice = proposal.choice else return true
    before.choices_for(choice.street).all(((_, other)) => other.rank() < choice.rank)
      and after.approved_choice_for(choice.street) is none
      and after.open_choices_for(choice.street).size <= max_open_choices
  })
}

// A better choice that closes in the same change still counts as open, so it can't be passed over.
pub fn approvals_take_turns(before: State, after: State) -> Bool {
  after.proposals.all_changes(before.proposals, (id, _, now) => {
    proposal = now else return true
    choice = proposal.choice else return true
    if proposal.status is not :approved { return true }
    after.choices_for(choice.street).all(((other_id, other)) => {
      was_better = other.rank() < choice.rank and before.proposals.get(other_id)?.status == :open
      other_id == id or (other.status is not :approved and not was_better)
    })
  })
}

pub fn reserves_are_unanswered(before: State, after: State) -> Bool {
  after.answers.all_changes(before.answers, (key, _, _) => {
    before.proposals.get(key.0) is some(proposal) and not before.is_in_reserve(proposal)
  })
}

// Otherwise "not needed" would be a way for anyone to close any proposal.
pub fn approvals_release_reserves(before: State, after: State) -> Bool {
  after.proposals.all_changes(before.proposals, (_, _, now) => {
    proposal = now else return true
    choice = proposal.choice else return proposal.status is not :not_needed
    match proposal.status {
      :approved => after.open_choices_for(choice.street).is_empty()
      :not_needed => after.approved_choice_for(choice.street) is not none
      else => true
    }
  })
}
