// Approving a submission's ready names in one step.
part ready_names_proof

import calls
import server/backend { Tx }
import ./access
import ./area_list { AreaList }
import ./decisions
import ./names/likeness
import ./names/reading { Name }
import ./news_mail
import ./rules
import ./state { Choice, Note, Proposal, State }
import ./turns

pub data Skipped { name: Text, why: Text }

// Each listed name is in one of these lists, in the order that it was listed.
pub data Report { approved: List<Text>, skipped: List<Skipped> }

// `listed` has the ids of the names that the registrar was shown. One that can't be approved by now
// doesn't hold up the others.
export mutation approve(
  edit db: State,
  edit tx: Tx,
  id: Text,
  listed: List<Text>,
  note: Note,
) -> Report {
  // It approves no name that wasn't listed.
  claim every other: Text {
    if newly_approved(old db, db, other) is not none { listed.has(other) }
  }

  // Two similar names never slip through together.
  claim every a in listed {
    every b in listed {
      pair = (newly_approved(old db, db, a), newly_approved(old db, db, b))
      if a != b and pair is (some(x), some(y)) { not likeness.resembles(Name(x), Name(y)) }
    }
  }

  // It reports as approved just the names that it approved, and accounts for the rest.
  claim if succeeds {
    every name: Text {
      result.approved.has(name) == any other in listed { newly_approved(old db, db, other) == name }
    }
  }

  claim if succeeds { result.approved.size + result.skipped.size == listed.size }

  // Its only mail goes to the submission's developer, and has the names that it reports.
  claim news_mail.queue never called
  claim before news_mail.queue_digest(_, to, about, _) {
    about == id and (old db).submissions.row(id)?.owner == to
  }

  claim if succeeds {
    news_mail.queue_digest.calls.size == (if result.approved.is_empty() { 0 } else { 1 })
      and (result.approved.is_empty() or news_mail.queue_digest(names: result.approved) called)
  }

  developer_id = access.developer_to_decide_for(db, tx, id)
  (passing, skipped) = sift(db, tx, listed_choices(db, id, listed))
  grant_all(edit db, edit tx, passing, note)

  approved = passing.map(((_, choice)) => Text(choice.name))
  if not approved.is_empty() { news_mail.queue_digest(edit tx, developer_id, id, approved) }
  Report { approved, skipped }
}

// Returns the proposal's name if it was approved between these two states.
spec fn newly_approved(before: State, after: State, id: Text) -> Text? {
  now = try after.proposals.row(id)
  if now.status is :approved and before.proposals.row(id)?.status != :approved {
    now.name
  } else {
    none
  }
}

// Refuses any list that this submission's page couldn't have shown. That has at most one choice for
// each planned street, in their order.
fn listed_choices(db: State, id: Str, listed: [Text]) -> List<(Text, Proposal)> {
  claim if succeeds { are_for_different_streets(db, result) }
  claim if succeeds {
    result.size == listed.size and every it in result { listed.has(it.0) }
  }

  refusal = calls.invalid("That isn't a list of this submission's names.")
  var choices = List<(Text, Proposal)>(), last_at = -1
  for done, choice_id in listed {
    invariant are_for_different_streets(db, choices)
    invariant choices.size == done
    invariant every it in choices {
      listed.has(it.0) and it.1.choice is some(choice) and choice.street.at <= last_at
    }

    proposal = db.proposals.get(choice_id) else fail refusal
    street = proposal.choice?.street else fail refusal
    if street.submission_id != id or street.at <= last_at { fail refusal }
    last_at = street.at
    choices.push((choice_id, proposal))
  }

  choices
}

// Separates the choices that can be approved, one after the other, from those that can't.
fn sift(db: State, tx: Tx, choices: [(Text, Proposal)]) -> (List<(Text, Proposal)>, List<Skipped>) {
  proved require every it in choices { db.proposals.row(it.0) == it.1 }
  claim result.0.size + result.1.size == choices.size
  claim every it in result.0 { choices.has(it) and may_pass(db, tx.user_id, it.0, it.1) }
  claim are_unlike(result.0)

  [(_, first), ..] = choices else return ([], [])
  list = AreaList(db, first.area_id)
  var passing = List<(Text, Proposal)>(), skipped = List<Skipped>()
  for done, (id, choice) in choices {
    invariant passing.size + skipped.size == done
    invariant every it in passing { choices.has(it) and may_pass(db, tx.user_id, it.0, it.1) }
    invariant are_unlike(passing)

    if choice.area_id != list.area_id { panic("a submission's names are all in its area") }
    match obstacle(db, tx, list, id, choice) else rival(choice, passing) {
      none => passing.push((id, choice))
      some(why) => skipped.push(Skipped { name: choice.name, why })
    }
  }

  (passing, skipped)
}

// Says why this name couldn't be approved alone.
fn obstacle(db: State, tx: Tx, list: AreaList, id: Str, choice: Proposal) -> Text? {
  proved require db.proposals.row(id) == choice
    and list.is_of(db)
    and list.area_id == choice.area_id
  claim if result is none { may_pass(db, tx.user_id, id, choice) }

  _ = access.proposal_to(db, tx, id, :decide) catch refusal { return refusal.message }
  decisions.check_is_ready(db, list, id, choice) catch refusal { return refusal.message }
  none
}

// Says why it can't be approved after these. They aren't streets yet, so no dispatcher can have
// consented to a clash with one.
fn rival(choice: Proposal, earlier: [(Text, Proposal)]) -> Text? {
  claim (result is none)
    == every it in earlier { not likeness.resembles(Name(choice.name), Name(it.1.name)) }

  name = Name(choice.name)
  (_, other) = try earlier.first_where(it => likeness.resembles(name, Name(it.1.name)))
  decisions.lacks_consent(choice.name, other.name).message
}

fn grant_all(edit db: State, edit tx: Tx, passing: [(Text, Proposal)], note: Note) {
  proved require are_for_different_streets(db, passing) and are_unlike(passing)
  proved require every it in passing { may_pass(db, tx.user_id, it.0, it.1) }
  claim are_granted(old db, db, passing)
  claim are_sound(old db, db)

  for done, (id, choice) in passing {
    invariant are_granted(old db, db, passing[..done])

    spec was = db
    decisions.grant(edit db, edit tx, id, choice, note)
    proof grant_one_more(old db, was, db, passing, done)
  }

  proof granting_is_sound(old db, db, old tx.user_id, passing)
}
