// Approving a submission's ready names in one step.
import calls
import server/backend { Tx }
import ./access
import ./area_list { AreaList }
import ./decisions
import ./names/likeness
import ./names/reading { Name }
import ./news_mail
import ./state { Note, Proposal, State }

pub data Skipped { name: Text, why: Text }

// Each listed name is in one of these lists, in the order that it was listed.
pub data Report { approved: List<Text>, skipped: List<Skipped> }

// `listed` has the ids of the names that the registrar was shown. One that can't be approved by now
// doesn't hold up the others.
export mutation approve(
  edit db: State,
  edit tx: Tx,
  id: Text,
  listed: List<Text>,
  note: Note,
) -> Report {
  developer_id = access.developer_to_decide_for(db, tx, id)
  (passing, skipped) = sift(db, tx, listed_choices(db, id, listed))
  for (choice_id, choice) in passing { decisions.grant(edit db, edit tx, choice_id, choice, note) }

  approved = passing.map(((_, choice)) => Text(choice.name))
  if not approved.is_empty() { news_mail.queue_digest(edit tx, developer_id, id, approved) }
  Report { approved, skipped }
}

// Refuses any list that this submission's page couldn't have shown. That has at most one choice for
// each planned street, in their order.
fn listed_choices(db: State, id: Str, listed: [Text]) -> List<(Text, Proposal)> {
  refusal = calls.invalid("That isn't a list of this submission's names.")
  var choices = List<(Text, Proposal)>(), last_at = -1
  for choice_id in listed {
    proposal = db.proposals.get(choice_id) else fail refusal
    street = proposal.choice?.street else fail refusal
    if street.submission_id != id or street.at <= last_at { fail refusal }
    last_at = street.at
    choices.push((choice_id, proposal))
  }

  choices
}

// Parts the choices that can be approved, one after the other, from those that can't.
fn sift(db: State, tx: Tx, choices: [(Text, Proposal)]) -> (List<(Text, Proposal)>, List<Skipped>) {
  [(_, first), ..] = choices else return ([], [])
  list = AreaList(db, first.area_id)
  var passing = List<(Text, Proposal)>(), skipped = List<Skipped>()
  for (id, choice) in choices {
    match obstacle(db, tx, list, id, passing) {
      none => passing.push((id, choice))
      some(why) => skipped.push(Skipped { name: choice.name, why })
    }
  }

  (passing, skipped)
}

// Says why this name couldn't be approved once the earlier ones had been.
fn obstacle(db: State, tx: Tx, list: AreaList, id: Str, earlier: [(Text, Proposal)]) -> Text? {
  proposal = access.proposal_to(db, tx, id, :decide) catch refusal { return refusal.message }
  decisions.check_is_ready(db, list, id, proposal) catch refusal { return refusal.message }

  // An earlier name isn't a street yet, so no dispatcher can have consented to a clash with it.
  name = Name(proposal.name)
  (_, rival) = try earlier.first_where(((_, other)) => likeness.resembles(name, Name(other.name)))
  decisions.lacks_consent(proposal.name, rival.name).message
}
