// The harms that the app is there to prevent, stated apart from the rules that prevent them.
// Nothing calls these, but `stet prove` proves them.
import calls { Seen }
import server/backend { Tx, User }
import ./decisions { Docket }
import ./names/likeness
import ./names/reading { Name }
import ./state { Proposal, State }
import ./streets

// Takes any two similar proposals in one area, about which no dispatcher has said anything, and
// tries to approve one after the other. That never works.
pub fn rivals_never_both_pass(
  user: User,
  edit db: State,
  edit tx: Tx,
  first: Seen<Docket>,
  second: Seen<Docket>,
) -> Bool fails nothing {
  claim result

  earlier = db.proposals.get(first.value.id) else return true
  later = db.proposals.get(second.value.id) else return true
  are_rivals =
    earlier.area_id == later.area_id and likeness.resembles(Name(later.name), Name(earlier.name))
  if not are_rivals or db.answers.has((second.value.id, first.value.id)) { return true }

  decisions.approve(user, edit db, edit tx, first, "") catch _ { return true }
  decisions.approve(user, edit db, edit tx, second, "") catch _ { return true }
  false
}

// Takes any clash to which a dispatcher has objected, retires its street, and tries to approve the
// name. That never works.
pub fn retiring_undoes_no_objection(
  user: User,
  edit db: State,
  edit tx: Tx,
  seen: Seen<Docket>,
  street_id: Text,
  dispatcher_id: Text,
) -> Bool fails nothing {
  claim result

  proposal = db.proposals.get(seen.value.id) else return true
  street = db.streets.get((proposal.area_id, street_id)) else return true
  given = db.answers.get((seen.value.id, street_id)) else return true
  is_clash = likeness.resembles(Name(proposal.name), Name(street.name))
  if not is_clash or given.verdicts.get(dispatcher_id) != :object { return true }

  streets.retire(edit db, edit tx, proposal.area_id, street_id, "Gone") catch _ { return true }
  decisions.approve(user, edit db, edit tx, seen, "") catch _ { return true }
  false
}

// Takes any two choices for one planned street, of which the first has been approved, and tries to
// approve the second. That never works, whatever has become of the first one's street.
pub fn no_street_is_named_twice(
  user: User,
  edit db: State,
  edit tx: Tx,
  first_id: Text,
  second: Seen<Docket>,
) -> Bool fails nothing {
  claim result

  (earlier, _) = choices_for_one_street(db, first_id, second.value.id) else return true
  if earlier.status is not :approved { return true }

  decisions.approve(user, edit db, edit tx, second, "") catch _ { return true }
  false
}

// Takes any two choices for one planned street, of which the better is open, and tries to approve
// the other. That never works.
pub fn no_better_choice_is_passed_over(
  user: User,
  edit db: State,
  edit tx: Tx,
  better_id: Text,
  seen: Seen<Docket>,
) -> Bool fails nothing {
  claim result

  (better, worse) = choices_for_one_street(db, better_id, seen.value.id) else return true
  (some(ahead), some(behind)) = (better.choice, worse.choice) else return true
  if better.status is not :open or ahead.rank >= behind.rank { return true }

  decisions.approve(user, edit db, edit tx, seen, "") catch _ { return true }
  false
}

fn choices_for_one_street(db: State, first_id: Str, second_id: Str) -> (Proposal, Proposal)? {
  (first, second) = (try db.proposals.get(first_id), try db.proposals.get(second_id))
  if (try first.choice).street == (try second.choice).street { (first, second) } else { none }
}
