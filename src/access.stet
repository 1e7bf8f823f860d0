// Who may see and do what. Queries and mutations ask these functions, and don't test the user
// themselves.
import calls
import server/backend { Tx, User }
import server/private_rows { Private }
import ./names/reading { Name }
import ./roles { Role }
import ./state { Application, Area, Event, Proposal, State, Street, StreetName, Submission }

pub table Action | role: Role | refusal: Str {
  keep_lists     | :registrar | "Only a registrar can change the areas and their streets."
  keep_accounts  | :registrar | "Only a registrar can change someone else's account."
  propose        | :developer | "Only a developer can propose a name."
}

// A mutation passes `tx.role` as the rank, since that's the one that `State.rules` goes by.
pub fn permit(rank: Int, action: Action) {
  if roles.with_rank(rank) != action.role { fail calls.forbidden(action.refusal) }
}

// Everyone who is signed in may read the areas.
pub fn area(db: State, id: Str) -> Area {
  db.areas.get(id) else fail calls.not_found("There's no such dispatch area.")
}

// Whether the user may know who listed this street, and at what time of day. Streets that were
// approved together share both, which would show that they came from one submission.
pub fn may_trace(user: User, street: Street) -> Bool {
  street.origin is :recorded or is_official(user.role)
}

// ## Reading proposals

pub fn is_official(rank: Int) -> Bool { roles.with_rank(rank) is not :developer }

// Whether the user may know about this developer's proposals.
pub spec fn may_read(user: User, developer_id: Str) -> Bool {
  developer_id == user.id
    or user.role == Role.dispatcher.rank()
    or user.role == Role.registrar.rank()
}

pub spec fn may_read_proposal(db: State, user: User, id: Str) -> Bool {
  db.proposals.row(id) is some(saved) and may_read(user, saved.developer_id)
}

// Returns none if the row is another developer's.
pub fn unseal<T>(user: User, stored: Private<T>) -> read T? {
  from stored

  claim (result is not none) == may_read(user, stored.owner)

  stored.read(private_rows.read_as(if is_official(user.role) { stored.owner } else { user.id }))
}

// Returns the proposals that the user may read, with their ids, oldest first.
pub fn proposals(db: State, user: User) -> List<(Text, Proposal)> {
  claim every found in result { may_read_proposal(db, user, found.0) }

  if is_official(user.role) { return db.oldest_first(db.proposals.all().to_list()) }
  db.oldest_first(db.proposals.all_with_key(it => it.developer, user.id).to_list())
}

// Returns those of them that are for this very name in this area.
pub fn proposals_of(db: State, user: User, area_id: Str, name: Name) -> List<(Text, Proposal)> {
  claim every found in result { may_read_proposal(db, user, found.0) }

  // A proposal is filed under each of its name's keys.
  ids = name.keys.flat_map(key => db.proposals.all_with_key(it => it.name, (area_id, key)).keys())
  found = Set.of(ids).keys().filter_map(id => {
    saved = db.proposals.get(id) else panic("it's in the index")
    if is_official(user.role) or saved.developer_id == user.id { (id, saved) } else { none }
  })

  db.oldest_first(found)
}

pub fn proposal(db: State, user: User, id: Str) -> Proposal { readable(db, user.id, user.role, id) }

fn readable(db: State, user_id: Str, rank: Int, id: Str) -> Proposal {
  saved = db.proposals.get(id) else fail no_such_proposal()
  if saved.developer_id != user_id and not is_official(rank) { fail no_such_proposal() }
  saved
}

pub fn events(db: State, user: User, id: Str) -> List<Event> {
  db.history.all().under(id).values().filter_map(stored => copy unseal(user, stored))
}

pub fn last_event(db: State, user: User, id: Str) -> Event? {
  latest = db.history.all().under(id).reversed().limit(1).values()
  copy unseal(user, try latest.first())
}

pub fn application(db: State, user: User, id: Str) -> Application {
  stored = db.applications.get(id) else fail no_such_proposal()
  unseal(user, stored) else fail no_such_proposal()
}

fn no_such_proposal() -> calls.CallError { calls.not_found("There's no such proposal.") }

// ## Reading submissions

pub spec fn may_read_submission(db: State, user: User, id: Str) -> Bool {
  db.submissions.row(id) is some(stored) and may_read(user, stored.owner)
}

// Returns those that the user may read, oldest first.
pub fn submission_ids(db: State, user: User) -> List<Text> {
  if is_official(user.role) { return db.submissions.all().keys() }
  db.submissions.all_with_key(it => it.developer, user.id).keys()
}

// Returns its developer's id too.
pub fn submission(db: State, user: User, id: Str) -> (Text, Submission) {
  claim if succeeds { may_read_submission(db, user, id) }

  stored = db.submissions.get(id) else fail no_such_submission()
  (stored.owner, unseal(user, stored) else fail no_such_submission())
}

// Whether someone who can read this developer's submission may add choices to it.
pub fn may_add_choices(user_id: Str, rank: Int, developer_id: Str) -> Bool {
  not is_official(rank) and developer_id == user_id
}

pub fn submission_to_add_to(db: State, user: User, tx: Tx, id: Str) -> Submission {
  (developer_id, found) = submission(db, user, id)
  if not may_add_choices(tx.user_id, tx.role, developer_id) {
    fail calls.forbidden("Only a developer can add a choice, to a submission of their own.")
  }

  found
}

// Whether they may approve this developer's names.
pub fn may_decide(user: User, developer_id: Str) -> Bool {
  refusal(:decide, roles.with_rank(user.role), developer_id == user.id) is none
}

// Returns the id of a submission's developer, if the caller may approve its names.
pub fn developer_to_decide_for(db: State, tx: Tx, id: Str) -> Text {
  developer_id = db.submissions.get(id)?.owner else fail no_such_submission()
  is_own = developer_id == tx.user_id
  if not is_own and not is_official(tx.role) { fail no_such_submission() }
  if refusal(:decide, roles.with_rank(tx.role), is_own) is some(why) { fail calls.forbidden(why) }
  developer_id
}

fn no_such_submission() -> calls.CallError { calls.not_found("There's no such submission.") }

// ## Acting on a proposal

pub type Step = comment | withdraw | answer | decide

// Says why someone who can read a proposal may not take a step. The first row that matches wins.
table refusal(step: Step, role: Role, is_own: Bool) -> Str? {
  :comment  | _                         | _     => none
  :withdraw | _                         | true  => none
  :withdraw | _                         | false => "Only its developer can withdraw a proposal."
  :answer   | :developer or :registrar  | _     => "Only a dispatcher can answer a clash."
  :decide   | :developer or :dispatcher | _     => "Only a registrar can approve or reject a name."
  _         | _                         | true  => "This is your own proposal, so a colleague has to do that."
  _         | _                         | false => none
}

// The page offers just these, so it has no button that the server would forbid.
pub fn allowed_steps(db: State, user: User, saved: Proposal) -> List<Step> {
  if saved.status is not :open { return [] }
  Step.all.filter(step => {
    refusal(step, roles.with_rank(user.role), saved.developer_id == user.id) is none
      and not (step is :answer and db.is_in_reserve(saved))
  })
}

// Returns the proposal if it's open, and the caller may take this step.
pub fn proposal_to(db: State, tx: Tx, id: Str, step: Step) -> Proposal {
  saved = readable(db, tx.user_id, tx.role, id)
  is_own = saved.developer_id == tx.user_id
  if refusal(step, roles.with_rank(tx.role), is_own) is some(why) { fail calls.forbidden(why) }
  if saved.status is :not_needed { fail calls.invalid("{saved.name} is no longer needed.") }
  if saved.status is not :open {
    fail calls.invalid("{saved.name} has already been {saved.status.name}.")
  }

  saved
}

// A reserve can't be answered or approved.
pub fn check_is_current(db: State, saved: Proposal) {
  if db.is_in_reserve(saved) {
    fail calls.invalid("{saved.name} is in reserve, since a better choice is still open.")
  }
}

// Returns the street's name. Once it's retired, only a dispatcher who objects may still answer.
pub fn street_to_answer(db: State, tx: Tx, id: Str, saved: Proposal, street_id: Str) -> StreetName {
  is_listed = db.streets.has((saved.area_id, street_id))
  is_objector = db.verdict_of(tx.user_id, id, street_id) == :object
  if db.street_name(saved.area_id, street_id) is some(name) and (is_listed or is_objector) {
    return name
  }

  fail calls.invalid("That street is no longer on this area's list.")
}
