// Who may see and do what. Queries and mutations ask these functions, and don't test the user
// themselves.
import calls
import server/backend { User }
import server/private_rows { Private }
import ./roles { Role }
import ./state { Application, Area, Proposal, State }

pub table Action | role: Role | refusal: Str {
  keep_lists     | :registrar | "Only a registrar can change the areas and their streets."
  propose        | :developer | "Only a developer can propose a name."
}

// A mutation passes `tx.role` as the rank, since that's the one that `State.rules` goes by.
pub fn permit(rank: Int, action: Action) {
  if not may(rank, action) { fail calls.forbidden(action.refusal) }
}

pub fn may(rank: Int, action: Action) -> Bool { roles.with_rank(rank) == action.role }

// Everyone who is signed in may read the areas.
pub fn area(db: State, id: Str) -> Area {
  db.areas.get(id) else fail calls.not_found("There's no such dispatch area.")
}

// ## Reading proposals

fn is_official(rank: Int) -> Bool { roles.with_rank(rank) is not :developer }

// Returns none if the row is another developer's.
pub fn unseal<T>(user: User, stored: Private<T>) -> read T? {
  from stored

  claim (result is not none)
    == (stored.owner == user.id
      or user.role == Role.dispatcher.rank()
      or user.role == Role.registrar.rank())

  stored.read(private_rows.read_as(if is_official(user.role) { stored.owner } else { user.id }))
}

// Returns the proposals that the user may read, with their ids, oldest first.
pub fn proposals(db: State, user: User) -> List<(Text, Proposal)> {
  if is_official(user.role) { return db.proposals.all().to_list() }
  db.proposals.all_with_key(it => it.developer, user.id).to_list()
}

pub fn application(db: State, user: User, id: Str) -> Application {
  stored = db.applications.get(id) else fail no_such_proposal()
  unseal(user, stored) else fail no_such_proposal()
}

fn no_such_proposal() -> calls.CallError { calls.not_found("There's no such proposal.") }
