// Proposing a name, and listing the proposals that someone may read.
import calls
import server/backend { Tx, User }
import server/private_rows { Private }
import ./access
import ./account
import ./clashes { Clash, Finder }
import ./history
import ./names/reading { Name }
import ./rules
import ./stages { Stage }
import ./state { Application, Choice, Proposal, State, StreetName }

pub data Plans { development: state.Label, location: state.Label, meaning: state.Note }

export mutation propose(
  edit db: State,
  edit tx: Tx,
  area_id: Text,
  name: StreetName,
  plans: Plans,
) -> Text {
  access.permit(tx.role, :propose)
  _ = access.area(db, area_id)
  add(edit db, edit tx, area_id, name, plans, none)
}

// Refuses a developer who has no room for this many more proposals.
pub fn check_limit(db: State, tx: Tx, wanted: Int) {
  count = db.current_proposal_count(tx.user_id, tx.now)
  if count + wanted <= state.max_current_proposals { return }
  these = if wanted == 1 { Text("this one has") } else { "these {wanted} have" }
  fail calls.invalid(
    "You have {count} proposals that are open or were made in the past day, so {these} to wait."
  )
}

// No proposal has changed, and each new one is open, is this developer's and has a history.
pub spec fn only_proposes(before: State, after: State, developer_id: Str) -> Bool {
  every id: Text {
    growth = after.history.count_in(:under(id)) - before.history.count_in(:under(id))
    if before.proposals.row(id) is none and after.proposals.row(id) is some(new) {
      new.status is :open and new.developer_id == developer_id and growth > 0
    } else {
      after.proposals.row(id) == before.proposals.row(id) and growth >= 0
    }
  }
}

// Every proposal is made here, whether it stands alone or is a choice in a submission.
pub fn add(
  edit db: State,
  edit tx: Tx,
  area_id: Str,
  name: StreetName,
  plans: Plans,
  choice: Choice?,
) -> Text {
  claim if succeeds { only_proposes(old db, db, tx.user_id) }
  claim if succeeds {
    every id: Text {
      was = (old db).proposals.row(id)
      if was is none or (was?.status == :open and rules.is_sole_holder(old db, id)) {
        rules.is_sole_holder(db, id)
      }
    }
  }

  claim if succeeds {
    every id: Text {
      if (old db).proposals.row(id) is none or rules.is_unlisted(old db, id) {
        rules.is_unlisted(db, id)
      }
    }
  }

  if db.duplicate_of(area_id, Name(name)) is some(refusal) { fail calls.invalid(refusal) }
  check_limit(db, tx, 1)

  id = undated_id(edit tx)
  proposal = Proposal { area_id, name, developer_id: tx.user_id, proposed_at: tx.now, choice }
  db.proposals.insert(id, proposal)
  Plans { development, location, meaning } = plans
  db.applications.insert(id, Private(tx.user_id, Application { development, location, meaning }))
  history.add(edit db, edit tx, id, proposal, :set_status(:open), "")
  if choice is not none and not db.is_in_reserve(proposal) {
    history.add(edit db, edit tx, id, proposal, :became_current, "")
  }

  id
}

// An approved street takes its proposal's id, and every developer is sent that. An ordinary id
// begins with its time, which would show which streets were submitted together.
fn undated_id(edit tx: Tx) -> Text {
  (first, second) = (tx.new_id(), tx.new_id())
  first[16..] + second[16..]
}

pub data Summary {
  key id: Text,
  name: Text,
  area_id: Text,
  area: Text,
  developer: Text,
  development: Text,
  proposed_at: Moment,
  updated_at: Moment,
  stage: Stage,
  clash_count: Int,
  consent_count: Int,
  retired_objections: List<Text>,  // the retired streets that still hold it up
}

pub fn Summary.new(db: State, user: User, id: Str, proposal: Proposal, found: [Clash]) -> Summary {
  is_duplicate = found.any(clash => clash.likeness?.reason == :duplicate and not clash.is_retired)
  Summary {
    id,
    name: proposal.name,
    area_id: proposal.area_id,
    area: access.area(db, proposal.area_id).name,
    developer: account.name_of(db, proposal.developer_id),
    development: access.application(db, user, id).development,
    proposed_at: proposal.proposed_at,
    updated_at: access.last_event(db, user, id)?.at else proposal.proposed_at,
    stage: stages.stage_of(
      proposal.status,
      found.map(clash => clash.ruling),
      is_duplicate,
      db.is_in_reserve(proposal),
    ),
    clash_count: found.size,
    consent_count: found.count(clash => clash.ruling is :consented),
    retired_objections: found
      .filter(clash => clash.is_retired and proposal.status is :open)
      .map(clash => clash.street),
  }
}

// The oldest comes first.
export query list(user: User, db: State) -> List<Summary> {
  claim before private_rows.read_as(owner) { access.may_read(user, owner) }
  claim if succeeds {
    every summary in result { access.may_read_proposal(db, user, summary.id) }
  }

  var finder = Finder()
  access.proposals(db, user).map(((id, proposal)) => {
    Summary(db, user, id, proposal, finder.clashes(db, user, id, proposal))
  })
}
