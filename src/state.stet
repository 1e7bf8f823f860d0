// What the server saves. Rows are held in memory, and each change is synced to a log on disk before
// the reply is sent.
part state_indexes, state_lookups, state_rules

import unicode
import server/members
import server/private_rows { Private }
import server/saved_state
import server/store
import /share/sign_text
import ./names/likeness
import ./names/reading { Name }
import ./roles { Role }
import ./rules

// A form shows the message that follows each `where`.
pub type UserName = Text
  where not it.is_blank() and it.char_count() <= 100, "Enter a name of up to 100 characters."

pub type AreaName = Text
  where not it.is_blank() and it.char_count() <= 60, "Enter a name of up to 60 characters."

pub type StreetName = Text
  where sign_text.is_well_formed(it), "Enter a name of up to 60 Latin letters, digits and spaces."

pub type Remark = Text
  where not it.is_blank() and it.char_count() <= 1_000,
    "Write something, in up to 1,000 characters."

pub type Note = Text where it.char_count() <= 1_000, "Keep it to 1,000 characters."

pub type Label = Text
  where not it.is_blank() and it.char_count() <= 200, "Fill this in, with up to 200 characters."

pub data Area { name: AreaName }

// A street either existed already and was recorded by the registrar, or began as a proposal.
pub type Origin = recorded | approved

pub data Street { name: StreetName, origin: Origin, added_by: Text, added_at: Moment }

pub data Retirement { name: StreetName, reason: Remark, by: Text, at: Moment }

pub type Status = open | approved | rejected | withdrawn | not_needed

// The plans for a whole development. It has a location for each planned street.
pub data Submission {
  area_id: Text,
  development: Label,
  locations: List<Label>,
  submitted_at: Moment,
}

// `at` is a position in the submission's locations.
pub data PlannedStreet { submission_id: Text, at: Int }

// A proposal's place in a submission. A planned street's best choice has rank 1.
pub data Choice { street: PlannedStreet, rank: Int }

// The part of a proposal that other names are checked against.
pub data Proposal {
  area_id: Text,
  name: StreetName,
  developer_id: Text,
  proposed_at: Moment,
  status: Status = :open,
  choice: Choice? = none,  // none if it was proposed alone
}

pub fn Proposal.is_for(self, street: PlannedStreet) -> Bool { @choice?.street == street }
pub fn Proposal.rank(self) -> Int { @choice?.rank else 1 }

// A developer's plans, which their competitors mustn't see.
pub data Application { development: Label, location: Label, meaning: Note }

pub type Verdict = consent | object

// What the dispatchers have said about one clash, by their ids. Their reasons are in the history.
pub data Answers { verdicts: Map<Text, Verdict> = Map() }

// What those answers come to.
pub type Ruling = unanswered | objected | consented

pub type Deed =
  | set_status(Status)
  | answered(street_id: Text, street: Text, verdict: Verdict)
  | commented
  | became_current

pub data Event { deed: Deed, note: Note, by: Text, at: Moment }

pub type State {
  // By user id. Show these to others, and not email addresses.
  pub names: store.Table<Text, UserName> = store.Table(),
  pub areas: store.Table<Text, Area, store.InMemory, AreaIndexes> = store.Table(),

  // By the area's id and the street's.
  pub streets: store.Table<(Text, Text), Street, store.InMemory, StreetIndexes> = store.Table(),
  pub retirements: store.Table<(Text, Text), Retirement> = store.Table(),

  // By the proposal's id. A private row's owner is the proposal's developer.
  pub proposals: store.Table<Text, Proposal, store.InMemory, ProposalIndexes> = store.Table(),
  pub applications: store.Table<Text, Private<Application>> = store.Table(),
  pub history: store.Table<(Text, Text), Private<Event>> = store.Table(),  // and the event's
  pub answers: store.Table<(Text, Text), Answers> = store.Table(),         // and the street's

  // By id. The owner is its developer.
  pub submissions: store.Table<Text, Private<Submission>, store.InMemory, SubmissionIndexes> =
    store.Table(),
}

pub State is store.Tables

pub const database = saved_state.Database<State>.new()

// Users sign in with an email address that they've shown is theirs. Their session is in a cookie.
pub const store_options: saved_state.Options = saved_state.Options {
  members: members.Options {
    token_transport: :cookie,
    names: :confirmed_emails,
    // So that a registrar who leaves can be removed by another.
    top_role: Role.registrar.rank(),
  },
}
