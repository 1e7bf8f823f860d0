// What the server saves, and the rules that it follows. Rows are held in memory, and each change is
// synced to a log on disk before the reply is sent.
import unicode
import server/members
import server/private_rows { Private }
import server/saved_state
import server/store
import /share/sign_text
import ./names/likeness
import ./names/reading { Name }
import ./roles { Role }
import ./rules

// A form shows the message that follows each `where`.
pub type UserName = Text
  where not it.is_blank() and it.char_count() <= 100, "Enter a name of up to 100 characters."

pub type AreaName = Text
  where not it.is_blank() and it.char_count() <= 60, "Enter a name of up to 60 characters."

pub type StreetName = Text
  where sign_text.is_well_formed(it), "Enter a name of up to 60 Latin letters, digits and spaces."

pub type Remark = Text
  where not it.is_blank() and it.char_count() <= 1_000,
    "Write something, in up to 1,000 characters."

pub type Note = Text where it.char_count() <= 1_000, "Keep it to 1,000 characters."

pub type Label = Text
  where not it.is_blank() and it.char_count() <= 200, "Fill this in, with up to 200 characters."

pub data Area { name: AreaName }
pub data AreaIndexes { name: store.Index<Text> }

pub AreaIndexes is store.Indexes<Text, Area> {
  fn add_keys(edit self, _id: Text, area: Area) { @name.add_unique(unicode.name_key(area.name)) }
}

// A street either existed already and was recorded by the registrar, or began as a proposal.
pub type Origin = recorded | approved

pub data Street { name: StreetName, origin: Origin, added_by: Text, added_at: Moment }
pub data StreetIndexes { name: store.Index<(Text, Text)> }

// A name's key isn't unique in an index, since names that were saved as different may now be read
// as the same, and the server still has to start. `State.rules` keeps out any new duplicate.
pub StreetIndexes is store.Indexes<(Text, Text), Street> {
  fn add_keys(edit self, key: (Text, Text), street: Street) {
    claim every entry: (Text, Text) {
      @name.has(entry) == ((old @name).has(entry) or is_entry_for(entry, key.0, Name(street.name)))
    }

    file_under_keys(edit @name, key.0, Name(street.name))
  }
}

spec fn is_entry_for(entry: (Text, Text), area_id: Str, name: Name) -> Bool {
  entry.0 == area_id and name.keys.has(entry.1)
}

fn file_under_keys(edit index: store.Index<(Text, Text)>, area_id: Text, name: Name) {
  claim every entry: (Text, Text) {
    index.has(entry) == ((old index).has(entry) or is_entry_for(entry, area_id, name))
  }

  for done, key in name.keys {
    invariant every entry: (Text, Text) {
      is_added = entry.0 == area_id and name.keys[..done].has(entry.1)
      index.has(entry) == ((old index).has(entry) or is_added)
    }

    index.add((area_id, key))
  }
}

pub data Retirement { name: StreetName, reason: Remark, by: Text, at: Moment }

pub type Status = open | approved | rejected | withdrawn | not_needed

// The plans for a whole development. It has a location for each planned street.
pub data Submission {
  area_id: Text,
  development: Label,
  locations: List<Label>,
  submitted_at: Moment,
}

pub data SubmissionIndexes { developer: store.Index<Text> }

pub SubmissionIndexes is store.Indexes<Text, Private<Submission>> {
  fn add_keys(edit self, _id: Text, submission: Private<Submission>) {
    @developer.add(submission.owner)
  }
}

// `at` is a position in the submission's locations.
pub data PlannedStreet { submission_id: Text, at: Int }

// A proposal's place in a submission. A planned street's best choice has rank 1.
pub data Choice { street: PlannedStreet, rank: Int }

// The part of a proposal that other names are checked against.
pub data Proposal {
  area_id: Text,
  name: StreetName,
  developer_id: Text,
  proposed_at: Moment,
  status: Status = :open,
  choice: Choice? = none,  // none if it was proposed alone
}

pub fn Proposal.is_for(self, street: PlannedStreet) -> Bool { @choice?.street == street }
pub fn Proposal.rank(self) -> Int { @choice?.rank else 1 }

pub data ProposalIndexes {
  developer: store.Index<Text>,
  name: store.Index<(Text, Text)>,
  open_in: store.Index<Text>,
  open_name: store.Index<(Text, Text)>,
  planned_street: store.Index<(Text, Int)>,
}

pub ProposalIndexes is store.Indexes<Text, Proposal> {
  fn add_keys(edit self, _id: Text, proposal: Proposal) {
    claim every id: Text {
      @developer.has(id) == ((old @developer).has(id) or id == proposal.developer_id)
    }

    claim every entry: (Text, Text) {
      is_added =
        proposal.status is :open and is_entry_for(entry, proposal.area_id, Name(proposal.name))
      @open_name.has(entry) == ((old @open_name).has(entry) or is_added)
    }

    claim every entry: (Text, Int) {
      is_added = proposal.is_for(PlannedStreet { submission_id: entry.0, at: entry.1 })
      @planned_street.has(entry) == ((old @planned_street).has(entry) or is_added)
    }

    name = Name(proposal.name)
    @developer.add(proposal.developer_id)
    if proposal.choice?.street is some(street) {
      @planned_street.add((street.submission_id, street.at))
    }

    file_under_keys(edit @name, proposal.area_id, name)
    if proposal.status is not :open { return }
    @open_in.add(proposal.area_id)
    file_under_keys(edit @open_name, proposal.area_id, name)
  }
}

// A developer's plans, which their competitors mustn't see.
pub data Application { development: Label, location: Label, meaning: Note }

pub type Verdict = consent | object

// What the dispatchers have said about one clash, by their ids. Their reasons are in the history.
pub data Answers { verdicts: Map<Text, Verdict> = Map() }

// What those answers come to.
pub type Ruling = unanswered | objected | consented

pub type Deed =
  | set_status(Status)
  | answered(street_id: Text, street: Text, verdict: Verdict)
  | commented
  | became_current

pub data Event { deed: Deed, note: Note, by: Text, at: Moment }

pub type State {
  // By user id. Show these to others, and not email addresses.
  pub names: store.Table<Text, UserName> = store.Table(),
  pub areas: store.Table<Text, Area, store.InMemory, AreaIndexes> = store.Table(),

  // By the area's id and the street's.
  pub streets: store.Table<(Text, Text), Street, store.InMemory, StreetIndexes> = store.Table(),
  pub retirements: store.Table<(Text, Text), Retirement> = store.Table(),

  // By the proposal's id. A private row's owner is the proposal's developer.
  pub proposals: store.Table<Text, Proposal, store.InMemory, ProposalIndexes> = store.Table(),
  pub applications: store.Table<Text, Private<Application>> = store.Table(),
  pub history: store.Table<(Text, Text), Private<Event>> = store.Table(),  // and the event's
  pub answers: store.Table<(Text, Text), Answers> = store.Table(),         // and the street's

  // By id. The owner is its developer.
  pub submissions: store.Table<Text, Private<Submission>, store.InMemory, SubmissionIndexes> =
    store.Table(),
}

pub State is store.Tables

// Whether the street with this key is in the area, and has the name.
pub spec fn State.is_called(self, key: (Text, Text), area_id: Str, name: Name) -> Bool {
  street = @streets.row(key) else return false
  key.0 == area_id and likeness.share_key(name, Name(street.name))
}

pub spec fn State.is_proposing(self, id: Str, area_id: Str, name: Name) -> Bool {
  proposal = @proposals.row(id) else return false
  proposal.status is :open
    and proposal.area_id == area_id
    and likeness.share_key(name, Name(proposal.name))
}

// In this list and the next, a row comes once for each of the name's keys that it has.
pub fn State.streets_called(self, area_id: Str, name: Name) -> List<((Text, Text), Street)> {
  // The index finds every duplicate in the area, and nothing else.
  claim every key: (Text, Text) {
    if @is_called(key, area_id, name) {
      any found in result { found.0 == key }
    }
  }

  claim every found in result { @is_called(found.0, area_id, name) }

  var rows = List<((Text, Text), Street)>()
  for name_key in name.keys { rows.append(@streets_filed_under(area_id, name_key)) }

  rows
}

spec fn State.has_name_key(self, key: (Text, Text), area_id: Str, name_key: Text) -> Bool {
  @streets.row(key) is some(street) and key.0 == area_id and Name(street.name).keys.has(name_key)
}

fn State.streets_filed_under(self, area_id: Str, name_key: Text) -> List<((Text, Text), Street)> {
  claim every key: (Text, Text) {
    if @has_name_key(key, area_id, name_key) {
      any found in result { found.0 == key }
    }
  }

  claim every found in result { @has_name_key(found.0, area_id, name_key) }

  @streets.all_with_key(it => it.name, (area_id, name_key)).to_list()
}

pub fn State.open_proposals_of(self, area_id: Str, name: Name) -> List<(Text, Proposal)> {
  claim every id: Text {
    if @is_proposing(id, area_id, name) {
      any found in result { found.0 == id }
    }
  }

  claim every found in result { @is_proposing(found.0, area_id, name) }

  var rows = List<(Text, Proposal)>()
  for name_key in name.keys { rows.append(@proposals_filed_under(area_id, name_key)) }

  rows
}

spec fn State.holds_name_key(self, id: Str, area_id: Str, name_key: Text) -> Bool {
  proposal = @proposals.row(id) else return false
  proposal.status is :open
    and proposal.area_id == area_id
    and Name(proposal.name).keys.has(name_key)
}

fn State.proposals_filed_under(self, area_id: Str, name_key: Text) -> List<(Text, Proposal)> {
  claim every id: Text {
    if @holds_name_key(id, area_id, name_key) {
      any found in result { found.0 == id }
    }
  }

  claim every found in result { @holds_name_key(found.0, area_id, name_key) }

  @proposals.all_with_key(it => it.open_name, (area_id, name_key)).to_list()
}

// If this exact name is taken in the area, returns a sentence that says so.
pub fn State.duplicate_of(self, area_id: Str, name: Name) -> Text? {
  claim every key: (Text, Text) {
    if @is_called(key, area_id, name) { result is not none }
  }

  claim every id: Text {
    if @is_proposing(id, area_id, name) { result is not none }
  }

  if @streets_called(area_id, name) is [(_, street), ..] {
    return "{street.name} is already a street in this area."
  }

  [(_, proposal), ..] = @open_proposals_of(area_id, name) else return none
  "{proposal.name} has been proposed in this area, and is waiting for a decision."
}

// A proposal's own id needn't show when it was made, but that of its first event does.
pub fn State.oldest_first(self, rows: [(Text, Proposal)]) -> List<(Text, Proposal)> {
  claim every found in result { rows.has(found) }

  dated = rows.map(row => (@history.all().under(row.0).limit(1).keys().map(key => key.1), row))
  dated.sorted_by(it => it.0[..]).map(it => it.1)
}

// Anyone can become a developer, and officials' screens list every proposal. So one developer may
// have only this many that are open or were made in the past day.
pub const max_current_proposals = 500

pub fn State.current_proposal_count(self, developer_id: Str, now: Moment) -> Int {
  own = @proposals.all_with_key(it => it.developer, developer_id).values()
  own.count(proposal => proposal.status is :open or proposal.proposed_at > now - 24h)
}

// Returns every proposal that has been made for a planned street, with its id, best first.
pub fn State.choices_for(self, street: PlannedStreet) -> List<(Text, Proposal)> {
  // The index finds each of them, and nothing else.
  claim every id: Text {
    if @proposals.row(id) is some(proposal) and proposal.is_for(street) {
      result.has((id, proposal))
    }
  }

  claim every found in result {
    @proposals.row(found.0) == found.1 and found.1.is_for(street)
  }

  rows = @proposals.all_with_key(it => it.planned_street, (street.submission_id, street.at))
  rows.to_list().sorted_by(((_, proposal)) => proposal.rank())
}

pub spec fn State.has_choice(self, street: PlannedStreet, id: Str, status: Status) -> Bool {
  @proposals.row(id) is some(proposal) and proposal.is_for(street) and proposal.status == status
}

pub fn State.open_choices_for(self, street: PlannedStreet) -> List<(Text, Proposal)> {
  claim every id: Text {
    if @has_choice(street, id, :open) {
      any found in result { found.0 == id }
    }
  }

  claim every found in result {
    @proposals.row(found.0) == found.1 and @has_choice(street, found.0, :open)
  }

  claim result.is_empty() == every id: Text { not @has_choice(street, id, :open) }

  @choices_for(street).filter(((_, proposal)) => proposal.status is :open)
}

pub fn State.approved_choice_for(self, street: PlannedStreet) -> (Text, Proposal)? {
  claim every id: Text {
    if @has_choice(street, id, :approved) { result is not none }
  }

  claim if result is some((id, _)) { @has_choice(street, id, :approved) }

  @choices_for(street).first_where(((_, proposal)) => proposal.status is :approved)
}

// Whether it's open, and so is a better choice for its planned street.
pub fn State.is_in_reserve(self, proposal: Proposal) -> Bool {
  claim result
    == (proposal.status is :open and proposal.choice is some(own) and any id: Text {
      @has_choice(own.street, id, :open)
        and @proposals.row(id) is some(other)
        and other.rank() < own.rank
    })

  choice = proposal.choice else return false
  proposal.status is :open
    and @open_choices_for(choice.street).any(((_, other)) => other.rank() < choice.rank)
}

pub fn State.ruling(self, proposal_id: Str, street_id: Str) -> Ruling {
  // Silence is never consent, and no number of consents outweighs an objection.
  claim (result is :consented)
    == (@answers.row((proposal_id, street_id)) is some(given)
      and given.verdicts.size > 0
      and every _, verdict in given.verdicts { verdict is :consent })

  answers = @answers.get((proposal_id, street_id)) else return :unanswered
  if answers.verdicts.any((_, verdict) => verdict is :object) { return :objected }
  if answers.verdicts.any((_, verdict) => verdict is :consent) { :consented } else { :unanswered }
}

pub fn State.verdict_of(self, dispatcher_id: Str, proposal_id: Str, street_id: Str) -> Verdict? {
  answers = try @answers.get((proposal_id, street_id))
  answers.verdicts.get(dispatcher_id)
}

// The name of a street that's on an area's list, or once was.
pub fn State.street_name(self, area_id: Str, street_id: Str) -> StreetName? {
  @streets.get((area_id, street_id))?.name else @retirements.get((area_id, street_id))?.name
}

// An objection stands while the two names resemble each other, whatever has become of the street.
pub spec fn State.objection_stands(self, id: Str, proposal: Proposal, street_id: Str) -> Bool {
  given = @answers.row((id, street_id)) else return false
  key = (proposal.area_id, street_id)
  (@streets.row(key)?.name else @retirements.row(key)?.name) is some(street)
    and likeness.resembles(Name(proposal.name), Name(street))
    and any _, verdict in given.verdicts { verdict is :object }
}

// Returns the id and name of each street beside which an objection to this proposal stands.
pub fn State.objections(self, id: Str, proposal: Proposal) -> List<(Text, StreetName)> {
  claim every street_id: Text {
    @objection_stands(id, proposal, street_id) == any found in result { found.0 == street_id }
  }

  claim result.is_empty()
    == every street_id: Text { not @objection_stands(id, proposal, street_id) }

  keys = @answers.keys_in(:under(id))
  prove every street_id: Text {
    if @objection_stands(id, proposal, street_id) { keys.has((id, street_id)) }
  }

  keys.filter_map(key => (key.1, try @objected_street(id, proposal, key.1)))
}

fn State.objected_street(self, id: Str, proposal: Proposal, street_id: Str) -> StreetName? {
  claim (result is not none) == @objection_stands(id, proposal, street_id)

  if @ruling(id, street_id) is not :objected { return none }
  street = try @street_name(proposal.area_id, street_id)
  if likeness.resembles(Name(proposal.name), Name(street)) { street } else { none }
}

pub const database = saved_state.Database<State>.new()

// Users sign in with an email address that they've shown is theirs. Their session is in a cookie.
pub const store_options: saved_state.Options = saved_state.Options {
  members: members.Options {
    token_transport: :cookie,
    names: :confirmed_emails,
    // So that a registrar who leaves can be removed by another.
    top_role: Role.registrar.rank(),
  },
}

pub State is saved_state.Stored {
  keeps_members = true
  keeps_jobs = true
  staff_role = Role.registrar.rank()  // The lowest rank for an export that takes `Staff`.

  // This runs after every change. When a new release starts, it also tests every saved row.
  fn invariants(before: State, after: State, edit checks: saved_state.Checks) {
    kept_owners = checks.keeps_rule(
      "a proposal's plans and history are its developer's",
      rules.private_rows_are_developers(before, after),
    )
    proved require kept_owners
  }

  // This runs after every change, whichever mutation, job or sign-up made it. If a rule is broken,
  // nothing is saved. Each `proved require` has `stet prove` show that no mutation breaks it.
  fn rules(before: State, after: State, edit tx: saved_state.Tx) {
    kept_names = tx.keeps_rule(
      "only a registrar can set someone else's name",
      rules.names_are_own(before, after, tx),
    )
    proved require kept_names

    kept_lists = tx.keeps_rule(
      "only a registrar keeps the lists",
      rules.lists_are_registrars(before, after, tx),
    )
    proved require kept_lists

    kept_streets =
      tx.keeps_rule("a listed street never changes", rules.streets_are_fixed(before, after))
    proved require kept_streets

    kept_records = tx.keeps_rule(
      "a retired street leaves a lasting record",
      rules.retirements_are_recorded(before, after, tx),
    )
    proved require kept_records

    kept_proposers = tx.keeps_rule(
      "only a developer proposes, in their own name",
      rules.proposals_are_developers(before, after, tx),
    )
    proved require kept_proposers

    kept_proposed_names = tx.keeps_rule(
      "an open proposal holds its name",
      rules.new_proposals_are_distinct(before, after),
    )
    proved require kept_proposed_names

    kept_proposals = tx.keeps_rule(
      "a proposal never changes, except to close once",
      rules.proposals_only_close(before, after),
    )
    proved require kept_proposals

    kept_withdrawals = tx.keeps_rule(
      "only its developer withdraws a proposal",
      rules.withdrawals_are_own(before, after, tx),
    )
    proved require kept_withdrawals

    kept_history =
      tx.keeps_rule("history is never rewritten", rules.history_only_grows(before, after))
    proved require kept_history

    kept_dispatchers = tx.keeps_rule(
      "only a dispatcher answers, on another's open proposal",
      rules.answers_are_dispatchers(before, after, tx),
    )
    proved require kept_dispatchers

    kept_answers = tx.keeps_rule(
      "a dispatcher changes only their own answer",
      rules.answers_are_own(before, after, tx),
    )
    proved require kept_answers

    kept_deciders = tx.keeps_rule(
      "only a registrar decides, on another's proposal",
      rules.decisions_are_registrars(before, after, tx),
    )
    proved require kept_deciders

    kept_consents = tx.keeps_rule(
      "no name passes without consent to each clash",
      rules.approvals_have_consent(before, after),
    )
    proved require kept_consents

    kept_objections = tx.keeps_rule(
      "no name passes over an objection",
      rules.approvals_are_unopposed(before, after),
    )
    proved require kept_objections

    kept_street_names =
      tx.keeps_rule("no duplicate joins a list", rules.new_streets_are_distinct(before, after))
    proved require kept_street_names

    kept_listings =
      tx.keeps_rule("an approved name joins the list", rules.approvals_are_listed(before, after))
    proved require kept_listings

    kept_areas = tx.keeps_rule("an area is never removed", rules.areas_stay(before, after))
    proved require kept_areas

    kept_listed_names =
      tx.keeps_rule("no listed name is proposed", rules.new_proposals_are_unlisted(before, after))
    proved require kept_listed_names

    kept_held_names = tx.keeps_rule(
      "no proposed name is recorded",
      rules.recorded_streets_are_unproposed(before, after),
    )
    proved require kept_held_names

    kept_clashes =
      tx.keeps_rule("an answer is to a real clash", rules.answers_are_to_clashes(before, after, tx))
    proved require kept_clashes

    kept_steps = tx.keeps_rule(
      "each answer and decision is in the history",
      rules.steps_are_in_history(before, after),
    )
    proved require kept_steps

    kept_submissions = tx.keeps_rule(
      "only a developer submits, and a submission never changes",
      rules.submissions_are_developers(before, after, tx),
    )
    proved require kept_submissions

    kept_choosers = tx.keeps_rule(
      "a choice is by its submission's developer",
      rules.choices_are_submitters(before, after),
    )
    proved require kept_choosers

    kept_turns = tx.keeps_rule(
      "a planned street gets one name, its best that's open",
      rules.approvals_take_turns(before, after),
    )
    proved require kept_turns

    kept_reserves =
      tx.keeps_rule("a reserve isn't answered", rules.reserves_are_unanswered(before, after))
    proved require kept_reserves

    kept_releases = tx.keeps_rule(
      "an approval frees its reserves, and nothing else does",
      rules.approvals_release_reserves(before, after),
    )
    proved require kept_releases

    // This is only checked, since a proof can't tell that a new id has never been used.
    tx.guard_rule(
      "a retired street never returns",
      rules.retired_streets_stay_retired(before, after),
    )

    tx.guard_rule(
      "a developer's proposals are limited",
      rules.proposals_are_limited(before, after, tx),
    )

    tx.guard_rule(
      "a new choice ranks last, for an unnamed street with room",
      rules.new_choices_join_the_queue(before, after),
    )
  }
}
