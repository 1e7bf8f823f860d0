// How each submission stands, and its letter, for those who may read it.
import server/backend { Now, User }
import server/private_rows
import /share/submission_limits { max_open_choices }
import ./access
import ./account
import ./clashes { Finder }
import ./proposals { Summary }
import ./state { PlannedStreet, State, Submission }

pub data Overview {
  key id: Text,
  development: Text,
  developer: Text,
  area_id: Text,
  area: Text,
  submitted_at: Moment,
  street_count: Int,
  named_count: Int,  // without those whose name has been retired
}

fn Overview.new(db: State, id: Str, developer_id: Str, submission: Submission) -> Overview {
  claim if succeeds { result.id == id }

  Overview {
    id,
    development: submission.development,
    developer: account.name_of(db, developer_id),
    area_id: submission.area_id,
    area: access.area(db, submission.area_id).name,
    submitted_at: submission.submitted_at,
    street_count: submission.locations.size,
    named_count: planned_streets(id, submission).count(street => naming(db, street) is :named),
  }
}

fn planned_streets(id: Str, submission: Submission) -> List<PlannedStreet> {
  List.filled_by(submission.locations.size, at => PlannedStreet { submission_id: id, at })
}

pub type Naming = not_named | named | retired

fn naming(db: State, street: PlannedStreet) -> Naming {
  (id, approved) = db.approved_choice_for(street) else return :not_named
  if db.streets.has((approved.area_id, id)) { :named } else { :retired }
}

// The oldest comes first.
export query list(user: User, db: State) -> List<Overview> {
  claim before private_rows.read_as(owner) { access.may_read(user, owner) }
  claim if succeeds {
    every overview in result { access.may_read_submission(db, user, overview.id) }
  }

  access.submission_ids(db, user).map(id => {
    (developer_id, submission) = access.submission(db, user, id)
    Overview(db, id, developer_id, submission)
  })
}

// The best choice comes first.
pub data StreetFile { location: Text, naming: Naming, choices: List<Summary>, may_add: Bool }
pub data ReadyName { key id: Text, name: Text, location: Text }

pub data SubmissionFile {
  overview: Overview,
  streets: List<StreetFile>,
  to_approve: List<ReadyName>,  // empty unless this user may approve them
}

export query open(user: User, db: State, id: Text) -> SubmissionFile {
  claim before private_rows.read_as(owner) { access.may_read(user, owner) }
  claim if succeeds { access.may_read_submission(db, user, id) }

  (developer_id, submission) = access.submission(db, user, id)
  may_add = access.may_add_choices(user.id, user.role, developer_id)
  var finder = Finder()
  streets = planned_streets(id, submission).map(street => StreetFile {
    location: submission.locations[street.at],
    naming: naming(db, street),
    choices: db.choices_for(street).map(((choice_id, choice)) => {
      Summary(db, user, choice_id, choice, finder.clashes(db, user, choice_id, choice))
    }),
    may_add: may_add
      and naming(db, street) is :not_named
      and db.open_choices_for(street).size < max_open_choices,
  })

  to_approve = if access.may_decide(user, developer_id) {
    streets.filter_map(ready_name)
  } else {
    []
  }

  SubmissionFile { overview: Overview(db, id, developer_id, submission), streets, to_approve }
}

fn ready_name(street: StreetFile) -> ReadyName? {
  ready = try street.choices.first_where(choice => choice.stage is :ready)
  ReadyName { id: ready.id, name: ready.name, location: street.location }
}

pub data Approval { name: Text, by: Text, at: Moment, is_retired: Bool }
pub data LetterLine { location: Text, approval: Approval? }
pub data Letter { overview: Overview, written_at: Moment, lines: List<LetterLine> }

export query letter(user: User, db: State, now: Now, id: Text) -> Letter {
  claim before private_rows.read_as(owner) { access.may_read(user, owner) }
  claim if succeeds { access.may_read_submission(db, user, id) }

  (developer_id, submission) = access.submission(db, user, id)
  lines = planned_streets(id, submission).map(street => LetterLine {
    location: submission.locations[street.at],
    approval: approval_for(db, user, street),
  })

  Letter { overview: Overview(db, id, developer_id, submission), written_at: now, lines }
}

// This goes by the history, since a list forgets who approved a street once that's retired.
fn approval_for(db: State, user: User, street: PlannedStreet) -> Approval? {
  (id, approved) = try db.approved_choice_for(street)
  event = access.events(db, user, id).last_where(it => it.deed is :set_status(:approved))
    else panic("each decision is in the history")
  Approval {
    name: approved.name,
    by: account.name_of(db, event.by),
    at: event.at,
    is_retired: naming(db, street) is :retired,
  }
}
