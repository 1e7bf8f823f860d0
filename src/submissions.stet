// A submission names a whole development. Each of its planned streets has its own choices, and each
// choice is a proposal.
import calls
import server/backend { Tx, User }
import server/private_rows { Private }
import /share/submission_limits { max_open_choices, max_streets }
import ./access
import ./proposals { Plans }
import ./rules
import ./sifting { Sifter }
import ./state { Choice, PlannedStreet, State, StreetName, Submission }
import ./turns

pub type Label = state.Label

// A planned street as it was typed. Its best name comes first, and any that's blank is skipped.
// Names are plain text, so that one refusal can point out every kind of fault.
pub data StreetEntry { location: Label, names: List<Text> }

export mutation submit(
  edit db: State,
  edit tx: Tx,
  area_id: Text,
  development: Label,
  streets: List<StreetEntry>,
) -> Text {
  claim if succeeds { proposals.only_proposes(old db, db, tx.user_id) }
  claim if succeeds {
    every other: Text {
      (old db).proposals.row(other) is not none
        or (rules.is_sole_holder(db, other) and rules.is_unlisted(db, other))
    }
  }

  access.permit(tx.role, :propose)
  _ = access.area(db, area_id)
  names = accepted_names(db, area_id, streets.map(street => street.names))
  proposals.check_limit(db, tx, names.size)

  id = tx.new_id()
  locations = streets.map(street => street.location)
  submission = Submission { area_id, development, locations, submitted_at: tx.now }
  db.submissions.insert(id, Private(tx.user_id, submission))
  for (at, name) in names {
    invariant proposals.only_proposes(old db, db, tx.user_id)
    invariant every other: Text {
      (old db).proposals.row(other) is not none
        or (rules.is_sole_holder(db, other) and rules.is_unlisted(db, other))
    }

    _ = propose_for(edit db, edit tx, PlannedStreet { submission_id: id, at }, submission, name)
  }

  id
}

// `at` is the planned street's position. Returns the new proposal's id.
export mutation add_choice(
  user: User,
  edit db: State,
  edit tx: Tx,
  id: Text,
  at: Int,
  name: StreetName,
) -> Text {
  claim before private_rows.read_as(owner) { access.may_read(user, owner) }

  submission = access.submission_to_add_to(db, user, tx, id)
  propose_for(edit db, edit tx, PlannedStreet { submission_id: id, at }, submission, name)
}

// Proposes the name as this planned street's last choice.
fn propose_for(
  edit db: State,
  edit tx: Tx,
  street: PlannedStreet,
  submission: Submission,
  name: StreetName,
) -> Text {
  location =
    submission.locations.get(street.at) else fail calls.not_found("There's no such planned street.")
  turns.check_is_unnamed(db, street)
  if db.open_choices_for(street).size >= max_open_choices {
    fail calls.invalid("This planned street already has {max_open_choices} open choices.")
  }

  last_rank = db.choices_for(street).map(((_, other)) => other.rank()).max() else 0
  choice = Choice { street, rank: last_rank + 1 }
  plans = Plans { development: submission.development, location, meaning: "" }
  proposals.add(edit db, edit tx, submission.area_id, name, plans, choice)
}

// Returns each name, with the position of its planned street.
fn accepted_names(db: State, area_id: Str, typed: [List<Text>]) -> List<(Int, StreetName)> {
  check_size(typed)

  var accepted = List<(Int, StreetName)>(), faults = List<calls.CallError>()
  var sifter = Sifter(:submission)
  for at, texts in typed {
    if texts.all(text => text.is_blank()) {
      faults.push(calls.invalid("Give this street a name.", field: "streets[{at}].names[0]"))
    }

    for rank, text in texts {
      if text.is_blank() { continue }
      match sifter.sift(db, area_id, text) {
        :usable(name) => accepted.push((at, name))
        :refused(why) => faults.push(calls.invalid(why, field: "streets[{at}].names[{rank}]"))
      }
    }
  }

  if not faults.is_empty() { fail calls.invalid_fields(faults) }
  accepted
}

pub fn check_size(typed: [List<Text>]) {
  if not (1 <= typed.size <= max_streets) {
    fail calls.invalid("A submission has 1 to {max_streets} planned streets.")
  }

  if typed.any(texts => texts.size > max_open_choices) {
    fail calls.invalid("A planned street has up to {max_open_choices} names.")
  }
}
