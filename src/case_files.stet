// Everything about one proposal, for those who may read it.
import server/backend { User }
import server/private_rows
import ./access { Step }
import ./clashes { Clash, Finder }
import ./decisions { Docket }
import ./history
import ./name_check { Match }
import ./names/reading { Name }
import ./proposals { Summary }
import ./state { Proposal, State }

// An earlier proposal of the same name in the same area.
pub data Attempt { key id: Text, proposed_at: Moment, status: state.Status, had_objection: Bool }

// Where a proposal stands in its submission. The best choice for a street has rank 1.
pub data Membership { submission_id: Text, rank: Int }

pub data CaseFile {
  summary: Summary,
  docket: Docket,
  location: Text,
  meaning: Text,
  membership: Membership?,
  clashes: List<Clash>,
  rivals: List<Match>,
  other_areas: List<Text>,
  earlier: List<Attempt>,
  history: List<history.Entry>,
  allowed: List<Step>,
}

export query open(user: User, db: State, id: Text) -> CaseFile {
  claim before private_rows.read_as(owner) { access.may_read(user, owner) }
  claim if succeeds { access.may_read_proposal(db, user, id) }
  claim if succeeds {
    every attempt in result.earlier { access.may_read_proposal(db, user, attempt.id) }
  }

  proposal = access.proposal(db, user, id)
  application = access.application(db, user, id)
  (name, is_open) = (Name(proposal.name), proposal.status is :open)
  var finder = Finder()
  found = finder.clashes(db, user, id, proposal)
  CaseFile {
    summary: Summary(db, user, id, proposal, found),
    docket: Docket(id, found),
    location: application.location,
    meaning: application.meaning,
    membership: proposal.choice.map(it => Membership {
      submission_id: it.street.submission_id,
      rank: it.rank,
    }),
    clashes: found,
    rivals: if is_open {
      name_check.rivals(db, proposal.area_id, proposal.name, proposal.choice?.street)
    } else {
      []
    },
    other_areas: name_check.other_areas(db, proposal.area_id, name),
    earlier: earlier_attempts(db, user, id, proposal),
    history: history.entries(db, user, id, proposal),
    allowed: access.allowed_steps(db, user, proposal),
  }
}

// Proposing a name again clears its answers, so this keeps an old objection from being forgotten.
pub fn earlier_attempts(db: State, user: User, id: Str, proposal: Proposal) -> List<Attempt> {
  claim every attempt in result { access.may_read_proposal(db, user, attempt.id) }

  var attempts = List<Attempt>()
  for (other_id, other) in access.proposals_of(db, user, proposal.area_id, Name(proposal.name)) {
    if other_id == id { break }

    answered = db.answers.all().under(other_id).keys()
    had_objection = answered.any(((_, street_id)) => db.ruling(other_id, street_id) is :objected)
    attempts.push(Attempt {
      id: other_id,
      proposed_at: other.proposed_at,
      status: other.status,
      had_objection,
    })
  }

  attempts
}
