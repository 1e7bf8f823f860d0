// The work that's waiting, for each person's first screen.
import server/backend { User }
import server/private_rows
import ./access
import ./case_files { Attempt }
import ./clashes { Clash, Finder }
import ./proposals { Summary }
import ./state { Proposal, State }

// `to_answer` and `earlier` are empty unless this user may answer the proposal's clashes, and that
// could let it pass.
pub data OpenCase {
  summary: Summary,
  to_answer: List<Clash> = [],
  earlier: List<Attempt> = [],
  waiting_on_page: Int = 0,  // the unanswered clashes, if there are too many for `to_answer`
}

// The case that has waited longest comes first, and so does the one that closed last.
pub data Desk { open: List<OpenCase> = [], closed: List<Summary> = [] }

spec fn Desk.is_for(self, db: State, user: User) -> Bool {
  every case in @open { access.may_read_proposal(db, user, case.summary.id) }
    and every summary in @closed { access.may_read_proposal(db, user, summary.id) }
}

const closed_shown = 6

// A name may clash with every street in its area. One that has more than this is answered on its
// own page, so that the desk stays small.
const max_clashes_shown = 50

export query load(user: User, db: State) -> Desk {
  claim before private_rows.read_as(owner) { access.may_read(user, owner) }
  claim if succeeds { result.is_for(db, user) }
  claim if succeeds {
    every case in result.open { case.to_answer.size <= max_clashes_shown }
  }

  var desk = Desk {}, finder = Finder()
  for (id, proposal) in access.proposals(db, user) {
    invariant every case in desk.open { case.to_answer.size <= max_clashes_shown }

    if proposal.status is :not_needed or db.is_in_reserve(proposal) { continue }
    found = finder.clashes(db, user, id, proposal)
    summary = Summary(db, user, id, proposal, found)
    needs_answers = not found.is_empty() and summary.stage is not :duplicate
    if proposal.status is not :open {
      desk.closed.push(summary)
    } else if needs_answers and access.allowed_steps(db, user, proposal).has(:answer) {
      desk.open.push(case_to_answer(db, user, proposal, summary, found))
    } else {
      desk.open.push(OpenCase { summary })
    }
  }

  desk.closed = desk.closed.sorted_by(summary => summary.updated_at).reversed()
  desk.closed.truncate(closed_shown)
  desk
}

fn case_to_answer(
  db: State,
  user: User,
  proposal: Proposal,
  take summary: Summary,
  take found: List<Clash>,
) -> OpenCase {
  claim result.summary.id == old summary.id and result.to_answer.size <= max_clashes_shown

  if found.size > max_clashes_shown {
    return OpenCase { summary, waiting_on_page: found.count(clash => clash.ruling is :unanswered) }
  }

  earlier = case_files.earlier_attempts(db, user, summary.id, proposal)
  OpenCase { summary, to_answer: found, earlier }
}
