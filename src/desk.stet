// The work that's waiting, for each person's first screen.
import server/backend { User }
import ./access
import ./case_files { Attempt }
import ./clashes { Clash, Finder }
import ./proposals { Summary }
import ./state { State }

// `to_answer` has the clashes that nobody has answered, if this user may, and `earlier` goes with
// them.
pub data OpenCase { summary: Summary, to_answer: List<Clash>, earlier: List<Attempt> }

// The case that has waited longest comes first, and so does the one that closed last.
pub data Desk { open: List<OpenCase> = [], closed: List<Summary> = [] }

const closed_shown = 6

export query load(user: User, db: State, area_id: Text?) -> Desk {
  var desk = Desk {}, finder = Finder()
  for (id, proposal) in access.proposals(db, user) {
    if area_id is not none and area_id != proposal.area_id { continue }

    found = finder.clashes(db, user, id, proposal)
    summary = Summary(db, user, id, proposal, found)
    if proposal.status is :open {
      may_answer = access.allowed_steps(user, proposal).has(:answer)
      to_answer = found.filter(clash => may_answer and clash.ruling is :unanswered)
      earlier: List<Attempt> = if to_answer.is_empty() {
        []
      } else {
        case_files.earlier_attempts(db, user, id, proposal)
      }

      desk.open.push(OpenCase { summary, to_answer, earlier })
    } else {
      desk.closed.push(summary)
    }
  }

  desk.closed = desk.closed.sorted_by(summary => summary.updated_at).reversed()
  desk.closed.truncate(closed_shown)
  desk
}
