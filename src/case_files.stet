// Everything about one proposal, for those who may read it.
import server/backend { User }
import ./access { Step }
import ./clashes { Clash, Finder }
import ./decisions { Docket }
import ./history
import ./name_check { Match }
import ./names/reading { Name }
import ./proposals { Summary }
import ./state { State }

pub data CaseFile {
  summary: Summary,
  docket: Docket,
  location: Text,
  meaning: Text,
  clashes: List<Clash>,
  rivals: List<Match>,
  other_areas: List<Text>,
  history: List<history.Entry>,
  allowed: List<Step>,
}

export query open(user: User, db: State, id: Text) -> CaseFile {
  proposal = access.proposal(db, user, id)
  application = access.application(db, user, id)
  (name, is_open) = (Name(proposal.name), proposal.status is :open)
  var finder = Finder()
  found = finder.clashes(db, user, id, proposal)
  CaseFile {
    summary: Summary(db, user, id, proposal, found),
    docket: Docket(id, found),
    location: application.location,
    meaning: application.meaning,
    clashes: found,
    rivals: if is_open { name_check.rivals(db, proposal.area_id, name) } else { [] },
    other_areas: name_check.other_areas(db, proposal.area_id, name),
    history: history.entries(db, user, id),
    allowed: access.allowed_steps(user, proposal),
  }
}
