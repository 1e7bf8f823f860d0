// A clash is a proposal and a street in its area that resemble each other. Clashes aren't saved,
// but found afresh from the list each time, so they can't be out of date. Only the answers are
// saved. A retired street stays a clash for as long as a dispatcher objects.
import calls { Seen }
import server/backend { Tx, User }
import server/private_rows
import ./access
import ./account
import ./area_list { ReadStreet }
import ./history
import ./names/likeness { Likeness }
import ./names/directory { Directory }
import ./names/reading { Name }
import ./news_mail
import ./state { Answers, Event, Proposal, State }

pub type Note = state.Note
pub type Ruling = state.Ruling
pub type Verdict = state.Verdict

// A clash as a dispatcher saw it. If they've answered it since, as on another device, the count
// differs, so a consent that arrives late can't undo a newer objection.
pub data Question { proposal_id: Text, street_id: Text, my_verdict: Verdict?, times_answered: Int }

pub data Answer { by: Text, verdict: Verdict, note: Text, at: Moment }

pub data Clash {
  question: Question,
  street: Text,
  is_retired: Bool,
  likeness: Likeness?,  // none if only an earlier release found this clash
  ruling: Ruling,
  answers: List<Answer>,  // each dispatcher's latest
}

// An area's streets. The directory has their names in the same order.
data Listing { ids: List<Text>, directory: Directory }

fn Listing.new(db: State, area_id: Str) -> Listing {
  Listing {
    ids: db.streets.all().under(area_id).map(row => row.key().1),
    directory: Directory(area_list.names(db, area_id)),
  }
}

fn Listing.resembling(self, name: Name) -> List<ReadStreet> {
  @directory.resembling(name).map(at => ReadStreet { id: @ids[at], name: @directory.names[at] })
}

// Finds clashes for one query, and files each area's names only once.
pub type Finder { by_area: Map<Text, Listing> = Map() }

pub fn Finder.new() -> Finder { Finder {} }

// The closest comes first. A closed proposal has just the clashes that were answered.
pub fn Finder.clashes(
  edit self,
  db: State,
  user: User,
  id: Str,
  proposal: Proposal,
) -> List<Clash> {
  if proposal.status is not :open {
    return among(db, user, id, proposal, answered_streets(db, id, proposal))
  }

  area_id = proposal.area_id
  if not @by_area.has(area_id) { @by_area[area_id] = Listing(db, area_id) }
  listing = @by_area.get(area_id) else panic("it was just added")
  var streets = listing.resembling(Name(proposal.name))
  streets.append(retired_but_objected(db, id, proposal))
  among(db, user, id, proposal, streets)
}

fn retired_but_objected(db: State, id: Str, proposal: Proposal) -> List<ReadStreet> {
  db.objections(id, proposal)
    .filter(((street_id, _)) => not db.streets.has((proposal.area_id, street_id)))
    .map(((street_id, street)) => ReadStreet { id: street_id, name: Name(street) })
}

fn answered_streets(db: State, id: Str, proposal: Proposal) -> List<ReadStreet> {
  db.answers.all().under(id).keys().filter_map(((_, street_id)) => {
    ReadStreet { id: street_id, name: Name(try db.street_name(proposal.area_id, street_id)) }
  })
}

fn among(db: State, user: User, id: Str, proposal: Proposal, streets: [ReadStreet]) -> List<Clash> {
  if streets.is_empty() { return [] }

  (name, events) = (Name(proposal.name), access.events(db, user, id))
  found = streets.map(street => Clash {
    question: Question(user, id, street.id, events),
    street: street.name.text,
    is_retired: not db.streets.has((proposal.area_id, street.id)),
    likeness: likeness.explain(name, street.name),
    ruling: db.ruling(id, street.id),
    answers: latest_answers(db, street.id, events),
  })

  found.sorted_by(clash => (distance(clash), clash.street[..]))
}

fn distance(clash: Clash) -> Int {
  if clash.likeness is some(found) { Int(found.reason) } else { likeness.Reason.all.size }
}

fn verdict_on(street_id: Str, event: Event) -> Verdict? {
  if event.deed is :answered(id, _, verdict) and id == street_id { verdict } else { none }
}

fn Question.new(user: User, proposal_id: Str, street_id: Str, events: [Event]) -> Question {
  mine =
    events.filter(event => event.by == user.id).filter_map(event => verdict_on(street_id, event))
  Question { proposal_id, street_id, my_verdict: mine.last(), times_answered: mine.size }
}

fn latest_answers(db: State, street_id: Str, events: [Event]) -> List<Answer> {
  var by_dispatcher = Map<Text, Answer>()
  for event in events {
    verdict = verdict_on(street_id, event) else continue
    by_dispatcher[event.by] = Answer {
      by: account.name_of(db, event.by),
      verdict,
      note: event.note,
      at: event.at,
    }
  }

  by_dispatcher.values()
}

export mutation answer(
  user: User,
  edit db: State,
  edit tx: Tx,
  seen: Seen<Question>,
  verdict: Verdict,
  note: Note,
) {
  claim before private_rows.read_as(owner) { access.may_read(user, owner) }

  // What's saved is what the dispatcher said, about the pair that they saw and no other.
  spec pair = (seen.value.proposal_id, seen.value.street_id)
  claim if succeeds {
    db.answers.row(pair) is some(given) and given.verdicts.get(tx.user_id) == verdict
  }

  claim db.answers.differs_only_at((old db).answers, pair)

  Question { proposal_id: id, street_id, .. } = seen.value
  proposal = access.proposal_to(db, tx, id, :answer)
  access.check_is_current(db, proposal)
  street = access.street_to_answer(db, tx, id, proposal, street_id)
  if not likeness.resembles(Name(proposal.name), Name(street)) {
    fail calls.invalid("{proposal.name} doesn't clash with {street}.")
  }

  if verdict is :object and note.is_blank() {
    fail calls.invalid(
      "Say why you object, so that the developer can choose a better name.",
      field: "note",
    )
  }

  seen.check_unchanged(Question(user, id, street_id, access.events(db, user, id)))

  var answers = db.answers.get((id, street_id)) else Answers {}
  answers.verdicts[tx.user_id] = verdict
  db.answers.put((id, street_id), answers)
  deed = state.Deed.answered(street_id, street, verdict)
  history.add(edit db, edit tx, id, proposal, deed, note)
  news_mail.queue(edit tx, id, proposal, deed)
}
