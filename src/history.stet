// What has been done and said about each proposal.
import calls
import server/backend { Tx, User }
import server/private_rows { Private }
import ./access
import ./account
import ./state { Event, Note, Proposal, Remark, State }

pub type Deed = state.Deed

// Anyone can join under any name, and roles change, so `is_by_developer` goes by the account alone.
pub data Entry { deed: Deed, note: Text, by: Text, is_by_developer: Bool, at: Moment }

// The oldest comes first.
pub fn entries(db: State, user: User, id: Str, proposal: Proposal) -> List<Entry> {
  access.events(db, user, id).map(event => Entry {
    deed: event.deed,
    note: event.note,
    by: account.name_of(db, event.by),
    is_by_developer: event.by == proposal.developer_id,
    at: event.at,
  })
}

pub fn add(edit db: State, edit tx: Tx, id: Str, proposal: Proposal, deed: Deed, note: Note) {
  claim every other: Text {
    db.history.count_in(:under(other))
      == (old db).history.count_in(:under(other)) + (if other == id { 1 } else { 0 })
  }

  claim every key: (Text, Text) {
    was = (old db).history.row(key)
    db.history.row(key) == was
      or (was is none and key.0 == id and db.history.row(key)?.owner == proposal.developer_id)
  }

  event = Event { deed, note, by: tx.user_id, at: tx.now }
  db.history.insert((id, tx.new_id()), Private(proposal.developer_id, event))
}

// Anyone can become a developer, and a history has to stay small enough for officials to open.
const max_developer_comments = 100

export mutation comment(user: User, edit db: State, edit tx: Tx, id: Text, text: Remark) {
  claim before private_rows.read_as(owner) { access.may_read(user, owner) }

  proposal = access.proposal_to(db, tx, id, :comment)
  if not access.is_official(tx.role) {
    count = access.events(db, user, id).count(it => it.deed is :commented and it.by == tx.user_id)
    if count >= max_developer_comments {
      fail calls.invalid("You can comment up to {max_developer_comments} times on one proposal.")
    }
  }

  add(edit db, edit tx, id, proposal, :commented, text)
}
