// Each area's list of streets, which the registrar keeps.
part streets_proof

import bitset { BitSet }
import calls
import time
import server/backend { Tx, User }
import ./access
import ./account
import ./names/look_alikes { are_alike }
import ./names/reading { Name }
import ./rules
import ./state { Retirement, State, Street }

pub type StreetName = state.StreetName
pub type Origin = state.Origin
pub type Remark = state.Remark

pub data ListedStreet {
  key id: Text,
  name: Text,
  code: Text,
  origin: Origin,
  added_on: time.Date,  // in UTC, since a caller who chose the zone could work out the hour
  added_by: Text?,      // this and the next are none unless the user may trace the street
  added_at: Moment?,
  look_alikes: List<Text>,  // the first few
  look_alike_count: Int,
}

pub data RetiredStreet { key id: Text, name: Text, reason: Text, by: Text, at: Moment }

pub data Register {
  area: state.AreaName,
  streets: List<ListedStreet>,
  retired: List<RetiredStreet>,
}

const look_alikes_shown = 3

export query register(user: User, db: State, area_id: Text) -> Register {
  claim if succeeds { names_first_look_alikes(result.streets) }

  Register {
    area: access.area(db, area_id).name,
    streets: listed_streets(db, user, area_id),
    retired: retired_streets(db, area_id),
  }
}

fn listed_streets(db: State, user: User, area_id: Str) -> List<ListedStreet> {
  claim names_first_look_alikes(result)

  rows = db.streets.all().under(area_id).map(row => (row.key().1, row.value()))
  names = rows.map(((_, street)) => Name(street.name))
  found = look_alikes.find(names)

  var listed = List<ListedStreet>()
  for at, (id, street) in rows {
    invariant listed.size == at
    invariant every i in 0..at {
      listed[i].name == names[i].text and are_first_look_alikes(listed[i].look_alikes, names, i)
    }

    may_trace = access.may_trace(user, street)
    listed.push(ListedStreet {
      id,
      name: street.name,
      code: names[at].code(),
      origin: street.origin,
      added_on: time.date(street.added_at),
      added_by: if may_trace { account.name_of(db, street.added_by) } else { none },
      added_at: if may_trace { street.added_at } else { none },
      look_alikes: first_look_alikes(names, at, found[at]),
      look_alike_count: found[at].count(),
    })
  }

  prove listed.map(street => Name(street.name)) == names
  listed
}

// `alike` has the positions of the names that resemble the one at `at`.
fn first_look_alikes(names: [Name], at: Int, alike: BitSet) -> List<Text> {
  proved require every other: Int { alike.has(other) == are_alike(names, at, other) }
  claim are_first_look_alikes(result, names, at)

  positions = first_few(alike)
  positions.map(other => names[other].text)
}

fn first_few(positions: BitSet) -> List<Size> {
  claim result.size <= look_alikes_shown and is_ascending(result)
  claim every at in result { positions.has(at) }
  claim every at: Size {
    if positions.has(at) and not result.has(at) {
      result.size == look_alikes_shown and every shown in result { shown < at }
    }
  }

  var first = List<Size>(), start: Int = 0
  while first.size < look_alikes_shown {
    invariant every at: Size { first.has(at) == (positions.has(at) and at < start) }

    next = positions.first_from(start) else break
    first.push(next)
    start = Int(next) + 1
  }

  first
}

fn retired_streets(db: State, area_id: Str) -> List<RetiredStreet> {
  retired = db.retirements.all().under(area_id).map(row => {
    Retirement { name, reason, by, at } = row.value()
    RetiredStreet { id: row.key().1, name, reason, by: account.name_of(db, by), at }
  })

  retired.sorted_by(street => street.at).reversed()
}

// Lists streets that already exist. They need no consent, since leaving one off would hide it from
// every later check. If any of them is refused, none is saved.
export mutation record(edit db: State, edit tx: Tx, area_id: Text, names: List<StreetName>) {
  claim every key: (Text, Text) {
    (old db).streets.row(key) is not none
      or (rules.is_distinct(db, key) and rules.is_unproposed(db, key))
  }

  access.permit(tx.role, :keep_lists)
  _ = access.area(db, area_id)
  for name in names {
    invariant every key: (Text, Text) {
      (old db).streets.row(key) is not none
        or (rules.is_distinct(db, key) and rules.is_unproposed(db, key))
    }

    if db.duplicate_of(area_id, Name(name)) is some(refusal) { fail calls.invalid(refusal) }
    street = Street { name, origin: :recorded, added_by: tx.user_id, added_at: tx.now }
    db.streets.insert((area_id, tx.new_id()), street)
  }
}

// A street never changes, so its id is enough to say what the registrar saw.
export mutation retire(edit db: State, edit tx: Tx, area_id: Text, id: Text, reason: Remark) {
  access.permit(tx.role, :keep_lists)
  street =
    db.streets.get((area_id, id)) else fail calls.not_found("That street is no longer on the list.")
  db.streets.remove((area_id, id))
  db.retirements.insert((area_id, id), Retirement {
    name: street.name,
    reason,
    by: tx.user_id,
    at: tx.now,
  })
}
