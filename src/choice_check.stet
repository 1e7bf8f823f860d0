// Checks a submission's names as they're typed, without saving anything. A form may have 150, so
// they're checked in one query, which files the area's names only once.
import server/backend { User }
import server/private_rows
import ./access
import ./name_check
import ./names/directory { Directory }
import ./names/reading { Name }
import ./sifting { Sifter }
import ./state { PlannedStreet, State, StreetName }
import ./submissions

// A name may resemble every street in its area, so only the first few are given.
pub data LookAlikes { first: List<Text>, count: Int }

const look_alikes_shown = 5

pub data Prospects {
  clashes: LookAlikes,
  rivals: LookAlikes,       // open proposals, and the names typed for other planned streets
  other_areas: List<Text>,  // those that have this very name
}

pub type Finding = blank | refused(Text) | usable(Prospects)

// `typed` has a list for each planned street, and the result has the same shape.
export query check(
  _: User,
  db: State,
  area_id: Text,
  typed: List<List<Text>>,
) -> List<List<Finding>> {
  if area_id.is_empty() { return [] }  // None has been chosen yet.
  _ = access.area(db, area_id)
  submissions.check_size(typed)
  findings(db, area_id, typed, none)
}

// Checks a choice that's to be added for the planned street at this position.
export query check_added(user: User, db: State, id: Text, at: Int, typed: Text) -> Finding {
  claim before private_rows.read_as(owner) { access.may_read(user, owner) }

  area_id = access.submission(db, user, id).1.area_id
  findings(db, area_id, [[typed]], PlannedStreet { submission_id: id, at })[0][0]
}

fn findings(
  db: State,
  area_id: Str,
  typed: [List<Text>],
  street: PlannedStreet?,
) -> List<List<Finding>> {
  var sifter = Sifter(:submission)
  var found = List<List<Finding>>(), usable = List<(Int, Int, StreetName)>()
  for at, texts in typed {
    found.push(List.filled(texts.size, Finding.blank))
    for rank, text in texts {
      if text.is_blank() { continue }
      match sifter.sift(db, area_id, text) {
        :usable(name) => usable.push((at, rank, name))
        :refused(why) => found[at][rank] = :refused(why)
      }
    }
  }

  if usable.is_empty() { return found }
  listed = alphabetical(db.streets.all().under(area_id).map(row => row.value().name))
  waiting = alphabetical(name_check.waiting_names(db, area_id, street))
  own = Directory(usable.map(it => Name(it.2)))
  for index, (at, rank, _) in usable {
    name = own.names[index]
    neighbors = own.resembling(name).sorted().filter(other => usable[other].0 != at)
    found[at][rank] = :usable(Prospects {
      clashes: LookAlikes(texts_resembling(name, listed)),
      rivals: LookAlikes(
        neighbors.map(other => own.names[other].text) + texts_resembling(name, waiting)
      ),
      other_areas: name_check.other_areas(db, area_id, name),
    })
  }

  found
}

fn LookAlikes.new(texts: [Text]) -> LookAlikes {
  LookAlikes { first: texts[..min(texts.size, look_alikes_shown)], count: texts.size }
}

// Files names in alphabetical order, so that nothing shows in what order they were proposed.
fn alphabetical(texts: [StreetName]) -> Directory {
  Directory(texts.sorted().map(text => Name(text)))
}

fn texts_resembling(name: Name, filed: Directory) -> List<Text> {
  filed.resembling(name).sorted().map(at => filed.names[at].text)
}
