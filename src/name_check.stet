// Anyone who is signed in can try a name against an area, without saving anything.
import server/backend { User }
import ./access
import ./names/likeness { Likeness }
import ./names/reading { Name }
import ./state { PlannedStreet, State, StreetName }

pub data Match { key name: Text, likeness: Likeness }

pub data Report {
  refusal: Text?,  // why the name can't be used at all
  clashes: List<Match>,
  rivals: List<Match>,      // open proposals, which become clashes if they're approved first
  other_areas: List<Text>,  // those that have this very name
}

export query check(_: User, db: State, area_id: Text, text: StreetName) -> Report {
  _ = access.area(db, area_id)
  name = Name(text)
  Report {
    refusal: db.duplicate_of(area_id, name),
    clashes: matches(name, db.streets.all().under(area_id).map(row => row.value().name)),
    rivals: rivals(db, area_id, text, none),
    other_areas: other_areas(db, area_id, name),
  }
}

// Returns those of `others` that resemble the name, with the closest first.
fn matches(name: Name, others: [StreetName]) -> List<Match> {
  found = others.filter_map(other => Match {
    name: other,
    likeness: try likeness.explain(name, Name(other)),
  })

  found.sorted_by(it => (Int(it.likeness.reason), it.name[..]))
}

// Only a rival's name is given out. No two open proposals in an area are written just the same, so
// leaving out this text keeps a proposal from being its own rival.
pub fn rivals(db: State, area_id: Str, text: Str, street: PlannedStreet?) -> List<Match> {
  matches(Name(text), waiting_names(db, area_id, street)).filter(rival => rival.name != text)
}

// The area's open proposals, without the choices for `street`, since only one of those can win.
pub fn waiting_names(db: State, area_id: Str, street: PlannedStreet?) -> List<StreetName> {
  db.proposals
    .all_with_key(it => it.open_in, area_id)
    .values()
    .filter(proposal => street is none or proposal.choice?.street != street)
    .map(proposal => proposal.name)
}

pub fn other_areas(db: State, area_id: Str, name: Name) -> List<Text> {
  var found = List<Text>()
  for area in db.areas.all_by(it => it.name) {
    has_name = not db.streets_called(area.key(), name).is_empty()
    if has_name and area.key() != area_id { found.push(area.value().name) }
  }

  found
}
