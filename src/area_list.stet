// An area's streets, with their names read. Reading a name takes longer than comparing it, so a
// change that approves many names reads the list once.
import ./names/reading { Name }
import ./state { State }

pub data ReadStreet { id: Text, name: Name }
pub data AreaList { area_id: Text, streets: List<ReadStreet> }

// It has each street that its area lists, and no other.
pub spec fn AreaList.is_of(self, db: State) -> Bool {
  opaque

  every street in @streets {
    db.streets.row((@area_id, street.id)) is some(saved) and street.name == Name(saved.name)
  }
    and every id: Text {
      if db.streets.row((@area_id, id)) is not none {
        any street in @streets { street.id == id }
      }
    }
}

pub fn AreaList.new(db: State, area_id: Str) -> AreaList {
  claim result.area_id == area_id and result.is_of(db)

  streets = db.streets.keys_in(:under(area_id)).map(key => {
    street = db.streets.get(key) else panic("its key was just found")
    ReadStreet { id: key.1, name: Name(street.name) }
  })

  AreaList { area_id, streets }
}

// Just the names, in the list's order.
pub fn names(db: State, area_id: Str) -> List<Name> {
  db.streets.all().under(area_id).map(row => Name(row.value().name))
}
