// An area's streets, with their names read. Reading a name takes longer than comparing it, so a
// change that approves many names reads the list once.
import ./names/reading { Name }
import ./state { State }

pub data ReadStreet { id: Text, text: Text, name: Name }
pub data AreaList { area_id: Text, streets: List<ReadStreet> }

pub fn AreaList.new(db: State, area_id: Str) -> AreaList {
  streets = db.streets.keys_in(:under(area_id)).map(key => {
    street = db.streets.get(key) else panic("its key was just found")
    ReadStreet { id: key.1, text: street.name, name: Name(street.name) }
  })

  AreaList { area_id, streets }
}
