// The town's dispatch areas. Names are only ever compared within one of them.
import calls { Edit }
import unicode
import server/backend { Tx, User }
import ./access
import ./state { Area, State }

pub type AreaName = state.AreaName

pub data ListedArea { key id: Text, name: AreaName, street_count: Int }

export query list(_: User, db: State) -> List<ListedArea> {
  db.areas.all_by(it => it.name).map(row => ListedArea {
    id: row.key(),
    name: row.value().name,
    street_count: db.streets.count_under(row.key()),
  })
}

export mutation add(edit db: State, edit tx: Tx, name: AreaName) -> Text {
  access.permit(tx.role, :keep_lists)
  id = tx.new_id()
  check_name_is_free(db, id, name)
  db.areas.insert(id, Area { name })
  id
}

export mutation rename(edit db: State, edit tx: Tx, id: Text, change: Edit<AreaName>) -> AreaName {
  access.permit(tx.role, :keep_lists)
  name = change.over(access.area(db, id).name)
  check_name_is_free(db, id, name)
  db.areas.put(id, Area { name })
  name
}

fn check_name_is_free(db: State, id: Str, name: Str) {
  (holder_id, holder) = db.areas.find(it => it.name, unicode.name_key(name)) else return
  if holder_id != id {
    fail calls.invalid("There's already an area called {holder.name}.")
  }
}
