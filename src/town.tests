// The town that most scenes begin from.
import server/scenarios { TestClient }
import ./account { joined, signed_in }
import ./areas
import ./people { invited }
import ./streets { StreetName }

// Ann is a developer and Dee is a dispatcher. The area is called Riverside.
pub data Town { registrar: TestClient, ann: TestClient, dee: TestClient, area_id: Text }

pub fn Town.new(names: List<StreetName>) -> Town {
  registrar = signed_in("registrar")
  area_id = registrar.send(Server.areas.add("Riverside"))
  registrar.send(Server.streets.record(area_id, names))
  Town { registrar, ann: joined("ann"), dee: invited("dee", :dispatcher).0, area_id }
}

pub fn Town.street_names(self) -> List<Text> {
  @ann.send(Server.streets.register(@area_id)).streets.map(street => street.name).sorted()
}

pub fn Town.street_id(self, name: Str) -> Text {
  listed = @ann.send(Server.streets.register(@area_id)).streets
  listed.first_where(street => street.name == name)?.id else panic("it isn't listed")
}
