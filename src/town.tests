// The town that most scenes begin from.
import calls { ExportCall }
import server/scenarios { TestClient }
import ./account { joined, signed_in }
import ./areas
import ./people { invited }
import ./proposals { Plans }
import ./streets { StreetName }

// Ann is a developer and Dee is a dispatcher. The area is called Riverside.
pub data Town { registrar: TestClient, ann: TestClient, dee: TestClient, area_id: Text }

pub fn Town.new(names: List<StreetName>) -> Town {
  registrar = signed_in("registrar")
  area_id = registrar.send(Server.areas.add("Riverside"))
  registrar.send(Server.streets.record(area_id, names))
  Town { registrar, ann: joined("ann"), dee: invited("dee", :dispatcher).0, area_id }
}

pub fn Town.street_names(self) -> List<Text> {
  @ann.send(Server.streets.register(@area_id)).streets.map(street => street.name).sorted()
}

pub fn Town.street_id(self, name: Str) -> Text {
  listed = @ann.send(Server.streets.register(@area_id)).streets
  listed.first_where(street => street.name == name)?.id else panic("it isn't listed")
}

pub fn proposing(area_id: Str, name: StreetName) -> ExportCall<Text> {
  plans = Plans { development: "Mill Quarter", location: "By the weir", meaning: "" }
  Server.proposals.propose(area_id, name, plans)
}

// Has Ann propose a name, and returns the proposal's id.
pub fn Town.propose(self, name: StreetName) -> Text { @ann.send(proposing(@area_id, name)) }
