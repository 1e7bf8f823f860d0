// The town that most scenes begin from.
import calls { ExportCall, Seen }
import server/scenarios { TestClient }
import ./account { joined, signed_in }
import ./areas
import ./case_files
import ./clashes { Clash, Verdict }
import ./decisions
import ./people { invited }
import ./proposals { Plans }
import ./streets { StreetName }
import ./submissions { StreetEntry }

// Ann is a developer and Dee is a dispatcher. The area is called Riverside.
pub data Town { registrar: TestClient, ann: TestClient, dee: TestClient, area_id: Text }

pub fn Town.new(names: List<StreetName>) -> Town {
  registrar = signed_in("registrar")
  area_id = registrar.send(Server.areas.add("Riverside"))
  registrar.send(Server.streets.record(area_id, names))
  Town { registrar, ann: joined("ann"), dee: invited("dee", :dispatcher).0, area_id }
}

pub fn Town.street_names(self) -> List<Text> {
  @ann.send(Server.streets.register(@area_id)).streets.map(street => street.name).sorted()
}

pub fn Town.street_id(self, name: Str) -> Text {
  listed = @ann.send(Server.streets.register(@area_id)).streets
  listed.first_where(street => street.name == name)?.id else panic("it isn't listed")
}

pub fn Town.retire(self, name: Str) {
  @registrar.send(Server.streets.retire(@area_id, @street_id(name), "Gone"))
}

pub fn proposing(area_id: Str, name: StreetName) -> ExportCall<Text> {
  plans = Plans { development: "Mill Quarter", location: "By the weir", meaning: "" }
  Server.proposals.propose(area_id, name, plans)
}

// Has Ann propose a name, and returns the proposal's id.
pub fn Town.propose(self, name: StreetName) -> Text { @ann.send(proposing(@area_id, name)) }

pub fn clashes_of(reader: TestClient, id: Str) -> List<Clash> {
  reader.send(Server.case_files.open(id)).clashes
}

// Returns the call that this dispatcher's page would make, given what it shows now.
pub fn answering(dispatcher: TestClient, id: Str, street: Str, verdict: Verdict) -> ExportCall<()> {
  shown = clashes_of(dispatcher, id)
  clash = shown.first_where(it => it.street == street) else panic("there's no such clash")
  note = if verdict is :object { "They sound the same on a radio." } else { "" }
  Server.clashes.answer(Seen.of(clash.question), verdict, note)
}

pub fn Town.consent(self, id: Str, street: Str) { @dee.send(answering(@dee, id, street, :consent)) }
pub fn Town.object(self, id: Str, street: Str) { @dee.send(answering(@dee, id, street, :object)) }

pub fn approving(registrar: TestClient, id: Str) -> ExportCall<()> {
  Server.decisions.approve(Seen.of(registrar.send(Server.case_files.open(id)).docket), "")
}

pub fn rejecting(registrar: TestClient, id: Str, reason: Str) -> ExportCall<()> {
  Server.decisions.reject(Seen.of(registrar.send(Server.case_files.open(id)).docket), reason)
}

pub fn Town.approve(self, id: Str) { @registrar.send(approving(@registrar, id)) }

// ## Submissions

// `names` has a list for each planned street.
pub fn submitting(area_id: Str, names: List<List<Text>>) -> ExportCall<Text> {
  locations: [Str] = ["By the weir", "Behind the school", "Along the ridge"]
  entries = List.filled_by(names.size, at => StreetEntry {
    location: if at < locations.size { Text(locations[at]) } else { "Plot {at + 1}" },
    names: names[at],
  })

  Server.submissions.submit(area_id, "Mill Quarter", entries)
}

// Has Ann submit Mill Quarter, and returns the submission's id.
pub fn Town.submit(self, names: List<List<Text>>) -> Text { @ann.send(submitting(@area_id, names)) }

// A town that lists only Vine Street, and the id of Ann's submission there.
pub fn mill_quarter() -> (Town, Text) {
  town = Town(["Vine Street"])
  id = town.submit([["Pine Road", "Heron Way", "Larkspur Lane"], ["Quarry Road", "Wine Court"]])
  (town, id)
}

// The id of Ann's latest proposal of this name.
pub fn Town.id_of(self, name: Str) -> Text {
  proposed = @ann.send(Server.proposals.list())
  proposed.last_where(it => it.name == name)?.id else panic("it wasn't proposed")
}

pub fn Town.withdraw(self, name: Str) { @ann.send(Server.decisions.withdraw(@id_of(name))) }
pub fn Town.reject(self, name: Str) { @registrar.send(rejecting(@registrar, @id_of(name), "No.")) }
