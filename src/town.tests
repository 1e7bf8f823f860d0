// The town that most scenes begin from.
import calls { ExportCall, Seen }
import server/scenarios { Checkpoint, TestClient, last_as_reply, wait }
import ./account { joined, signed_in }
import ./areas
import ./case_files
import ./clashes { Clash, Verdict }
import ./decisions
import ./people { invited }
import ./proposals { Plans, Summary }
import ./ready_names { Report }
import ./stages { Stage }
import ./streets { StreetName }
import ./submission_files
import ./submissions { StreetEntry }

// Ann is a developer and Dee is a dispatcher. The area is called Riverside.
pub data Town { registrar: TestClient, ann: TestClient, dee: TestClient, area_id: Text }

pub fn Town.new(names: List<StreetName>) -> Town {
  registrar = signed_in("registrar")
  area_id = registrar.send(Server.areas.add("Riverside"))
  registrar.send(Server.streets.record(area_id, names))
  Town { registrar, ann: joined("ann"), dee: invited("dee", :dispatcher).0, area_id }
}

pub fn Town.street_names(self) -> List<Text> {
  @ann.send(Server.streets.register(@area_id)).streets.map(street => street.name).sorted()
}

pub fn Town.street_id(self, name: Str) -> Text {
  listed = @ann.send(Server.streets.register(@area_id)).streets
  listed.first_where(street => street.name == name)?.id else panic("it isn't listed")
}

pub fn Town.retire(self, name: Str) {
  @registrar.send(Server.streets.retire(@area_id, @street_id(name), "Gone"))
}

pub fn proposing(area_id: Str, name: StreetName) -> ExportCall<Text> {
  plans = Plans { development: "Mill Quarter", location: "By the weir", meaning: "" }
  Server.proposals.propose(area_id, name, plans)
}

// Has Ann propose a name, and returns the proposal's id.
pub fn Town.propose(self, name: StreetName) -> Text { @ann.send(proposing(@area_id, name)) }

pub fn clashes_of(reader: TestClient, id: Str) -> List<Clash> {
  reader.send(Server.case_files.open(id)).clashes
}

// Returns the call that this dispatcher's page would make, given what it shows now.
pub fn answering(dispatcher: TestClient, id: Str, street: Str, verdict: Verdict) -> ExportCall<()> {
  shown = clashes_of(dispatcher, id)
  clash = shown.first_where(it => it.street == street) else panic("there's no such clash")
  note = if verdict is :object { "They sound the same on a radio." } else { "" }
  Server.clashes.answer(Seen.of(clash.question), verdict, note)
}

pub fn Town.consent(self, id: Str, street: Str) { @dee.send(answering(@dee, id, street, :consent)) }
pub fn Town.object(self, id: Str, street: Str) { @dee.send(answering(@dee, id, street, :object)) }

pub fn approving(registrar: TestClient, id: Str) -> ExportCall<()> {
  Server.decisions.approve(Seen.of(registrar.send(Server.case_files.open(id)).docket), "")
}

pub fn rejecting(registrar: TestClient, id: Str, reason: Str) -> ExportCall<()> {
  Server.decisions.reject(Seen.of(registrar.send(Server.case_files.open(id)).docket), reason)
}

pub fn Town.approve(self, id: Str) { @registrar.send(approving(@registrar, id)) }

// How many mails Ann has had, and the lines of the latest.
pub fn anns_mail(since: Checkpoint) -> (Int, List<Text>) {
  wait(30s)
  sent = since.outgoing_calls("MAIL ann@example.com")
  if sent.is_empty() { return (0, []) }
  (sent.size, last_as_reply(sent).body.lines().filter(it => not it.is_blank()).map(it => Text(it)))
}

// ## Submissions

// `names` has a list for each planned street.
pub fn submitting(area_id: Str, names: List<List<Text>>) -> ExportCall<Text> {
  locations: [Str] = ["By the weir", "Behind the school", "Along the ridge"]
  entries = List.filled_by(names.size, at => StreetEntry {
    location: if at < locations.size { Text(locations[at]) } else { "Plot {at + 1}" },
    names: names[at],
  })

  Server.submissions.submit(area_id, "Mill Quarter", entries)
}

// Has Ann submit Mill Quarter, and returns the submission's id.
pub fn Town.submit(self, names: List<List<Text>>) -> Text { @ann.send(submitting(@area_id, names)) }

// A town that lists only Vine Street, and the id of Ann's submission there.
pub fn mill_quarter() -> (Town, Text) {
  town = Town(["Vine Street"])
  id = town.submit([["Pine Road", "Heron Way", "Larkspur Lane"], ["Quarry Road", "Wine Court"]])
  (town, id)
}

// Returns the call that this registrar's page would make, if they opened the ready names now.
pub fn approving_ready(registrar: TestClient, id: Str) -> ExportCall<Report> {
  listed = registrar.send(Server.submission_files.open(id)).to_approve
  Server.ready_names.approve(id, listed.map(it => it.id), "")
}

// ## Ann's proposals

// Her latest proposal of this name, as her table of proposals has it.
pub fn Town.proposal(self, name: Str) -> Summary {
  proposed = @ann.send(Server.proposals.list())
  proposed.last_where(it => it.name == name) else panic("it wasn't proposed")
}

pub fn Town.id_of(self, name: Str) -> Text { @proposal(name).id }

// These three give stages as a proposal's own page, her table and a submission's page have them.
pub fn Town.stage(self, id: Str) -> Stage { @ann.send(Server.case_files.open(id)).summary.stage }

pub fn Town.stages(self) -> List<Stage> { @ann.send(Server.proposals.list()).map(it => it.stage) }

pub fn Town.stages_in(self, submission_id: Str) -> List<Stage> {
  planned = @registrar.send(Server.submission_files.open(submission_id)).streets
  planned.flat_map(street => street.choices.map(it => it.stage))
}

pub fn Town.withdraw(self, name: Str) { @ann.send(Server.decisions.withdraw(@id_of(name))) }
pub fn Town.reject(self, name: Str) { @registrar.send(rejecting(@registrar, @id_of(name), "No.")) }
