import calls { ExportCall }
import tasks
import server/scenarios { Checkpoint, TestClient, checkpoint, last_as_reply, wait }
import ./account { joined }
import ./case_files
import ./main { play }
import ./people { invited }
import ./stages { Stage }
import ./streets
import ./submission_files
import ./town { Town, approving, submitting }

with scenarios

// The ticket's cases start here. Quarry Road and Heron Way are ready, and Pine Road has a clash.
fn three_streets() -> (Town, Text) {
  town = Town(["Vine Street"])
  id = town.submit([
    ["Quarry Road", "Larkspur Lane"],
    ["Pine Road", "Foxglove Drive"],
    ["Heron Way"],
  ])
  (town, id)
}

fn ready_for(reader: TestClient, id: Str) -> List<Text> {
  reader.send(Server.submission_files.open(id)).to_approve.map(it => it.name)
}

// Returns the call that this registrar's page would make, if they opened the list now.
fn confirming(registrar: TestClient, id: Str) -> ExportCall<Report> {
  listed = registrar.send(Server.submission_files.open(id)).to_approve
  Server.ready_names.approve(id, listed.map(it => it.id), "")
}

fn stages_in(town: Town, id: Str) -> List<Stage> {
  planned = town.registrar.send(Server.submission_files.open(id)).streets
  planned.flat_map(street => street.choices.map(it => it.stage))
}

// Who approved the name, and their note, for each approval in its history.
fn approvals_of(town: Town, name: Str) -> List<(Text, Text)> {
  history = town.ann.send(Server.case_files.open(town.id_of(name))).history
  history.filter(it => it.deed is :set_status(:approved)).map(it => (it.by, it.note))
}

// How many mails Ann has had, and the lines of the latest.
fn anns_mail(since: Checkpoint) -> (Int, List<Text>) {
  wait(30s)
  sent = since.outgoing_calls("MAIL ann@example.com")
  if sent.is_empty() { return (0, []) }
  (sent.size, last_as_reply(sent).body.lines().filter(it => not it.is_blank()).map(it => Text(it)))
}

test "it leaves other proposals alone, and one that's approved alone gets its own mail" {
  play(() => {
    ((town, id), since) = (three_streets(), checkpoint())
    (zinc, second) = (town.propose("Zinc Way"), town.submit([["Osprey Court"]]))
    expect ready_for(town.registrar, id) == ["Quarry Road", "Heron Way"]
    _ = town.registrar.send(confirming(town.registrar, id))
    expect anns_mail(since)
      == (
        1,
        [
          "2 street names have been approved:",
          "Quarry Road",
          "Heron Way",
          "https://app.example/submissions/{id}",
        ],
      )
    expect town.ann.send(Server.case_files.open(zinc)).summary.stage is :ready
    expect stages_in(town, second) == [:ready]

    osprey = town.id_of("Osprey Court")
    town.approve(osprey)
    expect anns_mail(since)
      == (2, ["Osprey Court has been approved.", "https://app.example/proposals/{osprey}"])
  })
}

test "of two listed names that resemble each other, the second waits for consent" {
  play(() => {
    town = Town([])
    id = town.submit([["Pine Road"], ["Vine Street", "Larkspur Lane"], ["Heron Way"]])
    why = "Vine Street resembles Pine Road, and no dispatcher has consented to that yet."
    expect town.registrar.send(confirming(town.registrar, id)) == Report {
      approved: ["Pine Road", "Heron Way"],
      skipped: [Skipped { name: "Vine Street", why }],
    }

    expect stages_in(town, id) == [:approved, :with_dispatch, :in_reserve, :approved]

    town.consent(town.id_of("Vine Street"), "Pine Road")
    expect town.registrar.send(confirming(town.registrar, id)).approved == ["Vine Street"]
  })
}

test "but it doesn't wait for a look-alike that wasn't approved" {
  play(() => {
    town = Town([])
    call = confirming(town.registrar, town.submit([["Pine Road"], ["Vine Street"]]))
    town.reject("Pine Road")
    expect town.registrar.send(call) == Report {
      approved: ["Vine Street"],
      skipped: [Skipped { name: "Pine Road", why: "Pine Road has already been rejected." }],
    }
  })
}

test "each listed name is checked against the streets and the answers as they are by then" {
  play(() => {
    town = Town(["Vine Street", "Oak Road"])
    id = town.submit([["Pine Road"], ["Oaks Lane"], ["Quarry Road"], ["Heron Way"]])
    town.consent(town.id_of("Pine Road"), "Vine Street")
    town.consent(town.id_of("Oaks Lane"), "Oak Road")
    call = confirming(town.registrar, id)

    town.object(town.id_of("Pine Road"), "Vine Street")
    town.object(town.id_of("Oaks Lane"), "Oak Road")
    town.retire("Oak Road")
    town.registrar.send(Server.streets.record(town.area_id, ["Quarry Lane", "Heron Court"]))
    town.consent(town.id_of("Heron Way"), "Heron Court")

    report = town.registrar.send(call)
    expect report.approved == ["Heron Way"]
    expect report.skipped.map(it => it.why) == [
      "A dispatcher objects to Pine Road beside Vine Street.",
      "A dispatcher objects to Oaks Lane beside Oak Road, which has since been retired.",
      "Quarry Road resembles Quarry Lane, and no dispatcher has consented to that yet.",
    ]
    expect stages_in(town, id) == [:objected, :objected, :with_dispatch, :approved]
  })
}

test "a list that the page couldn't have shown approves nothing" {
  play(() => {
    (town, id) = three_streets()
    _ = (town.propose("Zinc Way"), town.submit([["Alder Court"], ["Osprey Court"]]))
    (quarry, before, since) = (town.id_of("Quarry Road"), stages_in(town, id), checkpoint())
    others = ["Zinc Way", "Osprey Court", "Quarry Road", "Larkspur Lane"].map(it => town.id_of(it))
    lists = others.map(other => List<Text>() + [copy quarry, copy other])
    for listed in lists + [[copy quarry, "nothing"], [town.id_of("Heron Way"), copy quarry]] {
      expect town.registrar.send(Server.ready_names.approve(id, listed, "")) fails e
        and e.message == "That isn't a list of this submission's names."
    }

    reserve = Server.ready_names.approve(id, [town.id_of("Larkspur Lane")], "")
    expect town.registrar.send(reserve).skipped.map(it => it.why)
      == ["Larkspur Lane is in reserve, since a better choice is still open."]
    expect stages_in(town, id) == before and town.street_names() == ["Vine Street"]
    expect anns_mail(since).0 == 0
  })
}

test "a registrar can't approve a submission that they sent as a developer" {
  play(() => {
    (town, (bo, bo_id)) = (Town([]), invited("bo"))
    id = bo.send(submitting(town.area_id, [["Heron Way"]]))
    town.registrar.send(Server.people.set_role(bo_id, :registrar))
    expect ready_for(bo, id) == [] and ready_for(town.registrar, id) == ["Heron Way"]
    expect bo.send(confirming(town.registrar, id)) fails e and e.kind is :forbidden
    expect stages_in(town, id) == [:ready]
  })
}

test "however two lists and a withdrawal race, each report has just the names that it approved" {
  play(() => {
    ((town, id), (rex, _)) = (three_streets(), invited("rex", :registrar))
    (registrars, call) = ([copy town.registrar, copy rex], confirming(rex, id))
    withdrawal = Server.decisions.withdraw(town.id_of("Quarry Road"))
    reported = simulate(only: [], () => tasks.map_index(3, i => {
      if i < 2 { return registrars[i].send(call).approved }
      _ = town.ann.post_call(withdrawal)
      List<Text>()
    }))

    for name in ["Quarry Road", "Heron Way"] {
      approvers = approvals_of(town, name).map(it => it.0)
      expect reported[0].has(name) == (approvers == ["Town Registrar"])
      expect reported[1].has(name) == (approvers == ["rex"])
    }

    expect town.street_names() == (reported[0] + reported[1] + ["Vine Street"]).sorted()
    expect town.street_names().has("Heron Way")
    expect stages_in(town, id)[..2] is [:approved, :not_needed] | [:withdrawn, :ready]
  })
}

test "the approvals and their mail are saved together and once, even if the server or its disk fails" {
  set_time_limit(5m)
  play(() => {
    ((town, id), since) = (three_streets(), checkpoint())
    (registrar, call) =
      (town.registrar.with_header("idempotency-key", "k1"), confirming(town.registrar, id))
    _ = simulate(() => registrar.post_call(call))
    expect registrar.send(call) == Report { approved: ["Quarry Road", "Heron Way"], skipped: [] }
    expect stages_in(town, id) == [:approved, :not_needed, :with_dispatch, :in_reserve, :approved]
    expect approvals_of(town, "Quarry Road").size == 1 and approvals_of(town, "Heron Way").size == 1

    // A mail that's cut off by a crash may rightly be sent twice.
    wait(20m)
    expect anns_mail(since).1[1..3] == ["Quarry Road", "Heron Way"]
  })
}
