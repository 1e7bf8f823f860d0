import tasks
import test_tabs { BrowserTab, css }
import server/scenarios { TestClient, checkpoint, kill, start, wait }
import ./account { joined }
import ./case_files
import ./main { play }
import ./people { invited }
import ./streets
import ./submission_files
import ./submissions { Label, StreetEntry }
import ./town { Town, anns_mail, approving, approving_ready, submitting }

with scenarios

// Quarry Road and Heron Way are ready, and Pine Road has a clash.
fn three_streets() -> (Town, Text) {
  town = Town(["Vine Street"])
  id = town.submit([
    ["Quarry Road", "Larkspur Lane"],
    ["Pine Road", "Foxglove Drive"],
    ["Heron Way"],
  ])
  (town, id)
}

fn ready_for(reader: TestClient, id: Str) -> List<Text> {
  reader.send(Server.submission_files.open(id)).to_approve.map(it => it.name)
}

// Who approved the name, and their note, for each approval in its history.
fn approvals_of(town: Town, name: Str) -> List<(Text, Text)> {
  history = town.ann.send(Server.case_files.open(town.id_of(name))).history
  history.filter(it => it.deed is :set_status(:approved)).map(it => (it.by, it.note))
}

test "it leaves other proposals alone, and one that's approved alone gets its own mail" {
  play(() => {
    ((town, id), since) = (three_streets(), checkpoint())
    (zinc, second) = (town.propose("Zinc Way"), town.submit([["Osprey Court"]]))
    expect ready_for(town.registrar, id) == ["Quarry Road", "Heron Way"]
    _ = town.registrar.send(approving_ready(town.registrar, id))
    expect anns_mail(since)
      == (
        1,
        [
          "2 street names have been approved:",
          "Quarry Road",
          "Heron Way",
          "https://app.example/submissions/{id}",
        ],
      )
    expect town.stage(zinc) is :ready
    expect town.stages_in(second) == [:ready]

    osprey = town.id_of("Osprey Court")
    town.approve(osprey)
    expect anns_mail(since)
      == (2, ["Osprey Court has been approved.", "https://app.example/proposals/{osprey}"])
  })
}

test "of two listed names that resemble each other, the second waits for consent" {
  play(() => {
    town = Town([])
    id = town.submit([["Pine Road"], ["Vine Street", "Larkspur Lane"], ["Heron Way"]])
    why = "Vine Street resembles Pine Road, and no dispatcher has consented to that yet."
    expect town.registrar.send(approving_ready(town.registrar, id)) == Report {
      approved: ["Pine Road", "Heron Way"],
      skipped: [Skipped { name: "Vine Street", why }],
    }

    expect town.stages_in(id) == [:approved, :with_dispatch, :in_reserve, :approved]

    town.consent(town.id_of("Vine Street"), "Pine Road")
    expect town.registrar.send(approving_ready(town.registrar, id)).approved == ["Vine Street"]
  })
}

test "but it doesn't wait for a look-alike that wasn't approved" {
  play(() => {
    town = Town([])
    call = approving_ready(town.registrar, town.submit([["Pine Road"], ["Vine Street"]]))
    town.reject("Pine Road")
    expect town.registrar.send(call) == Report {
      approved: ["Vine Street"],
      skipped: [Skipped { name: "Pine Road", why: "Pine Road has already been rejected." }],
    }
  })
}

test "each listed name is checked against the streets and the answers as they are by then" {
  play(() => {
    town = Town(["Vine Street", "Oak Road"])
    id = town.submit([["Pine Road"], ["Oaks Lane"], ["Quarry Road"], ["Heron Way"]])
    town.consent(town.id_of("Pine Road"), "Vine Street")
    town.consent(town.id_of("Oaks Lane"), "Oak Road")
    call = approving_ready(town.registrar, id)

    town.object(town.id_of("Pine Road"), "Vine Street")
    town.object(town.id_of("Oaks Lane"), "Oak Road")
    town.retire("Oak Road")
    town.registrar.send(Server.streets.record(town.area_id, ["Quarry Lane", "Heron Court"]))
    town.consent(town.id_of("Heron Way"), "Heron Court")

    report = town.registrar.send(call)
    expect report.approved == ["Heron Way"]
    expect report.skipped.map(it => it.why) == [
      "A dispatcher objects to Pine Road beside Vine Street.",
      "A dispatcher objects to Oaks Lane beside Oak Road, which has since been retired.",
      "Quarry Road resembles Quarry Lane, and no dispatcher has consented to that yet.",
    ]
    expect town.stages_in(id) == [:objected, :objected, :with_dispatch, :approved]
  })
}

test "a list that the page couldn't have shown approves nothing" {
  play(() => {
    (town, id) = three_streets()
    _ = (town.propose("Zinc Way"), town.submit([["Alder Court"], ["Osprey Court"]]))
    (quarry, before, since) = (town.id_of("Quarry Road"), town.stages_in(id), checkpoint())
    others = ["Zinc Way", "Osprey Court", "Quarry Road", "Larkspur Lane"].map(it => town.id_of(it))
    lists = others.map(other => List<Text>() + [copy quarry, copy other])
    for listed in lists + [[copy quarry, "nothing"], [town.id_of("Heron Way"), copy quarry]] {
      expect town.registrar.send(Server.ready_names.approve(id, listed, "")) fails e
        and e.message == "That isn't a list of this submission's names."
    }

    reserve = Server.ready_names.approve(id, [town.id_of("Larkspur Lane")], "")
    expect town.registrar.send(reserve).skipped.map(it => it.why)
      == ["Larkspur Lane is in reserve, since a better choice is still open."]
    expect town.stages_in(id) == before and town.street_names() == ["Vine Street"]
    expect anns_mail(since).0 == 0
  })
}

test "a registrar can't approve a submission that they sent as a developer" {
  play(() => {
    (town, (bo, bo_id)) = (Town([]), invited("bo"))
    id = bo.send(submitting(town.area_id, [["Heron Way"]]))
    town.registrar.send(Server.people.set_role(bo_id, :registrar))
    expect ready_for(bo, id) == [] and ready_for(town.registrar, id) == ["Heron Way"]
    expect bo.send(approving_ready(town.registrar, id)) fails e and e.kind is :forbidden
    expect town.stages_in(id) == [:ready]
  })
}

test "however two lists and a withdrawal race, each report has just the names that it approved" {
  play(() => {
    ((town, id), (rex, _)) = (three_streets(), invited("rex", :registrar))
    (registrars, call) = ([copy town.registrar, copy rex], approving_ready(rex, id))
    withdrawal = Server.decisions.withdraw(town.id_of("Quarry Road"))
    reported = simulate(only: [], () => tasks.map_index(3, i => {
      if i < 2 { return registrars[i].send(call).approved }
      _ = town.ann.post_call(withdrawal)
      List<Text>()
    }))

    for name in ["Quarry Road", "Heron Way"] {
      approvers = approvals_of(town, name).map(it => it.0)
      expect reported[0].has(name) == (approvers == ["Town Registrar"])
      expect reported[1].has(name) == (approvers == ["rex"])
    }

    expect town.street_names() == (reported[0] + reported[1] + ["Vine Street"]).sorted()
    expect town.street_names().has("Heron Way")
    expect town.stages_in(id)[..2] is [:approved, :not_needed] | [:withdrawn, :ready]
  })
}

test "the approvals and their mail are saved together and once, even if the server or its disk fails" {
  set_time_limit(5m)
  play(() => {
    ((town, id), since) = (three_streets(), checkpoint())
    (registrar, call) =
      (town.registrar.with_header("idempotency-key", "k1"), approving_ready(town.registrar, id))
    _ = simulate(() => registrar.post_call(call))
    expect registrar.send(call) == Report { approved: ["Quarry Road", "Heron Way"], skipped: [] }
    expect town.stages_in(id) == [:approved, :not_needed, :with_dispatch, :in_reserve, :approved]
    expect approvals_of(town, "Quarry Road").size == 1 and approvals_of(town, "Heron Way").size == 1

    // A mail that's cut off by a crash may rightly be sent twice.
    wait(20m)
    expect anns_mail(since).1[1..3] == ["Quarry Road", "Heron Way"]
  })
}

// ## Through the page

const button = "Approve ready names"

fn open_list(registrar: TestClient, id: Str) -> BrowserTab {
  tab = registrar.open_tab("/submissions/{id}")
  tab.click(button)
  tab
}

fn list_in(tab: BrowserTab) -> List<Text> { tab.texts(css(".ready-names .sign")) }

fn report_in(tab: BrowserTab) -> List<Text> { tab.texts(css(".report strong, .report p")) }

test "the registrar approves the ready names together, and later one that has become ready"
    with test_tabs {
  play(() => {
    ((town, id), since) = (three_streets(), checkpoint())
    tab = open_list(town.registrar, id)
    expect list_in(tab) == ["Quarry Road", "Heron Way"]
    expect tab.texts(css(".ready-names .location")) == ["By the weir", "Along the ridge"]
    tab.type("Note to the developer", "Not yet")
    tab.click("Cancel")
    expect list_in(tab) == [] and report_in(tab) == []
    expect town.stages_in(id) == [:ready, :in_reserve, :with_dispatch, :in_reserve, :ready]

    tab.click(button)
    expect tab.value("Note to the developer") == ""
    tab.type("Note to the developer", "Agreed in January")
    tab.click("Approve 2 names")
    expect report_in(tab) == ["2 names were approved", "Quarry Road, Heron Way"]
    expect tab.texts(css(".progress")) == ["2 of 3 streets named"]
    expect not tab.is_visible(button) and list_in(tab) == []
    link: Text = "https://app.example/submissions/{id}"
    expect anns_mail(since)
      == (1, ["2 street names have been approved:", "Quarry Road", "Heron Way", link])

    if each(false, true) {
      kill()
      start([])
    }

    expect town.stages_in(id) == [:approved, :not_needed, :with_dispatch, :in_reserve, :approved]
    expect town.street_names() == ["Heron Way", "Quarry Road", "Vine Street"]
    for name in ["Quarry Road", "Heron Way"] {
      expect approvals_of(town, name) == [("Town Registrar", "Agreed in January")]
    }

    town.consent(town.id_of("Pine Road"), "Vine Street")
    wait(1m)
    tab.click(button)
    expect list_in(tab) == ["Pine Road"]
    tab.click("Approve 1 name")
    expect report_in(tab) == ["1 name was approved", "Pine Road"]
    expect approvals_of(town, "Pine Road") == [("Town Registrar", "")]
    expect anns_mail(since) == (2, ["1 street name has been approved:", "Pine Road", link])

    tab.click("Letter for the plat")
    by: Text = "Approved by Town Registrar on Mar 1, 2027"
    expect not tab.is_visible("Incomplete")
    expect tab.texts(css(".lines p")) == [
      "By the weir", "Quarry Road", by,
      "Behind the school", "Pine Road", by,
      "Along the ridge", "Heron Way", by,
    ]
  })
}

test "an open list stays as it was, so a name that's ready only by now is left alone"
    with test_tabs {
  play(() => {
    ((town, id), since) = (three_streets(), checkpoint())
    tab = open_list(town.registrar, id)
    town.withdraw("Quarry Road")
    town.consent(town.id_of("Pine Road"), "Vine Street")
    wait(each(0s, 1m))
    expect list_in(tab) == ["Quarry Road", "Heron Way"]

    tab.click("Approve 2 names")
    expect report_in(tab) == [
      "1 name was approved",
      "Heron Way",
      "Quarry Road wasn't approved in this step",
      "Quarry Road has already been withdrawn.",
    ]
    expect anns_mail(since)
      == (
        1,
        ["1 street name has been approved:", "Heron Way", "https://app.example/submissions/{id}"],
      )
    expect town.stages_in(id) == [:withdrawn, :ready, :ready, :in_reserve, :approved]
    tab.click(button)
    expect list_in(tab) == ["Larkspur Lane", "Pine Road"]
  })
}

test "the second of two registrars is told that the names had been approved already"
    with test_tabs {
  play(() => {
    ((town, id), (rex, _), since) = (three_streets(), invited("rex", :registrar), checkpoint())
    (first, second) = (open_list(town.registrar, id), open_list(rex, id))
    first.click("Approve 2 names")
    wait(each(0s, 1m))
    second.click("Approve 2 names")
    expect report_in(second) == [
      "No name was approved",
      "Nothing has changed.",
      "Quarry Road wasn't approved in this step",
      "Quarry Road has already been approved.",
      "Heron Way wasn't approved in this step",
      "Heron Way has already been approved.",
    ]
    for name in ["Quarry Road", "Heron Way"] {
      expect approvals_of(town, name) == [("Town Registrar", "")]
    }

    expect anns_mail(since).0 == 1
  })
}

test "nobody but a registrar has the button, or can send its request" with test_tabs {
  play(() => {
    ((town, id), bo, since) = (three_streets(), joined("bo"), checkpoint())
    call = each(approving_ready(town.registrar, id), Server.ready_names.approve(id, [], ""))
    for person in [copy town.ann, copy town.dee] {
      tab = person.open_tab("/submissions/{id}")
      expect tab.is_visible("Letter for the plat") and not tab.is_visible(button)
      expect person.send(call) fails e and e.kind is :forbidden
    }

    for guess in [call, Server.ready_names.approve("nothing", [], "")] {
      expect bo.send(guess) fails e
        and (e.kind, e.message) == (:not_found, "There's no such submission.")
    }

    expect town.stages_in(id) == [:ready, :in_reserve, :with_dispatch, :in_reserve, :ready]
    expect town.street_names() == ["Vine Street"] and anns_mail(since).0 == 0
  })
}

test "the page reports the approvals even if their reply is lost, or the list is closed too late"
    with test_tabs {
  play(() => {
    ((town, id), since) = (three_streets(), checkpoint())
    tab = open_list(town.registrar, id)
    tab.set_network(each(:lost_reply(1), :late_request(5s)))
    tab.click("Approve 2 names")
    if each(false, true) { tab.press("escape") }
    wait(1m)
    expect report_in(tab) == ["2 names were approved", "Quarry Road, Heron Way"]
    expect anns_mail(since).0 == 1
  })
}

test "a note that's too long approves nothing, and the list stays open" with test_tabs {
  play(() => {
    (town, id) = three_streets()
    tab = open_list(town.registrar, id)
    tab.type("Note to the developer", "x".repeat(1_001))
    tab.click("Approve 2 names")
    expect tab.has_text(css("dialog"), "Keep it to 1,000 characters.")
    expect ready_for(town.registrar, id) == ["Quarry Road", "Heron Way"]
  })
}

test "the button, the longest list and its report fit a phone" with test_tabs {
  test_tabs.browser_only()
  set_time_limit(3m)
  play(() => {
    (town, long) = (Town([]), Label("W".repeat(200)))
    planned =
      List.filled_by(50, at => StreetEntry { location: long, names: ["W".repeat(58) + "{at}"] })
    id = town.ann.send(Server.submissions.submit(town.area_id, long, planned))
    tab = town.registrar.open_tab("/submissions/{id}")
    tab.resize(each(340, 390, 770), 700)
    expect not tab.overflows_horizontally(css("html"))
    tab.click(button)
    expect list_in(tab).size == 50 and not tab.overflows_horizontally(css("dialog[open]"))
    tab.click("Approve 50 names")
    expect report_in(tab)[0] == "1 name was approved" and report_in(tab).size == 100
    expect not tab.overflows_horizontally(css("html"))
  })
}
