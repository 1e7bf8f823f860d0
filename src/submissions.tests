import calls { CallError }
import tasks
import test_tabs { BrowserTab, css }
import server/scenarios { kill, start, wait }
import ./account { joined }
import ./case_files
import ./main { play }
import ./town { Town, mill_quarter, proposing, submitting }
import ./streets

with scenarios

fn proposed_names(town: Town) -> List<Text> {
  town.dee.send(Server.proposals.list()).map(it => it.name)
}

fn faults(refusal: CallError) -> List<Text> {
  others = (refusal.others else []).map(it => "{it.field else ""}: {it.message}")
  ["{refusal.field else ""}: {refusal.message}"] + others
}

// Returns this many planned streets, with one name each.
fn lots(count: Int) -> List<List<Text>> { List.filled_by(count, n => ["Lot {n}"]) }

test "each name in a submission is a proposal, which holds its name" {
  play(() => {
    town = mill_quarter().0
    files =
      town.ann.send(Server.proposals.list()).map(it => town.ann.send(Server.case_files.open(it.id)))
    expect files.map(it => "{it.summary.name}, {it.location}, {it.summary.development}") == [
      "Pine Road, By the weir, Mill Quarter",
      "Heron Way, By the weir, Mill Quarter",
      "Larkspur Lane, By the weir, Mill Quarter",
      "Quarry Road, Behind the school, Mill Quarter",
      "Wine Court, Behind the school, Mill Quarter",
    ]

    taken = "Heron Way has been proposed in this area, and is waiting for a decision."
    expect joined("bo").send(proposing(town.area_id, "Heron Way")) fails e and e.message == taken
    expect town.registrar.send(Server.streets.record(town.area_id, ["Heron Way"])) fails e
      and e.message == taken
  })
}

test "a refusal points out each name at fault, and saves nothing" {
  play(() => {
    (town, bo) = (Town(["Vine Street"]), joined("bo"))
    _ = bo.send(proposing(town.area_id, "Elm Way"))
    sent = submitting(town.area_id, [
      ["Heron Way", "Vine St"],
      ["Quarry Road", "Heron Wy"],
      ["Oak?", "", "Elm Wy"],
      [" "],
    ])
    expect town.ann.send(sent) fails e
      and faults(e) == [
        "streets[0].names[1]: Vine Street is already a street in this area.",
        "streets[1].names[1]: It duplicates Heron Way, which is also in this submission.",
        "streets[2].names[0]: Use up to 60 Latin letters, digits and spaces.",
        "streets[2].names[2]: Elm Way has been proposed in this area, and is waiting for a decision.",
        "streets[3].names[0]: Give this street a name.",
      ]
    expect proposed_names(town) == ["Elm Way"]
    _ = bo.send(proposing(town.area_id, "Quarry Road"))
  })
}

test "even if all 150 are at fault" {
  play(() => {
    names: List<Text> = ["Vine St", "Vine Str", "Vine?"]
    expect Town(["Vine Street"]).submit(List.filled(50, names)) fails e and faults(e).size == 150
  })
}

test "a submission has 1 to 50 planned streets, each with one to three names" {
  play(() => {
    town = Town([])
    refused: List<List<List<Text>>> = [
      [],
      lots(51),
      [["Oak Road"], []],
      [["Oak Road", "Elm Way", "Ash Way", "Fir Way"]],
      [["Oak Road", "Oak Rd"]],
    ]
    for names in refused {
      expect town.ann.send(submitting(town.area_id, names)) fails e and e.kind is :invalid
    }

    expect proposed_names(town).is_empty()
    _ = town.submit([["", " Oak Road ", ""]] + lots(49))
    expect proposed_names(town).size == 50 and proposed_names(town)[0] == "Oak Road"
  })
}

test "only a developer submits, and only in an area that exists" {
  play(() => {
    town = Town([])
    for official in [copy town.dee, copy town.registrar] {
      expect official.send(submitting(town.area_id, lots(1))) fails e and e.kind is :forbidden
    }

    expect town.ann.send(submitting("nowhere", lots(1))) fails e and e.kind is :not_found
  })
}

test "a submission can't take a developer past 500 proposals" {
  set_time_limit(3m)
  play(() => {
    town = Town([])
    for batch in List.filled_by(498, n => "Lot {n}").chunks(150) {
      _ = town.submit(batch.chunks(3).map(names => names.map(it => it)))
    }

    expect town.submit([["Oak Road", "Elm Way"], ["Ash Way"]]) fails e
      and e.message.starts_with("You have 498 proposals")
    id = town.submit([["Oak Road"], ["Ash Way"]])
    expect town.ann.send(Server.submissions.add_choice(id, 0, "Elm Way")) fails e
      and e.message.starts_with("You have 500 proposals")
    expect proposed_names(town).size == 500
  })
}

test "a submission that's sent again after a restart is saved once" {
  play(() => {
    town = Town([])
    same_call = town.ann.with_header("idempotency-key", "k1")
    id = same_call.send(submitting(town.area_id, lots(2)))
    kill()
    start([])
    expect same_call.send(submitting(town.area_id, lots(2))) == id
    expect proposed_names(town) == ["Lot 0", "Lot 1"]
  })
}

test "of two submissions that share a name and are sent at once, just one is saved, whole" {
  play(() => {
    (town, bo) = (Town([]), joined("bo"))
    replies = simulate(only: [], () => tasks.map_index(2, i => match i {
      0 => town.ann.post_call(submitting(town.area_id, [["Oak Road"], ["Elm Way"]]))
      else => bo.post_call(submitting(town.area_id, [["Ash Way", "Elm Wy"]]))
    }))

    expect replies.map(reply => reply.status()).sorted() == [200, 400]
    expect proposed_names(town)
      == if replies[0].status() == 200 { ["Oak Road", "Elm Way"] } else { ["Ash Way", "Elm Wy"] }
  })
}

// ## The form

fn location_field(street: Int) -> Text { css("[aria-label='Street {street}'] > div > label input") }

pub fn name_field(street: Int, rank: Int) -> Text {
  css("[aria-label='Street {street}'] .choice:nth-child({rank}) input")
}

// Opens Ann's form, and types these names for each street.
pub fn filled_form(town: Town, names: List<List<Text>>) -> BrowserTab {
  tab = town.ann.open_tab("/")
  tab.click("Submit a development")
  tab.type("Development", "Mill Quarter")
  for at, choices in names {
    if at > 0 { tab.click("Add a street") }
    tab.type(location_field(at + 1), "Plot {at + 1}")
    for rank, name in choices { tab.type(name_field(at + 1, rank + 1), name) }
  }

  wait(1s)
  tab
}

test "the form submits once, whatever the network does, and opens the submission" with test_tabs {
  play(() => {
    town = Town([])
    tab = filled_form(town, [["Pine Road", "", "Heron Way"], ["Elm Way"], ["Quarry Road"]])
    tab.click("Remove street 2")
    tab.set_network(each(:ok, :lost_request(1), :lost_reply(1), :repeat(5s)))
    tab.click("Submit these names")
    wait(45s)
    expect proposed_names(town) == ["Pine Road", "Heron Way", "Quarry Road"]
    expect tab.texts(css("h1")) == ["Mill Quarter"]
    expect tab.texts(css(".planned h2")) == ["Plot 1", "Plot 3"]

    tab.visit("/submissions/new")
    expect tab.value("Development") == "" and tab.count(css(".planned")) == 1
  })
}

test "a refused form marks each name at fault, and keeps everything" with test_tabs {
  play(() => {
    town = Town(["Vine Street"])
    tab = filled_form(town, [["Heron Way", "Vine St"], ["Quarry Road", "", "Heron Wy"]])
    tab.click("Submit these names")
    expect tab.texts(css("[aria-label='Street 1'] .choice:nth-child(2) .field-error"))
      == ["Vine Street is already a street in this area."]
    expect tab.texts(css("[aria-label='Street 2'] .choice:nth-child(3) .field-error"))
      == ["It duplicates Heron Way, which is also in this submission."]
    expect tab.count(css(".field-error")) == 2 and proposed_names(town).is_empty()

    if each(false, true) { tab.reload() }
    expect tab.value("Development") == "Mill Quarter" and tab.value(location_field(2)) == "Plot 2"
    expect [name_field(1, 1), name_field(1, 2), name_field(2, 1), name_field(2, 3)].map(
      it => tab.value(it)
    ) == ["Heron Way", "Vine St", "Quarry Road", "Heron Wy"]

    tab.type(name_field(1, 2), "Zinc Way")
    tab.type(name_field(2, 3), "")
    tab.click("Submit these names")
    expect proposed_names(town) == ["Heron Way", "Zinc Way", "Quarry Road"]
  })
}

test "the form offers up to 50 streets, and isn't offered to an official" with test_tabs {
  set_time_limit(2m)
  play(() => {
    town = Town([])
    tab = town.ann.open_tab("/submissions/new")
    expect not tab.is_visible("Remove street 1")
    for _ in 1..50 { tab.click("Add a street") }

    expect tab.is_disabled("Add a street") and tab.count(css(".planned")) == 50
    expect not town.dee.open_tab("/submissions").is_visible("Submit a development")
    expect town.dee.open_tab("/submissions/new").count(css("form")) == 0
  })
}
