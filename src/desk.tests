import test_tabs { css }
import server/scenarios
import ./account { joined }
import ./areas
import ./decisions
import ./streets { StreetName }
import ./main { play }
import ./town { Town, proposing }

with scenarios

// Three names are ready, two are with dispatch, one has an objection, and two have closed. Bo has
// proposed Zinc Way in Hilltop, and the rest are Ann's.
fn busy_town() -> Town {
  town = Town(["Vine Street", "Pine Court", "Oak Road", "Elm Way"])
  (closed_last, closed_first) = (town.propose("Quarry Road"), town.propose("Harbor Way"))
  town.approve(closed_first)
  town.approve(closed_last)
  town.consent(town.propose("Pine Road"), "Vine Street")
  _ = town.propose("Helm Lane")
  town.object(town.propose("Oak Lane"), "Oak Road")
  town.consent(town.propose("Soak Way"), "Oak Road")
  _ = town.propose("Larkspur Lane")
  hilltop = town.registrar.send(Server.areas.add("Hilltop"))
  _ = joined("bo").send(proposing(hilltop, "Zinc Way"))
  town
}

test "the registrar's desk sorts the proposals by stage, oldest first" with test_tabs {
  play(() => {
    tab = busy_town().registrar.open_tab("/")
    expect tab.texts(css(".count")) == ["3", "2", "1"]
    expect tab.texts(css(".ready .sign")) == ["Soak Way", "Larkspur Lane", "Zinc Way"]
    expect tab.texts(css(".with_dispatch .sign")) == ["Pine Road", "Helm Lane"]
    expect tab.texts(css(".tray .tile > p")) == [
      "Dispatch has consented to every clash.",
      "No street in Riverside resembles it.",
      "No street in Hilltop resembles it.",
      "Dispatch has consented to 1 of 2 clashes.",
      "Dispatch has 1 clash to answer.",
      "It can't be approved while an objection stands.",
    ]
    expect tab.texts(css(".objected .sign")) == ["Oak Lane"]
    expect tab.texts(css(".closed .sign")) == ["Quarry Road", "Harbor Way"]

    tab.type("Area", "Hilltop")
    expect tab.texts(css(".count")) == ["1", "0", "0"]
    tab.click("Zinc Way")
    expect tab.texts(css("h1")) == ["Zinc Way"]
  })
}

test "a dispatcher works through the unanswered clashes" with test_tabs {
  play(() => {
    tab = busy_town().dee.open_tab("/")
    tab.type("Area", "Hilltop")
    expect tab.count(css(".clash")) == 0
    tab.type("Area", "All areas")
    expect tab.is_visible("2 clashes to answer")
    expect tab.texts(css(".clash h3")) == ["Same name as Pine Court", "One letter from Elm Way"]
    tab.click("Consent to Pine Road beside Pine Court")
    tab.click("Consent to Helm Lane beside Elm Way")
    expect tab.is_visible("No clash is waiting for an answer")
    expect tab.texts(css(".count")) == ["5", "0", "1"]

    // They stay where they were, so nothing moves under the pointer.
    expect tab.texts(css(".ruling")) == ["Consent given", "Consent given"]
    tab.reload()
    expect tab.count(css(".clash")) == 0
  })
}

test "a name with over 50 clashes is counted on the desk, and answered on its page" with test_tabs {
  set_time_limit(2m)
  play(() => {
    town = Town(List.filled_by(50, n => StreetName("County Road {n}")) + ["Elm Way"])
    id = town.propose("County Road 99")
    _ = town.propose("Helm Lane")
    expect town.dee.send(Server.desk.load()).open.map(case => case.to_answer.size) == [50, 1]

    town.registrar.send(Server.streets.record(town.area_id, ["County Road 50"]))
    town.consent(id, "County Road 7")
    tab = town.dee.open_tab("/")
    expect tab.is_visible("51 clashes to answer")
    expect tab.texts(css(".clash h3")) == ["One letter from Elm Way"]
    tab.click("Answer 50 clashes on this proposal's page")
    expect tab.count(css(".answer-form")) == 50
  })
}

test "a developer's desk has only their own proposals" with test_tabs {
  play(() => {
    tab = busy_town().ann.open_tab("/")
    expect tab.texts(css(".count")) == ["2", "2", "1"]
    expect tab.count(css(".clash")) == 0
    expect joined("cy").open_tab("/").is_visible("You haven't proposed a name yet.")
  })
}

test "a desk shows the six proposals that closed last, and the table has all" with test_tabs {
  play(() => {
    (town, bo) = (Town([]), joined("bo"))
    lots = List.filled_by(7, n => StreetName("Lot {n + 1}"))
    ids = lots.map(lot => bo.send(proposing(town.area_id, lot)))
    for id in ids.reversed() { bo.send(Server.decisions.withdraw(id)) }

    tab = bo.open_tab("/")
    expect tab.texts(css(".closed .sign")) == ["Lot 1", "Lot 2", "Lot 3", "Lot 4", "Lot 5", "Lot 6"]
    tab.click("Proposals")
    expect tab.texts(css(".row-link")).sorted() == lots.map(lot => Text(lot))
  })
}
