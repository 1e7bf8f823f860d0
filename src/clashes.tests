import tasks
import test_tabs { css }
import server/scenarios
import ./decisions
import ./main { play }
import ./people { invited }
import ./streets
import ./town { Town, answering, clashes_of, proposing }

with scenarios

fn rulings(town: Town, id: Str) -> List<Text> {
  clashes_of(town.registrar, id).map(clash => "{clash.street}: {clash.ruling.name}")
}

test "a consent counts for one street and one proposal" {
  play(() => {
    town = Town(["Vine Street", "Pine Court", "Elm Way"])
    (road, lane) = (town.propose("Pine Road"), town.propose("Pine Lane"))
    town.consent(road, "Vine Street")
    expect rulings(town, road) == ["Pine Court: unanswered", "Vine Street: consented"]
    expect rulings(town, lane) == ["Pine Court: unanswered", "Vine Street: unanswered"]
  })
}

test "if two dispatchers answer at once, the objection stands until its author lifts it" {
  play(() => {
    (town, (eli, _)) = (Town(["Vine Street"]), invited("eli", :dispatcher))
    id = town.propose("Pine Road")
    dispatchers = [copy town.dee, copy eli]
    sent = [
      answering(town.dee, id, "Vine Street", :consent),
      answering(eli, id, "Vine Street", :object),
    ]
    _ = simulate(only: [], () => tasks.map_index(2, i => dispatchers[i].post_call(sent[i])))
    expect clashes_of(town.ann, id)[0].answers.size == 2

    town.consent(id, "Vine Street")
    expect rulings(town, id) == ["Vine Street: objected"]
    eli.send(answering(eli, id, "Vine Street", :consent))
    expect rulings(town, id) == ["Vine Street: consented"]
  })
}

test "a consent that arrives late doesn't undo a newer objection" {
  play(() => {
    town = Town(["Vine Street"])
    id = town.propose("Pine Road")
    town.object(id, "Vine Street")
    late = answering(town.dee, id, "Vine Street", :consent)
    town.object(id, "Vine Street")
    expect town.dee.send(late) fails e and e.code == "changed_elsewhere"
  })
}

test "a consent doesn't carry over to a street that's recorded again" {
  play(() => {
    town = Town(["Vine Street"])
    id = town.propose("Pine Road")
    town.consent(id, "Vine Street")
    stale = answering(town.dee, id, "Vine Street", :consent)
    town.registrar.send(Server.streets.retire(town.area_id, town.street_id("Vine Street"), "Moved"))
    expect rulings(town, id).is_empty()

    town.registrar.send(Server.streets.record(town.area_id, ["Vine Street"]))
    expect town.dee.send(stale) fails e
      and e.message == "That street is no longer on this area's list."
    expect rulings(town, id) == ["Vine Street: unanswered"]
  })
}

test "only a dispatcher answers, and only a real clash on an open proposal" {
  play(() => {
    town = Town(["Vine Street", "Elm Way"])
    id = town.propose("Pine Road")
    consenting = answering(town.dee, id, "Vine Street", :consent)
    for other in [copy town.ann, copy town.registrar] {
      expect other.send(consenting) fails e and e.message == "Only a dispatcher can answer a clash."
    }

    made_up = Question {
      proposal_id: id,
      street_id: town.street_id("Elm Way"),
      my_verdict: none,
      times_answered: 0,
    }

    expect town.dee.send(Server.clashes.answer(Seen.of(made_up), :consent, "")) fails e
      and e.message == "Pine Road doesn't clash with Elm Way."

    town.ann.send(Server.decisions.withdraw(id))
    expect town.dee.send(consenting) fails e
      and e.message == "Pine Road has already been withdrawn."
  })
}

test "a developer who becomes a dispatcher can't consent to their own proposal" {
  play(() => {
    (town, (bo, bo_id)) = (Town(["Vine Street"]), invited("bo"))
    id = bo.send(proposing(town.area_id, "Pine Road"))
    town.registrar.send(Server.people.set_role(bo_id, :dispatcher))
    expect bo.send(answering(bo, id, "Vine Street", :consent)) fails e
      and e.message == "This is your own proposal, so a colleague has to do that."
  })
}

// ## Through the page

test "a dispatcher consents to one clash, objects to another, and thinks again" with test_tabs {
  play(() => {
    town = Town(["Vine Street", "Pine Court"])
    tab = town.dee.open_tab("/proposals/{town.propose("Pine Road")}")
    tab.click("Consent to Pine Road beside Vine Street")
    tab.click("Object to Pine Road beside Pine Court")
    expect tab.is_visible("Say why you object, so that the developer can choose a better name.")
    expect tab.texts(css(".ruling")) == ["Needs a dispatcher", "Consent given"]

    tab.type("Reason for Pine Road beside Pine Court", "Callers drop the ending.")
    tab.click("Object to Pine Road beside Pine Court")
    expect tab.texts(css(".ruling")) == ["Objection", "Consent given"]
    expect tab.texts(css(".answer > p:first-child")) == ["dee objected now", "dee consented now"]
    expect tab.texts(css(".answer .note")) == ["Callers drop the ending."]

    tab.click("Change my answer on Pine Court")
    tab.click("Consent to Pine Road beside Pine Court")
    expect tab.texts(css(".ruling")) == ["Consent given", "Consent given"]
    expect tab.count(css(".answer .note")) == 0
    expect tab.texts(css(".timeline .deed"))[1..] == [
      "dee consented to the clash with Vine Street",
      "dee objected to the clash with Pine Court",
      "dee consented to the clash with Pine Court",
    ]
  })
}

test "the developer and the registrar see a clash, with no way to answer it" with test_tabs {
  play(() => {
    town = Town(["Vine Street"])
    address = "/proposals/{town.propose("Pine Road")}"
    for tab in [town.ann.open_tab(address), town.registrar.open_tab(address)] {
      expect tab.texts(css(".clash h3")) == ["One letter from Vine Street"]
      expect tab.count(css(".answer-form")) == 0
    }
  })
}
