// What becomes of a proposal's clash when its street is retired.
import tasks
import test_tabs { css }
import server/scenarios { kill, start }
import ./account { joined }
import ./case_files
import ./main { play }
import ./people { invited }
import ./state { Verdict }
import ./streets
import ./town { Town, answering, approving, clashes_of }

with scenarios

const refusal =
  "A dispatcher objects to Pine Road beside Vine Street, which has since been retired."

// Dee objects to Pine Road beside Vine Street, which is then retired. Returns the proposal's id.
fn object_and_retire(town: Town) -> Text {
  id = town.propose("Pine Road")
  town.object(id, "Vine Street")
  town.retire("Vine Street")
  id
}

test "an objection outlasts its street and a restart, until its author lifts it" {
  play(() => {
    (town, (eli, _)) = (Town(["Vine Street"]), invited("eli", :dispatcher))
    id = object_and_retire(town)
    if each(true, false) {
      kill()
      start([])
    }

    expect town.approve(id) fails e and e.message == refusal
    expect town.stage(id) == :objected
    expect clashes_of(town.ann, id).map(it => (it.street, it.is_retired, it.ruling))
      == [("Vine Street", true, :objected)]
    for verdict in Verdict.all {
      expect eli.send(answering(eli, id, "Vine Street", verdict)) fails e
        and e.message == "That street is no longer on this area's list."
    }

    town.consent(id, "Vine Street")
    expect clashes_of(town.ann, id).is_empty()
    town.approve(id)
    expect town.ann.send(Server.case_files.open(id)).history.filter_map(entry => {
      if entry.deed is :answered(_, street, verdict) { "{street}: {verdict.name}" } else { none }
    }) == ["Vine Street: object", "Vine Street: consent"]
  })
}

test "recording the street again doesn't let another dispatcher overrule it" {
  play(() => {
    (town, (eli, _)) = (Town(["Vine Street"]), invited("eli", :dispatcher))
    id = object_and_retire(town)
    town.registrar.send(Server.streets.record(town.area_id, ["Vine St"]))
    eli.send(answering(eli, id, "Vine St", :consent))
    expect town.approve(id) fails e and e.message == refusal

    town.consent(id, "Vine Street")
    town.approve(id)
  })
}

test "lifting it isn't consent to the street that was recorded again" {
  play(() => {
    town = Town(["Vine Street"])
    id = object_and_retire(town)
    town.registrar.send(Server.streets.record(town.area_id, ["Vine St"]))
    town.consent(id, "Vine Street")
    expect town.stage(id) == :with_dispatch
    expect town.approve(id) fails e
      and e.message == "Pine Road resembles Vine St, and no dispatcher has consented to that yet."
  })
}

test "a retired street that has no objection drops out" {
  play(() => {
    town = Town(["Vine Street", "Pine Street"])
    id = town.propose("Pine Road")
    town.consent(id, "Pine Street")
    town.retire("Vine Street")
    town.approve(id)
  })
}

test "each of two objectors has to lift their own, and can't answer again" {
  play(() => {
    (town, (eli, _)) = (Town(["Vine Street"]), invited("eli", :dispatcher))
    id = town.propose("Pine Road")
    eli.send(answering(eli, id, "Vine Street", :object))
    town.object(id, "Vine Street")
    town.retire("Vine Street")

    town.consent(id, "Vine Street")
    expect town.approve(id) fails e and e.message == refusal
    expect town.object(id, "Vine Street") fails e
      and e.message == "That street is no longer on this area's list."
    eli.send(answering(eli, id, "Vine Street", :consent))
    town.approve(id)
  })
}

test "if an objection, a retirement and an approval arrive at once, a saved objection holds" {
  play(() => {
    town = Town(["Vine Street"])
    id = town.propose("Pine Road")
    town.consent(id, "Vine Street")
    officials = [copy town.dee, copy town.registrar, copy town.registrar]
    sent = [
      answering(town.dee, id, "Vine Street", :object),
      Server.streets.retire(town.area_id, town.street_id("Vine Street"), "Gone"),
      approving(town.registrar, id),
    ]
    replies = simulate(only: [], () => tasks.map_index(3, i => officials[i].post_call(sent[i])))

    has_objected = replies[0].status() == 200
    expect replies[1].status() == 200
    expect (town.stage(id) == :objected) == has_objected
    expect not (has_objected and replies[2].status() == 200)
  })
}

// ## Through the page

test "each desk marks the objection's street as retired" with test_tabs {
  play(() => {
    town = Town(["Vine Street", "Pine Court", "Penny Lane"])
    id = object_and_retire(town)
    town.object(id, "Pine Court")
    town.consent(id, "Penny Lane")
    town.retire("Penny Lane")
    for reader in [copy town.ann, copy town.dee, copy town.registrar] {
      expect reader.open_tab("/").texts(css(".objected .retired-objection"))
        == ["Objection beside Vine Street, since retired"]
    }
  })
}

test "the proposal's page marks it too, and only its author can answer there" with test_tabs {
  play(() => {
    (town, (eli, _)) = (Town(["Vine Street"]), invited("eli", :dispatcher))
    address = "/proposals/{object_and_retire(town)}"
    for reader in [copy town.ann, copy town.registrar, copy eli] {
      tab = reader.open_tab(address)
      expect tab.texts(css(".clash .badge")) == ["Since retired", "Objection"]
      expect tab.count(css(".answer-form")) == 0 and not tab.is_visible("Approve")
      expect not tab.is_visible("Change my answer on Vine Street")
    }

    tab = town.dee.open_tab(address)
    tab.click("Change my answer on Vine Street")
    tab.click("Consent to Pine Road beside Vine Street")
    expect tab.count(css(".clash")) == 0 and tab.is_visible("Ready for a decision")
  })
}

test "a retired street frees its name, and the latest to be retired is shown first" with test_tabs {
  play(() => {
    town = Town(["Oak Road", "Elm Road", "Zinc Way"])
    for name in ["Elm Road", "Zinc Way", "Oak Road"] { town.retire(name) }

    town.approve(town.propose("Oak Rd"))
    tab = joined("bo").open_tab("/streets/{town.area_id}")
    expect tab.texts(css("td.name")) == ["Oak Rd"]
    expect tab.texts(css(".retired li > div"))
      == ["Oak Road Gone", "Zinc Way Gone", "Elm Road Gone"]
  })
}
