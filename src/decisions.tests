import tasks
import test_tabs { css }
import server/scenarios { becomes_true }
import ./main { play }
import ./people { invited }
import ./streets
import ./town { Town, answering, approving, clashes_of, proposing, rejecting }
import ./areas

with scenarios

test "a name that clashes only in another area needs no dispatcher, and joins the list" {
  play(() => {
    town = Town(["Oak Road"])
    hilltop = town.registrar.send(Server.areas.add("Hilltop"))
    town.registrar.send(Server.streets.record(hilltop, ["Elm Way", "Helm Lane"]))
    town.approve(town.propose("Elm Way"))
    expect town.street_names() == ["Elm Way", "Oak Road"]
    expect town.propose("Elm Wy") fails e
      and e.message == "Elm Way is already a street in this area."
  })
}

test "a name passes only once each of its clashes has consent" {
  play(() => {
    town = Town(["Vine Street", "Pine Court"])
    id = town.propose("Pine Road")
    town.consent(id, "Vine Street")
    expect town.approve(id) fails e
      and e.message
        == "Pine Road resembles Pine Court, and no dispatcher has consented to that yet."
    town.object(id, "Pine Court")
    expect town.approve(id) fails e
      and e.message == "A dispatcher objects to Pine Road beside Pine Court."
    town.consent(id, "Pine Court")
    town.approve(id)
    expect town.street_names().has("Pine Road")
  })
}

// Proposes the name, which has to clash with just this street, and takes it through to approval.
fn check_needs_consent(town: Town, street: Str, name: Str) {
  id = town.propose(name)
  expect clashes_of(town.ann, id).map(clash => clash.street) == [street]
  expect town.approve(id) fails e
    and e.message == "{name} resembles {street}, and no dispatcher has consented to that yet."
  town.consent(id, street)
  town.approve(id)
}

// Tries each pair both ways round, in an area of its own.
fn check_pairs_need_consent(pairs: [(Str, Str)]) {
  first = Town([])
  for at, (street, name) in pairs + pairs.map(((a, b)) => (b, a)) {
    town = Town { ..first, area_id: first.registrar.send(Server.areas.add("Area {at}")) }
    town.registrar.send(Server.streets.record(town.area_id, [street]))
    check_needs_consent(town, street, name)
  }
}

test "a look-alike needs consent, even if some of its letters could be an abbreviation" {
  play(() => {
    pairs: [(Str, Str)] = [
      ("George Bush Lane", "George W Bush Road"),
      ("Johnny Smith Lane", "John E Smith Road"),
      ("Ava Maria Lane", "Ave Maria Lane"),
      ("JB Hunt Road", "JR Hunt Road"),
      ("WEB Du Bois Lane", "W. E. B. Du Bois Ave"),
    ]
    town = Town(pairs.map(pair => Text(pair.0)))
    for (street, name) in pairs { check_needs_consent(town, street, name) }
  })
}

test "a number needs consent beside its ordinal, and passes once it has that" {
  play(() => {
    check_pairs_need_consent([
      ("West 42nd Street", "W 42 St"),
      ("West 42nd Street", "E 42 St"),
      ("West 42nd Street", "West Forty-Two Street"),
      ("Fifth Avenue", "5 Avenue"),
      ("Fifth Avenue", "5 Street"),
      ("Second Street", "2d St"),
      ("Twentieth Street", "20 Street"),
      ("1200th Street", "1200 Street"),
    ])
  })
}

test "a lettered road needs consent beside the same road with a direction" {
  play(() => {
    check_pairs_need_consent([
      ("Highway W", "North Highway W"), ("Highway W", "N Highway W"), ("Highway W", "NW Highway W"),
      ("Highway W", "Northwest Highway W"), ("Highway E", "South Hwy E"),
      ("Highway N", "West Highway N"), ("Highway S", "East Highway S"), ("Road E", "North Road E"),
    ])
  })
}

test "a name needs the same consent wherever its direction stands among its endings" {
  play(() => {
    check_pairs_need_consent([
      ("Oak Road North", "Oak North Road"),
      ("Oak Road North", "Oak N Lane"),
      ("Oak Road North", "Oak Street North Extension"),
    ])
  })
}

test "a name needs the same consent however its direction is written" {
  play(() => {
    town = Town(["Main Street"])
    for name in [
      "NW Main St",
      "N.W. Main St",
      "N W Main St",
      "North West Main Street",
      "North-West Main Street",
    ] {
      check_needs_consent(town, "Main Street", name)
      town.retire(name)
    }
  })
}

test "a direction that's the whole name needs consent when it's written as a letter" {
  play(() => check_pairs_need_consent([("North Park", "N Park")]))
}

test "Route 1-9 can be proposed beside Route 19, and needs consent" {
  play(() => check_pairs_need_consent([("Route 19", "Route 1-9")]))
}

test "if two registrars approve two similar proposals at once, only one gets through" {
  play(() => {
    (town, (deputy, _)) = (Town([]), invited("deputy", :registrar))
    (pine, vine) = (town.propose("Pine Road"), town.propose("Vine Street"))
    registrars = [copy town.registrar, copy deputy]
    sent = [approving(town.registrar, pine), approving(deputy, vine)]
    replies = simulate(only: [], () => tasks.map_index(2, i => registrars[i].post_call(sent[i])))
    expect replies.count(reply => reply.status() == 200) == 1

    [winner] = town.street_names() else panic("just one is listed")
    loser = if winner == "Pine Road" { vine } else { pine }
    town.consent(loser, winner)
    town.approve(loser)
  })
}

test "if an objection and an approval arrive at once, only one of them is saved" {
  play(() => {
    town = Town(["Vine Street"])
    id = town.propose("Pine Road")
    town.consent(id, "Vine Street")
    officials = [copy town.dee, copy town.registrar]
    sent = [answering(town.dee, id, "Vine Street", :object), approving(town.registrar, id)]
    replies = simulate(only: [], () => tasks.map_index(2, i => officials[i].post_call(sent[i])))

    is_listed = town.street_names().has("Pine Road")
    expect replies.map(reply => reply.status()) == if is_listed { [400, 200] } else { [200, 400] }
    expect clashes_of(town.ann, id)[0].ruling == if is_listed { :consented } else { :objected }
  })
}

test "an approval from an old screen is checked against what has happened since" {
  play(() => {
    town = Town(["Vine Street"])
    id = town.propose("Pine Road")
    town.consent(id, "Vine Street")
    stale = approving(town.registrar, id)

    town.object(id, "Vine Street")
    expect town.registrar.send(stale) fails e and e.message.contains("A dispatcher objects")
    town.consent(id, "Vine Street")

    town.registrar.send(Server.streets.record(town.area_id, ["Penny Lane"]))
    expect town.registrar.send(stale) fails e and e.message.contains("resembles Penny Lane")
    town.consent(id, "Penny Lane")
    expect town.registrar.send(stale) fails e and e.code == "changed_elsewhere"
  })
}

test "a rejection needs a reason, isn't made over a lifted objection unseen, and is final" {
  play(() => {
    town = Town(["Vine Street"])
    (id, registrar) = (town.propose("Pine Road"), copy town.registrar)
    town.object(id, "Vine Street")
    expect registrar.send(rejecting(registrar, id, " ")) fails e
      and e.message == "Tell the developer why it's rejected."

    stale = rejecting(registrar, id, "Dispatch objects.")
    town.consent(id, "Vine Street")
    expect registrar.send(stale) fails e and e.code == "changed_elsewhere"

    registrar.send(rejecting(registrar, id, "We have enough trees."))
    expect town.approve(id) fails e and e.message == "Pine Road has already been rejected."
    expect town.street_names() == ["Vine Street"]
  })
}

test "only a registrar decides, and not on their own proposal" {
  play(() => {
    (town, (bo, bo_id)) = (Town([]), invited("bo"))
    id = bo.send(proposing(town.area_id, "Elm Way"))
    deciding = if each(true, false) { approving(bo, id) } else { rejecting(bo, id, "No.") }
    expect town.ann.send(deciding) fails e and e.kind is :not_found
    for other in [copy bo, copy town.dee] {
      expect other.send(deciding) fails e
        and e.message == "Only a registrar can approve or reject a name."
    }

    town.registrar.send(Server.people.set_role(bo_id, :registrar))
    expect bo.send(deciding) fails e and e.message.contains("your own proposal")
  })
}

test "an approval is saved whole and once, even if the server crashes or its disk fails" {
  set_time_limit(5m)
  play(() => {
    town = Town([])
    (pine, vine) = (town.propose("Pine Road"), town.propose("Vine Street"))
    (registrar, call) =
      (town.registrar.with_header("idempotency-key", "k1"), approving(town.registrar, pine))
    _ = simulate(() => registrar.post_call(call))
    registrar.send(call)
    expect town.street_names() == ["Pine Road"]
    expect town.approve(vine) fails e and e.message.contains("resembles Pine Road")
  })
}

// ## Through the page

test "Approve appears with the last consent, and the clashes stay on the record" with test_tabs {
  play(() => {
    town = Town(["Vine Street", "Pine Court", "Penny Lane"])
    id = town.propose("Pine Road")
    town.consent(id, "Vine Street")
    tab = town.registrar.open_tab("/proposals/{id}")
    expect tab.is_visible("Dispatch has consented to 1 of 3 clashes.")
      and not tab.is_visible("Approve")
    expect not town.dee.open_tab("/proposals/{id}").is_visible("Reject")

    town.consent(id, "Pine Court")
    town.consent(id, "Penny Lane")
    expect becomes_true(15s, () => tab.is_visible("Approve"))
    tab.click("Approve")
    tab.click("Approve it")
    expect tab.is_visible("It was added to the list for Riverside.")
    expect tab.texts(css("h1 .sign-listed")) == ["Pine Road"]

    town.registrar.send(Server.streets.retire(town.area_id, town.street_id("Penny Lane"), "Gone"))
    town.registrar.send(Server.streets.record(town.area_id, ["Pines Way"]))
    tab.reload()
    expect tab.texts(css(".clash .sign-listed")).has("Penny Lane") and tab.count(css(".clash")) == 3
    expect tab.count(css(".badge", text: "Since retired")) == 1
  })
}

test "a registrar whose approval is overtaken by a rival's is shown the new clash" with test_tabs {
  play(() => {
    town = Town([])
    (pine, vine) = (town.propose("Pine Road"), town.propose("Vine Street"))
    tab = town.registrar.open_tab("/proposals/{pine}")
    expect tab.texts(css(".rivals .sign")) == ["Vine Street"]
    tab.click("Approve")
    tab.set_network(:late_request(2s))
    tab.click("Approve it")
    town.approve(vine)

    refusal = "Pine Road resembles Vine Street, and no dispatcher has consented to that yet."
    expect becomes_true(15s, () => tab.is_visible(refusal))
    expect tab.texts(css(".clash h3")) == ["One letter from Vine Street"]

    // The clashes changed under them, so the page stops their next decision once.
    tab.type("Note to the developer", "Too close to Vine Street.")
    tab.click("Reject")
    tab.click("Reject it")
    expect tab.has_text(css(".decision"), "has changed since")

    tab.click("Reject")
    tab.click("Reject it")
    expect becomes_true(15s, () => tab.is_visible("Rejected"))
    expect tab.texts(css(".timeline .note")) == ["Too close to Vine Street."]
  })
}
