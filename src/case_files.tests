import test_tabs { css }
import server/scenarios { becomes_true }
import ./account { joined }
import ./areas
import ./decisions
import ./main { play }
import ./town { Town, proposing }

with scenarios

test "a dispatcher's comment reaches the developer, who withdraws the name" with test_tabs {
  play(() => {
    town = Town([])
    address = "/proposals/{town.propose("Elm Way")}"
    (ann, dee) = (town.ann.open_tab(address), town.dee.open_tab(address))
    expect ann.texts(css(".facts dd")) == ["Riverside", "ann", "Mill Quarter", "By the weir"]
    expect not dee.is_visible("Withdraw")

    dee.type("Comment", "Is it a through road?")
    dee.click("Add comment")
    expect becomes_true(15s, () => ann.is_visible("Is it a through road?"))

    ann.click("Withdraw")
    ann.click("Withdraw it")
    expect ann.texts(css(".timeline .deed"))
      == ["ann proposed the name", "dee commented", "ann withdrew the name"]
    expect not ann.is_visible("Withdraw") and not ann.is_visible("Add comment")
    _ = town.propose("Elm Way")  // The name is free again.
  })
}

test "another developer can't open, comment on or withdraw a proposal" {
  play(() => {
    (id, bo) = (Town([]).propose("Elm Way"), joined("bo"))
    expect bo.send(Server.case_files.open(id)) fails e and e.kind is :not_found
    expect bo.send(Server.history.comment(id, "Hello")) fails e and e.kind is :not_found
    expect bo.send(Server.decisions.withdraw(id)) fails e and e.kind is :not_found
  })
}

test "officials can't withdraw a proposal, and nothing is added to a closed one" {
  play(() => {
    town = Town([])
    id = town.propose("Elm Way")
    for official in [copy town.dee, copy town.registrar] {
      expect official.send(Server.decisions.withdraw(id)) fails e and e.kind is :forbidden
    }

    town.ann.send(Server.decisions.withdraw(id))
    expect town.dee.send(Server.history.comment(id, "Wait!")) fails e
      and e.message == "Elm Way has already been withdrawn."
  })
}

test "a developer may comment 100 times on a proposal, and officials' comments don't count" {
  play(() => {
    town = Town(["Elm Road"])
    (id, other_id) = (town.propose("Elm Way"), town.propose("Oak Way"))
    town.consent(id, "Elm Road")
    town.dee.send(Server.history.comment(id, "Is it a through road?"))
    for _ in 0..100 { town.ann.send(Server.history.comment(id, "Yes")) }

    expect town.ann.send(Server.history.comment(id, "Yes")) fails e
      and e.message == "You can comment up to 100 times on one proposal."
    town.ann.send(Server.history.comment(other_id, "Hello"))
    for _ in 0..101 { town.dee.send(Server.history.comment(id, "Thanks")) }

    town.ann.send(Server.decisions.withdraw(id))
  })
}

test "proposing a name again doesn't hide an old objection from the officials" with test_tabs {
  play(() => {
    (town, bo) = (Town(["Vine Street"]), joined("bo"))
    (first, _) = (town.propose("Pine Road"), town.propose("Pine Court"))
    town.object(first, "Vine Street")
    town.ann.send(Server.decisions.withdraw(first))

    again = bo.send(proposing(town.area_id, "Pine Rd"))
    expect town.dee.open_tab(each("/proposals/{again}", "/")).texts(css(".earlier"))
      == ["This name was proposed on Mar 1, 2027 and withdrawn. A dispatcher objected then."]
    expect bo.send(Server.case_files.open(again)).earlier.is_empty()
  })
}

test "earlier attempts are those at the same name in the same area, each once and oldest first" {
  play(() => {
    town = Town([])
    hilltop = town.registrar.send(Server.areas.add("Hilltop"))
    _ = town.ann.send(proposing(hilltop, "US Highway 1"))
    names: [Str] = ["U.S. Hwy 1", "US Highway 2", "US Highway One", "US Highway 1", "U S Highway 1"]
    ids = names.map(name => {
      id = town.propose(name)
      town.ann.send(Server.decisions.withdraw(id))
      id
    })

    for reader in [copy town.ann, copy town.dee] {
      expect reader.send(Server.case_files.open(ids[3])).earlier.map(it => it.id)
        == [ids[0], ids[2]]
    }
  })
}
