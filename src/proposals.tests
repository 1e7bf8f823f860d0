import tasks
import test_tabs { BrowserTab, css }
import server/scenarios { kill, start, wait }
import ./account { joined }
import ./main { play }
import ./town { Town, proposing }
import ./streets

with scenarios

fn fill_in(tab: BrowserTab, name: Str) {
  tab.type("Street name", name)
  tab.type("Development", "Mill Quarter")
  tab.type("Where will it run?", "Off Oak Road")
}

test "a name is proposed once, whatever the network does" with test_tabs {
  play(() => {
    town = Town([])
    tab = town.ann.open_tab("/check")
    fill_in(tab, "Larkspur Lane")
    wait(1s)
    tab.set_network(each(:ok, :lost_request(1), :lost_reply(1), :repeat(5s)))
    tab.click("Propose this name")
    wait(45s)
    listed = town.ann.send(Server.proposals.list())
    expect listed.map(it => "{it.name}, {it.area}, {it.development}, {it.developer}")
      == ["Larkspur Lane, Riverside, Mill Quarter, ann"]
  })
}

test "a proposal that's sent again after a restart is saved once" {
  play(() => {
    town = Town([])
    same_call = town.ann.with_header("idempotency-key", "k1")
    id = same_call.send(proposing(town.area_id, "Elm Way"))
    kill()
    start([])
    expect same_call.send(proposing(town.area_id, "Elm Way")) == id
    expect town.ann.send(Server.proposals.list()).size == 1
  })
}

test "a duplicate of a street or of an open proposal is refused" {
  play(() => {
    town = Town(["Oak Road"])
    _ = town.propose("Elm Way")
    expect town.propose("oak rd") fails e
      and e.message == "Oak Road is already a street in this area."

    taken = "Elm Way has been proposed in this area, and is waiting for a decision."
    expect joined("bo").send(proposing(town.area_id, "Elm Wy")) fails e and e.message == taken

    // Nor can the registrar skip the dispatchers by recording it as an existing street.
    expect town.registrar.send(Server.streets.record(town.area_id, ["Elm Way"])) fails e
      and e.message == taken
  })
}

test "if a name is proposed twice and recorded at once, only one of them is saved" {
  play(() => {
    (town, bo) = (Town([]), joined("bo"))
    replies = simulate(only: [], () => tasks.map_index(3, i => match i {
      0 => town.ann.post_call(proposing(town.area_id, "US Highway 1"))
      1 => bo.post_call(proposing(town.area_id, "U.S. Hwy 1"))
      else => town.registrar.post_call(Server.streets.record(town.area_id, ["U S Highway One"]))
    }))

    expect replies.map(reply => reply.status()).sorted() == [200, 400, 400]
    expect town.dee.send(Server.proposals.list()).size + town.street_names().size == 1
  })
}

test "a developer is warned of another's similar proposal, but can't list it" with test_tabs {
  play(() => {
    (town, bo) = (Town([]), joined("bo"))
    _ = town.propose("Pine Road")
    _ = town.propose("Elm Way")
    tab = bo.open_tab("/check")
    fill_in(tab, "Vine Street")
    wait(1s)
    expect tab.texts(css(".rivals .sign")) == ["Pine Road"]
    expect bo.send(Server.proposals.list()).is_empty()
    expect town.dee.send(Server.proposals.list()).size == 2
  })
}

test "only a developer proposes, and only in an area that exists" with test_tabs {
  play(() => {
    town = Town([])
    for official in [copy town.dee, copy town.registrar] {
      expect official.send(proposing(town.area_id, "Elm Way")) fails e and e.kind is :forbidden
      expect not official.open_tab("/check").is_visible("Propose this name")
    }

    expect town.ann.send(proposing("nowhere", "Elm Way")) fails e and e.kind is :not_found
  })
}

test "the table has every proposal and its stage, newest first" with test_tabs {
  play(() => {
    town = Town(["Vine Street"])
    expect town.dee.open_tab("/proposals").has_text(css("main"), "There are no proposals yet.")
    town.approve(town.propose("Elm Way"))
    town.object(town.propose("Pine Road"), "Vine Street")
    _ = town.propose("Helm Lane")

    tab = town.dee.open_tab("/proposals")
    expect tab.texts(css(".row-link")) == ["Helm Lane", "Pine Road", "Elm Way"]
    expect tab.texts(css("td .badge")) == ["With dispatch", "Dispatch objects", "Approved"]
  })
}
