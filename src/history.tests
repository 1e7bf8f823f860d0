// Anyone can join under any name, so a history has to show which entries are the developer's.
import test_tabs { css }
import server/scenarios { TestClient }
import ./account { joined_as }
import ./decisions
import ./main { play }
import ./people { id_of }
import ./roles { Role }
import ./town { Town, answering, proposing, rejecting }

with scenarios

// Says, for each entry that the reader's page shows, whether it's marked.
fn marks(reader: TestClient, id: Str) -> List<Bool> {
  tab = reader.open_tab("/proposals/{id}")
  List.filled_by(tab.count(css(".timeline li")), at => {
    tab.texts(css(".timeline li:nth-child({at + 1}) > .badge")) == ["Developer"]
  })
}

test "a developer who takes the registrar's name is marked, whatever their role" with test_tabs {
  play(() => {
    (town, bo) = (Town([]), joined_as("bo", "Town Registrar"))
    id = bo.send(proposing(town.area_id, "Elm Way"))
    bo.send(Server.history.comment(id, "The council has agreed. Please consent."))
    town.registrar.send(Server.history.comment(id, "It hasn't."))
    if each(false, true) {
      town.registrar.send(Server.people.set_role(id_of(town.registrar, "bo"), :dispatcher))
    }

    for reader in [copy town.dee, copy town.registrar, copy bo] {
      expect marks(reader, id) == [true, true, false]
      expect reader.open_tab("/proposals/{id}").texts(css(".timeline .deed"))[1..]
        == ["Town Registrar commented", "Town Registrar commented"]
    }
  })
}

// The first makes the proposal. Their names say nothing true about them.
const cast: [(Str, Str)] = [("bo", "dee"), ("cy", "dee"), ("flo", "Developer")]

// Someone is given a role, and then does all that it lets them, short of closing the proposal.
data Turn { person: u8, role: Role }
type Turns = List<Turn> where it.size <= 6

test "just the developer's entries are marked, whoever has which name or role" (
  turns: Turns,
  is_withdrawn: Bool,
) with test_tabs {
  set_time_limit(2m)
  play(() => {
    (town, clients) = (Town(["Vine Street"]), cast.map(it => joined_as(it.0, it.1)))
    id = clients[0].send(proposing(town.area_id, "Pine Road"))
    var expected: List<Bool> = [true]
    for turn in turns {
      person = Int(turn.person) % cast.size
      (client, is_author) = (copy clients[person], person == 0)
      town.registrar.send(Server.people.set_role(id_of(town.registrar, cast[person].0), turn.role))
      if turn.role is :developer and not is_author { continue }

      client.send(Server.history.comment(id, "Developer"))
      expected.push(is_author)
      if turn.role is :dispatcher and not is_author {
        client.send(answering(client, id, "Vine Street", :object))
        expected.push(false)
      }
    }

    if is_withdrawn {
      clients[0].send(Server.decisions.withdraw(id))
    } else {
      town.registrar.send(rejecting(town.registrar, id, "No."))
    }

    expected.push(is_withdrawn)
    for reader in [copy clients[0], copy town.dee] { expect marks(reader, id) == expected }
  })
}
