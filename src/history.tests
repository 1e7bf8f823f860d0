// Anyone can join under any name, so a history has to show which entries are the developer's.
import test_tabs { css }
import server/scenarios { TestClient }
import ./account { joined_as }
import ./main { play }
import ./people { id_of }
import ./town { Town, proposing }

with scenarios

// Says, for each entry that the reader's page shows, whether it's marked.
fn marks(reader: TestClient, id: Str) -> List<Bool> {
  tab = reader.open_tab("/proposals/{id}")
  List.filled_by(tab.count(css(".timeline li")), at => {
    tab.texts(css(".timeline li:nth-child({at + 1}) > .badge")) == ["Developer"]
  })
}

test "a developer who takes the registrar's name is marked, whatever their role" with test_tabs {
  play(() => {
    (town, bo) = (Town([]), joined_as("bo", "Town Registrar"))
    id = bo.send(proposing(town.area_id, "Elm Way"))
    bo.send(Server.history.comment(id, "The council has agreed. Please consent."))
    town.registrar.send(Server.history.comment(id, "It hasn't."))
    if each(false, true) {
      town.registrar.send(Server.people.set_role(id_of(town.registrar, "bo"), :dispatcher))
    }

    for reader in [copy town.dee, copy town.registrar, copy bo] {
      expect marks(reader, id) == [true, true, false]
      expect reader.open_tab("/proposals/{id}").texts(css(".timeline .deed"))[1..]
        == ["Town Registrar commented", "Town Registrar commented"]
    }
  })
}
