import test_tabs { BrowserTab, css }
import server/scenarios { wait }
import ./account { joined }
import ./main { play }
import ./town { Town, mill_quarter, submitting }

with scenarios

fn choices(tab: BrowserTab) -> List<Text> {
  (names, stages) = (tab.texts(css(".choices .sign")), tab.texts(css(".choices a + .badge")))
  List.filled_by(names.size, at => "{names[at]}: {stages[at]}")
}

test "a submission's page follows its choices, and counts the streets that are named"
    with test_tabs {
  play(() => {
    (town, id) = mill_quarter()
    tab = town.ann.open_tab("/submissions/{id}")
    expect tab.texts(css(".planned h2")) == ["By the weir", "Behind the school"]
    expect tab.texts(css(".planned:last-child .sign")) == ["Quarry Road", "Wine Court"]
    expect choices(tab) == [
      "Pine Road: With dispatch", "Heron Way: In reserve", "Larkspur Lane: In reserve",
      "Quarry Road: Ready for a decision", "Wine Court: In reserve",
    ]
    expect tab.texts(css(".progress")) == ["0 of 2 streets named"]

    town.reject("Pine Road")
    town.approve(town.id_of("Heron Way"))
    wait(5s)
    expect choices(tab)[..3]
      == ["Pine Road: Rejected", "Heron Way: Approved", "Larkspur Lane: Not needed"]
    expect tab.texts(css(".progress")) == ["1 of 2 streets named"]

    town.retire("Heron Way")
    wait(5s)
    expect tab.is_visible("Since retired")
    expect tab.texts(css(".progress")) == ["0 of 2 streets named"]
  })
}

test "its developer and the officials reach it from the list, and from each proposal"
    with test_tabs {
  play(() => {
    (town, id) = mill_quarter()
    (wine, alone) = (town.id_of("Wine Court"), town.propose("Zinc Way"))
    for person in [copy town.ann, copy town.dee, copy town.registrar] {
      tab = person.open_tab("/")
      tab.click("Submissions")
      expect tab.texts(css("tbody td"))
        == ["Mill Quarter", "0 of 2", "Riverside", "ann", "Mar 1, 2027"]
      tab.click("Mill Quarter")
      tab.click("Wine Court")
      expect tab.address() == "/proposals/{wine}"
      tab.click("Choice 2 for this street")
      expect tab.address() == "/submissions/{id}"

      tab.visit("/proposals/{alone}")
      expect not tab.has_text(css(".facts"), "Submission")
    }
  })
}

test "another developer can neither list it nor open it" with test_tabs {
  play(() => {
    ((town, id), bo) = (mill_quarter(), joined("bo"))
    expect bo.open_tab("/submissions").has_text(css("main"), "There are no submissions yet.")
    for guess in [copy id, "nothing"] {
      expect bo.send(Server.submission_files.open(guess)) fails e
        and (e.kind, e.message) == (:not_found, "There's no such submission.")
    }

    bos = bo.send(submitting(town.area_id, [["Zinc Way"]]))
    expect bo.send(Server.submission_files.list()).map(it => it.id) == [copy bos]
    expect town.dee.send(Server.submission_files.list()).map(it => it.id) == [id, bos]
  })
}
