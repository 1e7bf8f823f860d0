import test_tabs { BrowserTab, css }
import server/scenarios { wait }
import ./account { joined }
import ./main { play }
import ./people { invited }
import ./streets
import ./submissions { Label, StreetEntry }
import ./town { Town, approving, mill_quarter, submitting }

with scenarios

fn choices(tab: BrowserTab) -> List<Text> {
  (names, stages) = (tab.texts(css(".choices .sign")), tab.texts(css(".choices a + .badge")))
  List.filled_by(names.size, at => "{names[at]}: {stages[at]}")
}

test "a submission's page follows its choices, and counts the streets that are named"
    with test_tabs {
  play(() => {
    (town, id) = mill_quarter()
    tab = town.ann.open_tab("/submissions/{id}")
    expect tab.texts(css(".planned h2")) == ["By the weir", "Behind the school"]
    expect tab.texts(css(".planned:last-child .sign")) == ["Quarry Road", "Wine Court"]
    expect choices(tab) == [
      "Pine Road: With dispatch", "Heron Way: In reserve", "Larkspur Lane: In reserve",
      "Quarry Road: Ready for a decision", "Wine Court: In reserve",
    ]
    expect tab.texts(css(".progress")) == ["0 of 2 streets named"]

    town.reject("Pine Road")
    town.approve(town.id_of("Heron Way"))
    wait(5s)
    expect choices(tab)[..3]
      == ["Pine Road: Rejected", "Heron Way: Approved", "Larkspur Lane: Not needed"]
    expect tab.texts(css(".progress")) == ["1 of 2 streets named"]

    town.retire("Heron Way")
    wait(5s)
    expect tab.is_visible("Since retired")
    expect tab.texts(css(".progress")) == ["0 of 2 streets named"]
  })
}

test "its developer and the officials reach it from the list, and from each proposal"
    with test_tabs {
  play(() => {
    (town, id) = mill_quarter()
    (wine, alone) = (town.id_of("Wine Court"), town.propose("Zinc Way"))
    for person in [copy town.ann, copy town.dee, copy town.registrar] {
      tab = person.open_tab("/")
      tab.click("Submissions")
      expect tab.texts(css("tbody td"))
        == ["Mill Quarter", "0 of 2", "Riverside", "ann", "Mar 1, 2027"]
      tab.click("Mill Quarter")
      tab.click("Wine Court")
      expect tab.address() == "/proposals/{wine}"
      tab.click("Choice 2 for this street")
      expect tab.address() == "/submissions/{id}"

      tab.visit("/proposals/{alone}")
      expect not tab.has_text(css(".facts"), "Submission")
    }
  })
}

test "another developer can neither list it nor open it" with test_tabs {
  play(() => {
    ((town, id), bo) = (mill_quarter(), joined("bo"))
    expect bo.open_tab("/submissions").has_text(css("main"), "There are no submissions yet.")
    for guess in [copy id, "nothing"] {
      expect bo.send(Server.submission_files.letter(guess)) fails e and e.kind is :not_found
      expect bo.send(Server.submission_files.open(guess)) fails e
        and (e.kind, e.message) == (:not_found, "There's no such submission.")
    }

    bos = bo.send(submitting(town.area_id, [["Zinc Way"]]))
    expect bo.send(Server.submission_files.list()).map(it => it.id) == [copy bos]
    expect town.dee.send(Server.submission_files.list()).map(it => it.id) == [id, bos]
  })
}

// ## The letter

test "the letter has only the approved names, and says whether it's complete" with test_tabs {
  play(() => {
    (town, id) = mill_quarter()
    town.reject("Pine Road")
    wait(24h)
    town.approve(town.id_of("Heron Way"))
    wait(24h)

    tab = town.ann.open_tab("/submissions/{id}/letter")
    expect tab.texts(css("hgroup > *")) == ["Incomplete", "Approved street names"]
    expect tab.texts(css(".facts dd")) == ["Mill Quarter", "ann", "Riverside", "Mar 3, 2027"]
    by_weir: List<Text> = ["By the weir", "Heron Way", "Approved by Town Registrar on Mar 2, 2027"]
    expect tab.texts(css(".lines p")) == by_weir + ["Behind the school", "Not named"]
    for other in ["Pine Road", "Larkspur Lane", "Quarry Road", "Wine Court"] {
      expect not tab.received_text().contains(other)
    }

    rex = invited("rex", :registrar).0
    rex.send(approving(rex, town.id_of("Quarry Road")))
    wait(5s)
    expect not tab.is_visible("Incomplete")
    expect tab.texts(css(".lines p"))
      == by_weir + ["Behind the school", "Quarry Road", "Approved by rex on Mar 3, 2027"]

    // Recording the name again makes another street, which isn't the one that was approved.
    rex.send(Server.streets.retire(town.area_id, town.street_id("Heron Way"), "Gone"))
    if each(false, true) { rex.send(Server.streets.record(town.area_id, ["Heron Way"])) }
    wait(5s)
    expect tab.is_visible("Incomplete")
    expect tab.texts(css(".lines p"))[1..3] == ["Heron Way Retired", by_weir[2]]
  })
}

test "its developer and the officials reach it from the page, and it has no menus" with test_tabs {
  play(() => {
    (town, id) = mill_quarter()
    for person in [copy town.ann, copy town.dee, copy town.registrar] {
      tab = person.open_tab("/submissions/{id}")
      tab.click("Letter for the plat")
      expect tab.is_visible("Print") and tab.count(css("nav")) == 0
    }

    expect joined("bo").open_tab("/submissions/{id}/letter").texts(css("h1"))
      == ["There's no such submission."]
  })
}

// ## Small screens

test "nothing runs off a phone or a tablet, and the letter prints without its buttons"
    with test_tabs {
  test_tabs.browser_only()
  set_time_limit(3m)
  play(() => {
    town = Town([])
    (long, name) = (Label("W".repeat(200)), "W".repeat(60))
    id = town.ann.send(Server.submissions.submit(town.area_id, long, [
      StreetEntry { location: long, names: [name] },
    ]))
    town.approve(town.id_of(name))
    for person in [copy town.ann, copy town.registrar] {
      tab = person.open_tab("/")
      for path in ["", "/new", "/{id}", "/{id}/letter"] {
        tab.visit("/submissions{path}")
        for width in [340, 390, 640, 700, 770, 850, 970, 1070] {
          tab.resize(width, 700)
          expect (path, width, tab.overflows_horizontally(css("html"))) == (path, width, false)
        }
      }

      tab.set_printing(true)
      expect tab.is_visible("Approved street names") and not tab.is_visible("Print")
    }
  })
}
