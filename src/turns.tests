// How a planned street's choices take turns.
import tasks
import test_tabs { css }
import server/scenarios { checkpoint, kill, start, wait }
import ./account { joined }
import ./case_files
import ./decisions
import ./desk
import ./history { Deed }
import ./main { play }
import ./people
import ./stages { Stage }
import ./streets
import ./submission_files
import ./submissions
import ./town { Town, approving, mill_quarter, proposing, rejecting }

with scenarios

fn deeds(town: Town, name: Str) -> List<Deed> {
  town.ann.send(Server.case_files.open(town.id_of(name))).history.map(entry => entry.deed)
}

test "each planned street's best name is current, and only that is on a desk" with test_tabs {
  play(() => {
    town = mill_quarter().0
    expect town.stages() == [:with_dispatch, :in_reserve, :in_reserve, :ready, :in_reserve]
    for person in [copy town.ann, copy town.dee, copy town.registrar] {
      expect person.send(Server.desk.load()).open.map(case => case.summary.name)
        == ["Pine Road", "Quarry Road"]
    }

    tab = town.dee.open_tab("/")
    expect tab.is_visible("1 clash to answer")
    expect tab.is_visible("Consent to Pine Road beside Vine Street")
  })
}

test "a reserve can't be answered or approved" with test_tabs {
  play(() => {
    town = mill_quarter().0
    (wine, heron) = (town.id_of("Wine Court"), town.id_of("Heron Way"))
    expect town.consent(wine, "Vine Street") fails e and e.message.contains("is in reserve")
    expect town.object(wine, "Vine Street") fails e and e.message.contains("is in reserve")
    expect town.approve(heron) fails e and e.message.contains("is in reserve")

    dees = town.dee.open_tab("/proposals/{wine}")
    expect dees.texts(css(".notice strong")) == ["In reserve"]
    expect dees.texts(css(".clash h3")) == ["One letter from Vine Street"]
    expect dees.count(css(".answer-form")) == 0
    expect town.registrar.open_tab("/proposals/{heron}").texts(css(".decision .row")) == ["Reject"]
  })
}

test "but it can be commented on, withdrawn or rejected, which moves nothing on" {
  play(() => {
    town = mill_quarter().0
    town.dee.send(Server.history.comment(town.id_of("Larkspur Lane"), "Hard to spell."))
    town.withdraw("Heron Way")
    town.reject("Wine Court")
    expect town.stages() == [:with_dispatch, :withdrawn, :in_reserve, :ready, :rejected]
    expect deeds(town, "Pine Road") == [:set_status(:open), :became_current]
    expect deeds(town, "Larkspur Lane") == [:set_status(:open), :commented]
  })
}

test "a rejection moves on to the next name, and an approval frees the rest" with test_tabs {
  play(() => {
    (town, bo, since) = (mill_quarter().0, joined("bo"), checkpoint())
    town.object(town.id_of("Pine Road"), "Vine Street")
    expect town.stages()[..3] == [:objected, :in_reserve, :in_reserve]
    town.reject("Pine Road")
    expect town.stages()[..3] == [:rejected, :ready, :in_reserve]
    town.approve(town.id_of("Heron Way"))

    wait(1m)
    if each(false, true) {
      kill()
      start([])
      wait(1m)
    }

    expect town.stages() == [:rejected, :approved, :not_needed, :ready, :in_reserve]
    expect since.outgoing_calls("MAIL ann@example.com").size == 3
    expect town.dee.send(Server.desk.load()).closed.map(it => it.name) == ["Heron Way", "Pine Road"]

    larkspur = town.id_of("Larkspur Lane")
    expect town.approve(larkspur) fails e and e.message == "Larkspur Lane is no longer needed."
    tab = town.ann.open_tab("/proposals/{larkspur}")
    expect tab.texts(css(".notice strong")) == ["Not needed"]
    expect tab.texts(css(".deed"))
      == ["ann proposed the name", "It wasn't needed, since a better choice was approved"]
    tab.visit("/proposals/{town.id_of("Heron Way")}")
    expect tab.texts(css(".deed")) == [
      "ann proposed the name",
      "It became the current choice",
      "Town Registrar approved the name",
    ]

    again = bo.send(proposing(town.area_id, "Larkspur Lane"))
    expect town.dee.open_tab("/proposals/{again}").has_text(css(".earlier"), "and wasn't needed.")
  })
}

test "a name that becomes current is checked against the list as it is then" with test_tabs {
  play(() => {
    town = mill_quarter().0
    town.withdraw("Heron Way")
    town.registrar.send(Server.streets.record(town.area_id, ["Larkspar Road"]))
    town.withdraw("Pine Road")
    expect town.stages()[..3] == [:withdrawn, :withdrawn, :with_dispatch]

    larkspur = town.id_of("Larkspur Lane")
    expect town.approve(larkspur) fails e and e.message.contains("resembles Larkspar Road")

    // Ann's withdrawal moved it on, but only the first entry is something that she did to it.
    tab = town.dee.open_tab("/proposals/{larkspur}")
    expect tab.texts(css(".deed")) == ["ann proposed the name", "It became the current choice"]
    expect tab.count(css(".timeline .badge")) == 1

    town.consent(larkspur, "Larkspar Road")
    town.approve(larkspur)
  })
}

test "consent to one choice counts for no other" {
  play(() => {
    town = Town(["Vine Street"])
    _ = town.submit([["Pine Road", "Pine Court"]])
    town.consent(town.id_of("Pine Road"), "Vine Street")
    town.withdraw("Pine Road")
    expect town.stages() == [:withdrawn, :with_dispatch]
  })
}

test "however a withdrawal and two approvals race, the street gets at most one name" {
  play(() => {
    town = Town([])
    _ = town.submit([["Oak Road", "Elm Way", "Fir Lane"]])
    (oak, elm) = (town.id_of("Oak Road"), town.id_of("Elm Way"))
    approvals = [approving(town.registrar, oak), approving(town.registrar, elm)]
    _ = simulate(only: [], () => tasks.map_index(3, i => match i {
      0 => town.ann.post_call(Server.decisions.withdraw(oak))
      else => town.registrar.post_call(approvals[i - 1])
    }))

    expect (town.stages(), town.street_names()) is (
      [:approved, :not_needed, :not_needed],
      ["Oak Road"],
    )
      | ([:withdrawn, :approved, :not_needed], ["Elm Way"])
      | ([:withdrawn, :ready, :in_reserve], [])
  })
}

// ## Adding a choice

fn offers(town: Town, id: Str) -> List<Bool> {
  town.ann.send(Server.submission_files.open(id)).streets.map(street => street.may_add)
}

test "an added choice ranks last, and is current at once if no other is open" with test_tabs {
  play(() => {
    (town, id) = mill_quarter()
    expect offers(town, id) == [false, true]
    town.withdraw("Heron Way")
    town.withdraw("Pine Road")
    town.reject("Larkspur Lane")

    tab = town.ann.open_tab("/submissions/{id}")
    for (location, name) in [("By the weir", "Zinc Way"), ("Behind the school", "Foxglove Drive")] {
      tab.click("Add a choice for {location}")
      tab.type("Street name", name)
      tab.click("Propose this name")
    }

    expect tab.texts(css(".choices .sign")) == [
      "Pine Road", "Heron Way", "Larkspur Lane", "Zinc Way", "Quarry Road", "Wine Court",
      "Foxglove Drive",
    ]
    expect town.stages()[5..] == [:ready, :in_reserve]
    expect deeds(town, "Zinc Way") == [:set_status(:open), :became_current]
    expect deeds(town, "Foxglove Drive") == [:set_status(:open)]
    expect town.ann.send(Server.case_files.open(town.id_of("Zinc Way"))).location == "By the weir"

    expect not tab.is_visible("Add a choice for Behind the school")
    expect town.ann.send(Server.submissions.add_choice(id, 1, "Osprey Court")) fails e
      and e.message == "This planned street already has 3 open choices."
  })
}

test "none can be added once a name has been approved, even if that's retired" {
  play(() => {
    (town, id) = mill_quarter()
    town.reject("Pine Road")
    town.approve(town.id_of("Heron Way"))
    if each(false, true) { town.retire("Heron Way") }
    expect offers(town, id) == [false, true]
    expect town.ann.send(Server.submissions.add_choice(id, 0, "Zinc Way")) fails e
      and e.message == "This planned street has already been named Heron Way."
  })
}

test "an added choice is no duplicate, and is for a street that's planned" {
  play(() => {
    (town, id) = mill_quarter()
    for taken in ["Vine St", "Heron Wy", "Wine Ct"] {
      expect town.ann.send(Server.submissions.add_choice(id, 1, taken)) fails e
        and e.kind is :invalid
    }

    for at in [-1, 2] {
      expect town.ann.send(Server.submissions.add_choice(id, at, "Zinc Way")) fails e
        and e.kind is :not_found
    }
  })
}

test "only its developer adds a choice, and only while they're a developer" {
  play(() => {
    (town, id) = mill_quarter()
    adding = Server.submissions.add_choice(id, 1, "Zinc Way")
    expect joined("bo").send(adding) fails e and e.kind is :not_found

    ann = town.registrar.send(Server.people.list()).first_where(it => it.name == "ann")
    town.registrar.send(Server.people.set_role(ann?.id else panic("she has joined"), :dispatcher))
    for official in [copy town.ann, copy town.dee, copy town.registrar] {
      expect official.send(adding) fails e and e.kind is :forbidden
      expect official.send(Server.submission_files.open(id)).streets.all(it => not it.may_add)
    }
  })
}

test "choices that are added while a name is approved never stay open, nor number over three" {
  play(() => {
    (town, id) = mill_quarter()
    approval = approving(town.registrar, town.id_of("Quarry Road"))
    replies = simulate(only: [], () => tasks.map_index(3, i => match i {
      0 => town.ann.post_call(Server.submissions.add_choice(id, 1, "Zinc Way"))
      1 => town.ann.post_call(Server.submissions.add_choice(id, 1, "Osprey Court"))
      else => town.registrar.post_call(approval)
    }))

    added = replies[..2].count(reply => reply.status() == 200)
    expect added <= 1
    expect town.stages()[3..] == [Stage.approved] + List.filled(1 + added, Stage.not_needed)
  })
}

// ## Look-alikes

test "choices for one street aren't rivals, but names for different streets are" with test_tabs {
  play(() => {
    town = Town([])
    _ = town.submit([["Maple Road", "Maple Court"], ["Marple Lane"]])
    tab = town.ann.open_tab("/proposals/{town.id_of("Maple Road")}")
    expect tab.texts(css(".rivals .sign")) == ["Marple Lane"]
    expect not tab.screen().contains("Maple Court")
    marple = town.id_of("Marple Lane")
    tab.visit("/proposals/{marple}")
    expect tab.texts(css(".rivals .sign")) == ["Maple Court", "Maple Road"]
    expect town.stages() == [:ready, :in_reserve, :ready]

    town.approve(town.id_of("Maple Road"))
    expect town.stages() == [:approved, :not_needed, :with_dispatch]
    expect town.approve(marple) fails e and e.message.contains("resembles Maple Road")
    town.consent(marple, "Maple Road")
    town.approve(marple)
  })
}

test "the first streets of two submissions are different streets" {
  play(() => {
    town = Town([])
    _ = [town.submit([["Maple Road"]]), town.submit([["Maple Court"]]), town.propose("Maple Way")]
    expect town.ann.send(Server.case_files.open(town.id_of("Maple Road"))).rivals.map(it => it.name)
      == ["Maple Court", "Maple Way"]
  })
}
