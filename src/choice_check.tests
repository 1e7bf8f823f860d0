import test_tabs { BrowserTab, css }
import server/scenarios { wait }
import ./account { joined }
import ./areas
import ./main { play }
import ./submissions { filled_form, name_field }
import ./town { Town, proposing }

with scenarios

fn notes(tab: BrowserTab, street: Int, rank: Int) -> List<Text> {
  tab.texts(css("[aria-label='Street {street}'] .choice:nth-child({rank}) small"))
}

const clear = "No street in this area resembles it."
const rivals = "It will need consent beside any of these that's approved first:"

test "a form's names are checked as they're typed, also against each other" with test_tabs {
  play(() => {
    town = Town(["Vine Street"])
    _ = joined("bo").send(proposing(town.area_id, "Mable Way"))
    tab = filled_form(town, [
      ["Maple Road", "Maple Court", "Vine St"],
      ["Marple Lane", "", "Maple Rd"],
      ["Pine Road", "Oak?"],
    ])

    expect notes(tab, 1, 1) == [Text(clear), "{rivals} Marple Lane, Mable Way."]
    expect notes(tab, 1, 3) == ["Vine Street is already a street in this area."]
    expect notes(tab, 2, 1) == [Text(clear), "{rivals} Maple Road, Maple Court."]
    expect notes(tab, 2, 2).is_empty()
    expect notes(tab, 2, 3) == ["It duplicates Maple Road, which is also in this submission."]
    expect notes(tab, 3, 1) == ["It needs a dispatcher's consent beside Vine Street."]
    expect notes(tab, 3, 2) == ["Use up to 60 Latin letters, digits and spaces."]

    tab.type(name_field(2, 1), "Zinc Way")
    wait(1s)
    expect notes(tab, 1, 1) == [Text(clear), "{rivals} Mable Way."]

    tab.click("Remove street 1")
    wait(1s)
    expect notes(tab, 1, 3) == [Text(clear), "{rivals} Mable Way."]
  })
}

test "they're checked against the chosen area, and many clashes are counted" with test_tabs {
  play(() => {
    town = Town(List.filled_by(7, n => StreetName("Lot {n}")) + ["Oak Road"])
    _ = town.registrar.send(Server.areas.add("Uplands"))
    tab = filled_form(town, [["Lot 9", "Oak Rd"]])
    expect notes(tab, 1, 1).is_empty()

    tab.type("Dispatch area", "Riverside")
    wait(1s)
    expect notes(tab, 1, 1)
      == ["It needs a dispatcher's consent beside Lot 0, Lot 1, Lot 2, Lot 3, Lot 4 and 2 more."]

    tab.type("Dispatch area", "Uplands")
    wait(1s)
    expect notes(tab, 1, 2) == [clear, "This very name is in Riverside, which isn't a clash."]
  })
}

test "a choice that's being added is checked too, but not against its own street's" with test_tabs {
  play(() => {
    town = Town([])
    id = town.submit([["Maple Road"], ["Marple Lane"]])
    tab = town.ann.open_tab("/submissions/{id}")
    tab.click("Add a choice for By the weir")
    tab.type("Street name", "Maple Court")
    wait(1s)
    expect tab.texts(css(".choice-notes small")) == [Text(clear), "{rivals} Marple Lane."]

    tab.type("Street name", "Maple Rd")
    wait(1s)
    expect tab.has_text(css(".choice-notes"), "Maple Road has been proposed in this area")

    // Leaving a street's choices out would tell Bo which they are.
    expect joined("bo").send(Server.choice_check.check_added(id, 0, "Maple Court")) fails e
      and e.kind is :not_found
  })
}

test "no more is checked at once than could be submitted" {
  play(() => {
    town = Town([])
    (count, each_has) = each((51, 1), (1, 4))
    typed = List.filled(count, List.filled(each_has, Text("Oak Road")))
    expect town.ann.send(Server.choice_check.check(town.area_id, typed)) fails e
      and e.kind is :invalid
  })
}
