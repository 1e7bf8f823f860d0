import csv
import test_tabs { BrowserTab, css, open_blank_tab }
import server/scenarios { anonymous, wait }
import ./account { sign_in_by_form }
import ./main { play }
import ./town { Town }
import ./areas
import ./name_check

with scenarios

test "the list shows each street's code and look-alikes, by name" with test_tabs {
  play(() => {
    town = Town(["Vine Street", "Elm Road", "Pine Road", "Pine Court"])
    hilltop = town.registrar.send(Server.areas.add("Hilltop"))
    town.registrar.send(Server.streets.record(hilltop, ["Elm Road"]))

    tab = town.ann.open_tab("/streets")
    expect tab.texts(css(".area p")) == ["1 street", "4 streets"]
    tab.click("Riverside")
    expect tab.texts(css("td.name")) == ["Elm Road", "Pine Court", "Pine Road", "Vine Street"]
    expect tab.is_visible("4 streets, 3 with a look-alike")
    expect tab.texts(css("td code")) == ["E450", "P500", "P500", "V500"]
    expect tab.texts(css(".look-alikes"))
      == ["Vine Street, Pine Road", "Vine Street, Pine Court", "Pine Road, Pine Court"]
    expect not tab.is_visible("Retire Elm Road") and not tab.is_visible("Rename area")
  })
}

test "the registrar retires a street with a reason, and renames its area" with test_tabs {
  play(() => {
    town = Town(["Oak Road", "Elm Road"])
    tab = town.registrar.open_tab("/streets/{town.area_id}")
    tab.click("Retire Oak Road")
    tab.type("Why is it leaving the list?", "Built over")
    tab.click("Retire street")
    expect town.street_names() == ["Elm Road"]
    expect tab.has_text(css(".retired"), "Oak Road") and tab.has_text(css(".retired"), "Built over")

    tab.click("Rename area")
    tab.type("Name", "Harbor")
    tab.click("Save")
    expect tab.texts(css("h1")) == ["Harbor"]
  })
}

test "a duplicate can't be recorded, and the streets that came with it aren't saved" {
  play(() => {
    town = Town(["Oak Road"])
    expect town.registrar.send(Server.streets.record(town.area_id, ["Elm Way", "OAK RD."])) fails e
      and e.message == "Oak Road is already a street in this area."
    expect town.registrar.send(Server.streets.record(town.area_id, ["Elm Way", "Elm Wy"])) fails e
      and e.message == "Elm Way is already a street in this area."
    expect town.street_names() == ["Oak Road"]
  })
}

test "an abbreviated duplicate is refused when it's checked, proposed or recorded" {
  (listed, other) = each(
    ("Avenue A", "Ave. A"),
    ("Ctr St", "Center Street"),
    ("J.R. Oak Rd", "JR Oak Rd"),
    ("JR Oak Rd", "J.R. Oak Rd"),
  )
  play(() => {
    (town, refusal) = (Town([listed]), "{listed} is already a street in this area.")
    expect town.ann.send(Server.name_check.check(town.area_id, other)).refusal == refusal
    expect town.propose(other) fails e and e.message == refusal
    expect town.registrar.send(Server.streets.record(town.area_id, [other])) fails e
      and e.message == refusal
  })
}

test "Road 1.5 can be recorded beside Road 15, as a look-alike, but only once" with test_tabs {
  play(() => {
    town = Town(["Road 15"])
    town.registrar.send(Server.streets.record(town.area_id, ["Road 1.5"]))
    expect town.ann.open_tab("/streets/{town.area_id}").texts(css(".look-alikes")).sorted()
      == ["Road 1.5", "Road 15"]
    expect town.registrar.send(Server.streets.record(town.area_id, ["Rd 1-5"])) fails e
      and e.message == "Road 1.5 is already a street in this area."
  })
}

test "only a registrar records or retires a street, and a visitor can't read the list" {
  play(() => {
    town = Town(["Oak Road"])
    retiring = Server.streets.retire(town.area_id, town.street_id("Oak Road"), "Gone")
    for other in [copy town.ann, copy town.dee] {
      expect other.send(retiring) fails e and e.kind is :forbidden
      expect other.send(Server.streets.record(town.area_id, ["Elm Way"])) fails e
        and e.kind is :forbidden
    }

    expect anonymous().send(Server.streets.register(town.area_id)) fails e and e.kind is :signed_out
    town.registrar.send(retiring)
    expect town.registrar.send(retiring) fails e
      and e.message == "That street is no longer on the list."
  })
}

data SheetRow { name: Text, area: Text, code: Text }
SheetRow is csv.Csv { name as "Street", area as "Dispatch area", code as "Soundex" }

test "the list can be downloaded as a spreadsheet" with test_tabs {
  play(() => {
    town = Town(["Peña Way", "Elm Road"])
    tab = town.dee.open_tab("/streets/{town.area_id}")
    tab.click("Download")
    rows = csv.decode<SheetRow>(tab.downloads()[0].text(), ',')
    expect rows.map(row => "{row.name}, {row.area}, {row.code}")
      == ["Elm Road, Riverside, E450", "Peña Way, Riverside, P500"]
  })
}

test "a street with many look-alikes names three, and counts the rest" with test_tabs {
  play(() => {
    town = Town(["Oak Avenue", "Oak Court", "Oak Lane", "Oak Road", "Oak Street", "Oak Way"])
    expect town.ann.open_tab("/streets/{town.area_id}").texts(css(".look-alikes"))[0]
      == "Oak Court, Oak Lane, Oak Road and 2 more"
  })
}

test "the list tells an approved street from a recorded one" with test_tabs {
  play(() => {
    town = Town(["Oak Road"])
    town.approve(town.propose("Elm Way"))
    expect town.dee.open_tab("/streets/{town.area_id}").texts(css(".source"))
      == ["Approved by Town Registrar", "Recorded by Town Registrar"]
    expect town.ann.open_tab("/streets/{town.area_id}").texts(css(".source"))
      == ["Approved", "Recorded by Town Registrar"]
  })
}

fn streets_in_zone(town: Town, reader: Str, zone: Str) -> BrowserTab {
  tab = open_blank_tab()
  tab.set_time_zone(zone)
  tab.visit("/streets/{town.area_id}")
  sign_in_by_form(tab, reader, "a-password")
  tab
}

test "a street that's approved in the morning shows that day, east or west of UTC" with test_tabs {
  (zone, reader) = (each("America/New_York", "Asia/Tokyo"), each("ann", "dee"))
  play(() => {
    town = Town([])
    town.approve(town.propose("Elm Way"))
    expect streets_in_zone(town, reader, zone).is_visible("Mar 1, 2027")
  })
}

test "one that's approved on an American evening shows a developer the next day" with test_tabs {
  (reader, source, day) =
    each(("ann", "Approved", "Mar 2, 2027"), ("dee", "Approved by Town Registrar", "Mar 1, 2027"))
  play(() => {
    town = Town([])
    id = town.propose("Elm Way")
    wait(17h)  // It's now just after 02:00 UTC on 2 March.
    town.approve(id)
    tab = streets_in_zone(town, reader, "America/New_York")
    expect tab.texts(css(".source")) == [source] and tab.is_visible(day)
  })
}
