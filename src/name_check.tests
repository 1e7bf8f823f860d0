import test_tabs { BrowserTab, css }
import server/scenarios { wait }
import ./account { joined }
import ./main { play }
import ./submissions { filled_form }
import ./town { Town }
import ./areas

with scenarios

fn try_name(tab: BrowserTab, name: Str) {
  tab.type("Street name", name)
  wait(1s)
}

test "a name's clashes are listed closest first, each with its evidence" with test_tabs {
  play(() => {
    tab = Town(["Penny Lane", "Elm Road", "Vine Street", "Pine Court"]).dee.open_tab("/check")
    try_name(tab, "Pine Road")
    expect tab.has_text(css(".notice"), "It resembles 3 streets")
    expect tab.texts(css(".clash h3"))
      == ["Same name as Pine Court", "One letter from Vine Street", "Sounds like Penny Lane"]
    expect tab.texts(css(".clash code")) == ["P500", "P500", "P500", "V500", "P500", "P500"]
    expect tab.texts(css(".clash mark")) == ["p", "v", "ine", "enny"]
  })
}

test "a name is checked against the chosen area alone" with test_tabs {
  play(() => {
    town = Town(["Oak Road"])
    _ = town.registrar.send(Server.areas.add("Uplands"))
    tab = town.ann.open_tab("/check")
    tab.type("Dispatch area", "Riverside")
    try_name(tab, "Oak Rd.")
    expect tab.has_text(css(".notice"), "Oak Road is already a street in this area.")

    tab.type("Dispatch area", "Uplands")
    expect tab.has_text(css(".notice"), "No street in this area resembles it")
    expect tab.has_text(css(".elsewhere"), "Riverside")

    try_name(tab, "Oak?")
    expect tab.has_text(css(".notice"), "That can't go on a sign")
    expect tab.has_text(css(".notice"), "Use up to 60 Latin letters, digits and spaces.")
  })
}

test "streets that share only a direction aren't shown as clashes or look-alikes" with test_tabs {
  play(() => {
    town =
      Town(["North Cedar Street", "North Oak Street", "North Washington Street", "NE Grant Street"])
    tab = town.ann.open_tab("/check")
    for name in ["North Kestrel Lane", "N.W. Kestrel Lane"] {
      try_name(tab, name)
      expect tab.has_text(css(".notice"), "No street in this area resembles it")
    }

    town.approve(town.propose("North Kestrel Lane"))
    tab.visit("/streets/{town.area_id}")
    expect tab.is_visible("5 streets")
  })
}

test "there's nothing to check against until there's an area" with test_tabs {
  play(() => {
    tab = joined("ann").open_tab("/check")
    expect tab.is_visible("The registrar hasn't set up any dispatch areas yet.")
  })
}

test "each screen has its own order for a name's look-alikes" with test_tabs {
  play(() => {
    town = Town(["Vine Street", "Pine Court", "Penny Lane"])
    check = town.dee.open_tab("/check")
    try_name(check, "Pine Road")
    expect check.texts(css(".clash .sign-listed")) == ["Pine Court", "Vine Street", "Penny Lane"]
    expect filled_form(town, [["Pine Road"]]).texts(css(".choice-notes small"))
      == ["It needs a dispatcher's consent beside Penny Lane, Pine Court, Vine Street."]

    list = town.registrar.open_tab("/streets/{town.area_id}")
    list.click("Record streets")
    list.type("Streets, one on each line", "Pine Road")
    wait(1s)
    expect list.texts(css(".preview small")) == ["It resembles Vine Street."]
    list.click("Record 1 street")
    expect list.texts(css("td.name"))[2] == "Pine Road"
    expect list.texts(css(".look-alikes"))[2] == "Vine Street, Pine Court, Penny Lane"
  })
}
