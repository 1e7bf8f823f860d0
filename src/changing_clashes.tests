// A dispatcher's screen follows other people's changes, so one clash can take another's place just
// as they click.
import test_tabs { BrowserTab, css, wait }
import server/scenarios
import ./account { joined }
import ./main { play }
import ./town { Town, clashes_of, proposing }

with scenarios, test_tabs

const warning = "The clashes have just changed"

// Gives each answer that a proposal has, as in "Oak Road: consent (Why)".
fn answers(town: Town, id: Str) -> List<Text> {
  clashes_of(town.registrar, id).flat_map(clash => {
    clash.answers.map(it => "{clash.street}: {it.verdict.name} ({it.note})")
  })
}

// Returns the ids of Ann's Heron Way, and of Bo's Heron Lane, which is ready.
fn two_herons(town: Town) -> (Text, Text) {
  (way, lane) =
    (town.propose("Heron Way"), joined("bo").send(proposing(town.area_id, "Heron Lane")))
  town.consent(lane, "Horne Street")
  (way, lane)
}

fn is_warned(tab: BrowserTab) -> Bool { tab.screen().contains(warning) }

test "a click isn't saved for a clash that an approval has just put in another's place" {
  play(() => {
    town = Town(["Horne Street"])
    (way, lane) = two_herons(town)
    tab = town.dee.open_tab("/proposals/{way}")
    tab.type("Reason for Heron Way beside Horne Street", "Different enough")
    town.approve(lane)
    wait(500ms)
    tab.click("Consent to Heron Way beside Heron Lane")
    expect answers(town, way).is_empty() and is_warned(tab)
    expect tab.value("Reason for Heron Way beside Horne Street") == "Different enough"
    expect tab.value("Reason for Heron Way beside Heron Lane") == ""

    wait(3s)
    tab.click("Consent to Heron Way beside Horne Street")
    tab.click("Consent to Heron Way beside Heron Lane")
    expect answers(town, way)
      == ["Heron Lane: consent ()", "Horne Street: consent (Different enough)"]
  })
}

test "nor for the name that a withdrawal has just moved up the desk" {
  play(() => {
    town = Town(["Vine Street", "Oak Road", "Elm Street"])
    ids = ["Pine Road", "Oak Lane", "Elm Court"].map(name => town.propose(name))
    tab = town.dee.open_tab("/")
    town.withdraw("Pine Road")
    wait(500ms)
    tab.click("Consent to Elm Court beside Elm Street")
    expect answers(town, ids[2]).is_empty() and is_warned(tab)
    expect tab.texts(css(".with_dispatch .sign")) == ["Oak Lane", "Elm Court"]
  })
}

// ## With a real pointer, which stays where it is

fn click_in_place(tab: BrowserTab) {
  tab.pointer_down()
  tab.pointer_up()
  wait(100ms)
}

test "a pointer that waits on a proposal's page consents to nothing else" {
  test_tabs.browser_only()
  (width, delay) = (each(390, 1280), each(500ms, 1900ms))
  play(() => {
    town = Town(["Horne Street"])
    (way, lane) = two_herons(town)
    tab = town.dee.open_tab("/proposals/{way}")
    tab.resize(width, 800)
    tab.type("Reason for Heron Way beside Horne Street", "Different enough")
    tab.hover("Consent to Heron Way beside Horne Street")
    town.approve(lane)
    wait(delay)
    click_in_place(tab)
    expect answers(town, way).is_empty() and is_warned(tab)
    expect tab.value("Reason for Heron Way beside Horne Street") == "Different enough"
  })
}

test "nor does one that waits on the desk" {
  test_tabs.browser_only()
  (width, delay) = (each(390, 1280), each(500ms, 1900ms))
  play(() => {
    town = Town(["Vine Street", "Oak Road", "Elm Street"])
    ids = ["Pine Road", "Oak Lane", "Elm Court"].map(name => town.propose(name))
    tab = town.dee.open_tab("/")
    tab.resize(width, 800)
    tab.hover("Consent to Oak Lane beside Oak Road")
    town.withdraw("Pine Road")
    wait(delay)
    click_in_place(tab)
    expect ids.all(id => answers(town, id).is_empty()) and is_warned(tab)
  })
}
