// A dispatcher's screen follows other people's changes, so one clash can take another's place just
// as they click.
import test_tabs { BrowserTab, css, wait }
import server/scenarios
import ./account { joined }
import ./clashes { Verdict }
import ./history
import ./main { play }
import ./people { invited }
import ./streets
import ./town { Town, answering, clashes_of, proposing }
import ./proposals
import ./decisions

with scenarios, test_tabs

const warning = "The clashes have just changed"

// Gives each answer that a proposal has, as in "Oak Road: consent (Why)".
fn answers(town: Town, id: Str) -> List<Text> {
  clashes_of(town.registrar, id).flat_map(clash => {
    clash.answers.map(it => "{clash.street}: {it.verdict.name} ({it.note})")
  })
}

// Returns the ids of Ann's Heron Way, and of Bo's Heron Lane, which is ready.
fn two_herons(town: Town) -> (Text, Text) {
  (way, lane) =
    (town.propose("Heron Way"), joined("bo").send(proposing(town.area_id, "Heron Lane")))
  town.consent(lane, "Horne Street")
  (way, lane)
}

fn is_warned(tab: BrowserTab) -> Bool { tab.screen().contains(warning) }

test "a click isn't saved for a clash that an approval has just put in another's place" {
  play(() => {
    town = Town(["Horne Street"])
    (way, lane) = two_herons(town)
    tab = town.dee.open_tab("/proposals/{way}")
    tab.type("Reason for Heron Way beside Horne Street", "Different enough")
    town.approve(lane)
    wait(500ms)
    tab.click("Consent to Heron Way beside Heron Lane")
    expect answers(town, way).is_empty() and is_warned(tab)
    expect tab.value("Reason for Heron Way beside Horne Street") == "Different enough"
    expect tab.value("Reason for Heron Way beside Heron Lane") == ""

    wait(3s)
    tab.click("Consent to Heron Way beside Horne Street")
    tab.click("Consent to Heron Way beside Heron Lane")
    expect answers(town, way)
      == ["Heron Lane: consent ()", "Horne Street: consent (Different enough)"]
  })
}

test "nor for the name that a withdrawal has just moved up the desk" {
  play(() => {
    town = Town(["Vine Street", "Oak Road", "Elm Street"])
    ids = ["Pine Road", "Oak Lane", "Elm Court"].map(name => town.propose(name))
    tab = town.dee.open_tab("/")
    town.withdraw("Pine Road")
    wait(500ms)
    tab.click("Consent to Elm Court beside Elm Street")
    expect answers(town, ids[2]).is_empty() and is_warned(tab)
    expect tab.texts(css(".with_dispatch .sign")) == ["Oak Lane", "Elm Court"]
  })
}

// ## Every kind of change

type Screen = desk | proposal

// Each of these adds, removes or lengthens a clash on both screens.
type Change = approval | recording | retirement | colleagues_answer | other_devices_answer

// Each of these does so on the desk alone.
type DeskChange = withdrawal | rejection | new_proposal

// Heron Way clashes with two streets, and has a name before it on the desk and another after.
data Scene { town: Town, tab: BrowserTab, way: Text, lane: Text }

fn Scene.new(screen: Screen) -> Scene {
  town = Town(["Vine Street", "Horne Street", "Horn Road", "Elm Street"])
  _ = town.submit([["Pine Road", "Wine Court"]])
  (way, lane) = two_herons(town)
  town.consent(lane, "Horn Road")
  _ = town.propose("Elm Court")
  tab = town.dee.open_tab(if screen is :desk { "/" } else { "/proposals/{way}" })
  Scene { town, tab, way, lane }
}

fn Scene.make(self, change: Change) {
  match change {
    :approval => @town.approve(@lane)
    :recording => @town.registrar.send(Server.streets.record(@town.area_id, ["Heron Court"]))
    :retirement => @town.retire("Horn Road")
    :colleagues_answer => {
      (eli, _) = invited("eli", :dispatcher)
      eli.send(answering(eli, @way, "Horn Road", :object))
    }
    :other_devices_answer => @town.object(@way, "Horn Road")
  }
}

// The pairs that can be answered, from the top down.
fn Scene.pairs(self) -> List<Text> {
  streets = @tab.texts(css(".clash:has(.answer-form) .sign-listed"))
  names = @tab.texts(css(".clash:has(.answer-form) .sign-proposed"))
  List.filled_by(names.size, at => "{names[at]} beside {streets[at]}")
}

fn Scene.press(self, verdict: Verdict, pair: Str) {
  @tab.click(if verdict is :consent { "Consent to {pair}" } else { "Object to {pair}" })
}

// Each answer that Dee has given, with its reason.
fn Scene.saved_reasons(self) -> List<Text> {
  @town.registrar.send(Server.proposals.list())
    .flat_map(it => clashes_of(@town.registrar, it.id).flat_map(clash => clash.answers))
    .filter(answer => answer.by == "dee" and answer.note.contains(" beside "))
    .map(answer => answer.note)
    .sorted()
}

// Any button may be the one that has come under the pointer, so this presses them all.
fn Scene.check_is_held(self, verdict: Verdict, change: fn()) {
  before = @pairs()
  for pair in before { @tab.type("Reason for {pair}", pair) }

  change()
  wait(500ms)
  expect is_warned(@tab)
  after = @pairs()
  for pair in after {
    expect @tab.value("Reason for {pair}") == if before.has(pair) { pair } else { "" }
    if not before.has(pair) { @tab.type("Reason for {pair}", pair) }
    @press(verdict, pair)
  }

  expect not after.is_empty() and @saved_reasons().is_empty()
  expect @tab.count(css(".answer-form .form-error")) > 0

  wait(2s)
  for pair in after { @press(verdict, pair) }

  expect @saved_reasons() == after.sorted()
}

test "no answer is saved just after any change to the clashes, and each can be once that's over" {
  set_time_limit(2m)
  (screen, change) = (each(Screen.all), each(Change.all))
  verdict = each(Verdict.all)
  play(() => {
    scene = Scene(screen)
    scene.check_is_held(verdict, () => scene.make(change))
  })
}

test "that goes for a name that leaves the desk or joins it, too" {
  set_time_limit(2m)
  (change, verdict) = (each(DeskChange.all), each(Verdict.all))
  play(() => {
    scene = Scene(:desk)
    scene.check_is_held(verdict, () => {
      match change {
        :withdrawal => scene.town.withdraw("Pine Road")
        :rejection => scene.town.reject("Pine Road")
        :new_proposal => _ = scene.town.propose("Helm Lane")
      }
    })
  })
}

test "and for the first name on an empty desk" {
  play(() => {
    town = Town(["Vine Street"])
    tab = town.dee.open_tab("/")
    id = town.propose("Pine Road")
    wait(500ms)
    tab.click("Consent to Pine Road beside Vine Street")
    expect answers(town, id).is_empty() and is_warned(tab)
  })
}

test "the two seconds run from the latest change" {
  screen = each(Screen.all)
  play(() => {
    (scene, pair) = (Scene(screen), "Heron Way beside Horne Street")
    scene.tab.type("Reason for {pair}", pair)
    scene.make(:approval)
    wait(1500ms)
    scene.make(:retirement)
    wait(1900ms)
    scene.press(:consent, pair)
    expect scene.saved_reasons().is_empty()
    wait(600ms)
    scene.press(:consent, pair)
    expect scene.saved_reasons() == [pair]
  })
}

test "Back holds answers only if the clashes have changed since the screen was left" {
  (screen, is_changed) = (each(Screen.all), each(false, true))
  play(() => {
    (scene, pair) = (Scene(screen), "Heron Way beside Horne Street")
    scene.tab.click("Streets")
    if is_changed { scene.make(:approval) }
    scene.tab.back()
    wait(1s)
    scene.tab.type("Reason for {pair}", pair)
    scene.press(:consent, pair)
    expect scene.saved_reasons().is_empty() == is_changed and is_warned(scene.tab) == is_changed
  })
}

test "a screen that's opened afresh holds nothing" {
  play(() => {
    (scene, pair) = (Scene(:desk), "Heron Way beside Horne Street")
    scene.tab.click("Streets")
    scene.make(:approval)
    scene.tab.click("Desk")
    scene.tab.type("Reason for {pair}", pair)
    scene.press(:consent, pair)
    expect scene.saved_reasons() == [pair] and not is_warned(scene.tab)
  })
}

test "a dispatcher's own answers hold up nothing, and nor does a change that moves no clash" {
  screen = each(Screen.all)
  play(() => {
    scene = Scene(screen)
    pairs = scene.pairs()
    for at, pair in pairs {
      scene.town.ann.send(Server.history.comment(scene.way, "Any news?"))
      _ = scene.town.propose("Zinc Way {at}")
      scene.tab.type("Reason for {pair}", pair)
      scene.press(if at % 2 == 0 { :consent } else { :object }, pair)
    }

    expect scene.saved_reasons() == pairs.sorted() and not is_warned(scene.tab)
  })
}

// ## With a real pointer, which stays where it is

fn click_in_place(tab: BrowserTab) {
  tab.pointer_down()
  tab.pointer_up()
  wait(100ms)
}

test "a pointer that waits on a proposal's page consents to nothing else" {
  test_tabs.browser_only()
  (width, delay) = (each(390, 1280), each(500ms, 1900ms))
  play(() => {
    town = Town(["Horne Street"])
    (way, lane) = two_herons(town)
    tab = town.dee.open_tab("/proposals/{way}")
    tab.resize(width, 800)
    tab.type("Reason for Heron Way beside Horne Street", "Different enough")
    tab.hover("Consent to Heron Way beside Horne Street")
    town.approve(lane)
    wait(delay)
    click_in_place(tab)
    expect answers(town, way).is_empty() and is_warned(tab)
    expect tab.value("Reason for Heron Way beside Horne Street") == "Different enough"
  })
}

test "nor does one that waits on the desk" {
  test_tabs.browser_only()
  (width, delay) = (each(390, 1280), each(500ms, 1900ms))
  play(() => {
    town = Town(["Vine Street", "Oak Road", "Elm Street"])
    ids = ["Pine Road", "Oak Lane", "Elm Court"].map(name => town.propose(name))
    tab = town.dee.open_tab("/")
    tab.resize(width, 800)
    tab.hover("Consent to Oak Lane beside Oak Road")
    town.withdraw("Pine Road")
    wait(delay)
    click_in_place(tab)
    expect ids.all(id => answers(town, id).is_empty()) and is_warned(tab)
  })
}

test "answers are held if the desk gets shorter, and that scrolls the clashes" {
  test_tabs.browser_only()
  play(() => {
    town = Town(["Oak Road", "Elm Street"])
    ids = ["Oak Lane", "Elm Court"].map(name => town.propose(name))
    ready = List.filled_by(8, at => town.propose("Zinc Way {at}"))
    (tab, button) = (town.dee.open_tab("/"), "Consent to Elm Court beside Elm Street")
    tab.resize(1280, 1500)
    tab.scroll_by(css("h1"), 0.0, 2000.0)
    was = tab.bounding_box(button)
    for id in ready { town.ann.send(Server.decisions.withdraw(id)) }

    wait(1s)
    expect tab.bounding_box(button) != was
    tab.click(button)
    expect ids.all(id => answers(town, id).is_empty()) and is_warned(tab)
  })
}
