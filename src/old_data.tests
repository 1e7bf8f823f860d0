// Scenes that begin from the towns in old_data/. Earlier releases saved those, when they read names
// differently, so they hold rows that today's server would refuse.
import tasks
import test_tabs { css }
import server/scenarios { TestClient, anonymous, checkpoint }
import ./account { mailed_code, signed_in }
import ./areas
import ./case_files
import ./decisions
import ./main { play_from }
import ./proposals
import ./reset
import ./streets
import ./submission_files
import ./town { Town, approving, clashes_of, rejecting }

with scenarios

// A scene doesn't hash passwords as the built server does, so each person has to reset theirs.
fn recovered(name: Str) -> TestClient {
  since = checkpoint()
  anonymous().send(Server.reset.send_link("{name}@example.com"))
  anonymous().send(Server.reset.set_password(mailed_code(name, since), "a-password"))
  signed_in(name)
}

// `first` and `second` are the town's two journals.
fn play_saved(first: [u8], second: [u8], area: Str, scene: fn(Town)) {
  play_from([("data/state.0", first), ("data/state.1", second)], () => {
    registrar = recovered("registrar")
    area_id = registrar.send(Server.areas.list()).first_where(it => it.name == area)?.id
      else panic("there's no such area")
    scene(Town { registrar, ann: recovered("ann"), dee: recovered("dee"), area_id })
  })
}

// ## The first release's town
//
//   Area       Streets                           Ann's proposals, and Dee's answers
//   Riverside  Avenue A, Ave A, County Road 12   County Rd 12 (consent)
//   Hilltop    Route 66, Main Street             Highway 9, Hwy 9, Rte 66, N.W. Main St
//   Uplands    North Cedar Street                North Oak Street (objection),
//                                                North Kestrel Lane (consent, and approved)

const first_release_0: [u8] = embed "old_data/first_release/state.0"
const first_release_1: [u8] = embed "old_data/first_release/state.1"

fn play_first_release(area: Str, scene: fn(Town)) {
  play_saved(first_release_0, first_release_1, area, scene)
}

test "the server starts on old data, and loses nothing" {
  play_first_release("Riverside", town => {
    expect town.street_names() == ["Ave A", "Avenue A", "County Road 12"]
    expect town.ann.send(Server.proposals.list()).map(it => it.name) == [
      "County Rd 12", "Highway 9", "Hwy 9", "Rte 66", "N.W. Main St", "North Oak Street",
      "North Kestrel Lane",
    ]
  })
}

test "two streets that are now duplicates are marked, until the registrar retires one" {
  play_first_release("Riverside", town => {
    listing = Server.streets.register(town.area_id)
    expect town.ann.send(listing).streets.map(it => "{it.name}: {it.look_alikes.join(", ")}")
      == ["Avenue A: Ave A", "Ave A: Avenue A", "County Road 12: "]

    // They hold up no other name.
    town.registrar.send(Server.streets.record(town.area_id, ["Oak Road"]))
    town.approve(town.propose("Elm Way"))

    refusal = "Avenue A is already a street in this area."
    expect town.propose("Av A") fails e and e.message == refusal
    town.registrar.send(Server.streets.retire(town.area_id, town.street_id("Ave A"), "A repeat"))
    expect town.ann.send(listing).streets.all(it => it.look_alike_count == 0)
    expect town.propose("Ave A") fails e and e.message == refusal
  })
}

test "a proposal that's now a duplicate can be rejected or withdrawn, but not approved" {
  play_first_release("Riverside", town => {
    id = town.id_of("County Rd 12")
    expect town.approve(id) fails e
      and e.message == "County Road 12 is already a street in this area."

    if each(true, false) {
      town.registrar.send(rejecting(town.registrar, id, "It's taken."))
      expect town.proposal("County Rd 12").stage == :rejected
    } else {
      town.ann.send(Server.decisions.withdraw(id))
      expect town.proposal("County Rd 12").stage == :withdrawn
    }
  })
}

test "if two proposals that are now duplicates are approved at once, only one gets through" {
  play_first_release("Hilltop", town => {
    sent = ["Highway 9", "Hwy 9"].map(name => approving(town.registrar, town.proposal(name).id))
    replies = simulate(only: [], () => tasks.map_index(2, i => town.registrar.post_call(sent[i])))
    expect replies.count(reply => reply.status() == 200) == 1
    expect replies.count(reply => reply.contains("is already a street in this area.")) == 1
    expect town.street_names().count(name => name.ends_with(" 9")) == 1
  })
}

test "a duplicate isn't shown as ready, until its street is retired" with test_tabs {
  play_first_release("Riverside", town => {
    tab = town.registrar.open_tab("/")
    expect tab.texts(css(".duplicates .sign")) == ["County Rd 12", "Rte 66"]
    expect not tab.texts(css(".tray .sign")).has("County Rd 12")

    tab.click("County Rd 12")
    expect tab.texts(css(".notice p"))
      == ["Riverside already has this name, so it can only be rejected or withdrawn."]
    expect tab.texts(css(".clash h3")) == ["Duplicate of County Road 12"]
    expect tab.texts(css(".ruling")) == ["Exact duplicate"]
    expect tab.texts(css(".decision .row")) == ["Reject"]

    street_id = town.street_id("County Road 12")
    town.registrar.send(Server.streets.retire(town.area_id, street_id, "Gone"))
    expect town.proposal("County Rd 12").stage == :ready
  })
}

test "a dispatcher isn't asked to consent to a duplicate" with test_tabs {
  play_first_release("Hilltop", town => {
    tab = town.dee.open_tab("/")
    expect not tab.texts(css(".queued a")).has("Rte 66")
    tab.click("Rte 66")
    expect tab.texts(css(".clash h3")) == ["Duplicate of Route 66"]
    expect tab.count(css(".answer-form")) == 0
  })
}

test "two open proposals that are now duplicates are each told of the other" with test_tabs {
  play_first_release("Hilltop", town => {
    tab = town.registrar.open_tab("/proposals/{town.id_of("Highway 9")}")
    expect tab.texts(css(".rivals .sign")) == ["Hwy 9"]
    expect tab.has_text(css(".rivals"), "Hwy 9 is the same name as this one")

    tab.visit("/proposals/{town.id_of("Hwy 9")}")
    expect tab.texts(css(".rivals .sign")) == ["Highway 9"]
    expect tab.has_text(css(".earlier"), "and is still open.")
  })
}

test "open proposals go by the clashes that are found today" {
  play_first_release("Hilltop", town => {
    expect town.approve(town.id_of("N.W. Main St")) fails e
      and e.message.contains("resembles Main Street")

    // The objection was to a pair that no longer clashes, and the registrar can still read it.
    file = town.registrar.send(Server.case_files.open(town.id_of("North Oak Street")))
    expect file.summary.stage == :ready
    expect file.history.any(entry => entry.note == "They sound the same on a radio.")
  })
}

test "and so does an objection beside a street that's then retired" {
  play_first_release("Uplands", town => {
    town.retire("North Cedar Street")
    town.approve(town.id_of("North Oak Street"))
  })
}

test "an objection beside a duplicate outlasts the street, and can then be lifted" with test_tabs {
  play_first_release("Riverside", town => {
    id = town.id_of("County Rd 12")
    town.object(id, "County Road 12")
    town.retire("County Road 12")
    expect town.proposal("County Rd 12").stage == :objected

    tab = town.dee.open_tab("/proposals/{id}")
    expect tab.texts(css(".clash .badge")) == ["Since retired", "Objection"]
    tab.click("Change my answer on County Road 12")
    tab.click("Consent to County Rd 12 beside County Road 12")
    town.approve(id)
  })
}

test "a closed proposal keeps an answered clash that's no longer found" with test_tabs {
  play_first_release("Uplands", town => {
    tab = town.ann.open_tab("/proposals/{town.id_of("North Kestrel Lane")}")
    expect tab.texts(css(".clash h3")) == ["No longer clashes with North Cedar Street"]
    expect tab.texts(css(".ruling")) == ["Consent given"]
    expect tab.has_text(css(".answer"), "dee consented")
  })
}

// ## A town from a release that knew fewer endings
// That release also let a retirement undo an objection. The town's one area is Riverside.
//
//   Streets    Oak Crt, Oak Court, Ash Manor, Birch Road, Elm Lane
//   Retired    Vine Street, Helm Way
//   Ann's      Pine Road (her comment, and Dee's objection beside Vine Street), Ash Mnr, Birch Spur,
//              Elm Lane (approved, after Dee's objection beside Helm Way)

const fewer_endings_0: [u8] = embed "old_data/fewer_endings/state.0"
const fewer_endings_1: [u8] = embed "old_data/fewer_endings/state.1"

fn play_fewer_endings(scene: fn(Town)) {
  play_saved(fewer_endings_0, fewer_endings_1, "Riverside", scene)
}

test "a saved objection beside a retired street stands again, but a past approval is final" {
  play_fewer_endings(town => {
    (pine, elm) = (town.proposal("Pine Road"), town.proposal("Elm Lane"))
    expect (pine.stage, pine.retired_objections) == (:objected, ["Vine Street"])
    expect town.approve(pine.id) fails e and e.message.contains("A dispatcher objects")
    town.consent(pine.id, "Vine Street")
    town.approve(pine.id)

    expect elm.stage == :approved and elm.retired_objections.is_empty()
    expect town.street_names().has("Elm Lane")
    expect town.consent(elm.id, "Helm Way") fails e
      and e.message == "Elm Lane has already been approved."
  })
}

test "saved proposals stand alone, and come before a new submission's" {
  play_fewer_endings(town => {
    expect town.ann.send(Server.submission_files.list()).is_empty()
    before = town.ann.send(Server.proposals.list())
    for it in before {
      expect town.ann.send(Server.case_files.open(it.id)).membership is none
    }

    _ = town.submit([["Heron Way", "Quarry Road"]])
    town.approve(town.id_of("Heron Way"))
    after = town.ann.send(Server.proposals.list())
    expect after[..before.size] == before
    expect after[before.size..].map(it => it.stage) == [:approved, :not_needed]
  })
}

test "saved entries are marked as the developer's" {
  play_fewer_endings(town => {
    file = town.dee.send(Server.case_files.open(town.id_of("Pine Road")))
    expect file.history.map(it => (it.by, it.is_by_developer))
      == [("ann", true), ("ann", true), ("dee", false)]
  })
}

test "saved names are read with the endings that are known today" {
  play_fewer_endings(town => {
    listed = town.ann.send(Server.streets.register(town.area_id)).streets
    expect listed.flat_map(it => it.look_alikes.map(other => "{it.name}: {other}")).sorted()
      == ["Oak Court: Oak Crt", "Oak Crt: Oak Court"]
    expect town.proposal("Ash Mnr").stage == :duplicate
    expect clashes_of(town.dee, town.id_of("Birch Spur")).map(it => it.street) == ["Birch Road"]

    town.retire("Oak Court")
    expect town.propose("Oak Ct") fails e
      and e.message == "Oak Crt is already a street in this area."
  })
}

// ## A town from before ordinals and lettered roads clashed
// Its one area is Riverside.
//
//   Streets    West 42nd Street, Highway W, W 42 St
//   Ann's      W 42 St (approved with no consent), North Highway W (open, and ready then)

const before_ordinals_0: [u8] = embed "old_data/before_ordinals/state.0"
const before_ordinals_1: [u8] = embed "old_data/before_ordinals/state.1"

fn play_before_ordinals(scene: fn(Town)) {
  play_saved(before_ordinals_0, before_ordinals_1, "Riverside", scene)
}

test "streets that now resemble each other stay listed, and their approval stands as it was" {
  play_before_ordinals(town => {
    listed = town.ann.send(Server.streets.register(town.area_id)).streets
    expect listed.map(it => "{it.name}: {it.look_alikes.join(", ")}").sorted()
      == ["Highway W: ", "W 42 St: West 42nd Street", "West 42nd Street: W 42 St"]

    file = town.ann.send(Server.case_files.open(town.id_of("W 42 St")))
    expect file.summary.stage == :approved and file.clashes.is_empty()
    expect file.history.map(it => (it.deed, it.by, it.note)) == [
      (:set_status(:open), "ann", ""),
      (:set_status(:approved), "Town Registrar", "No clashes."),
    ]
  })
}

test "an open proposal that has gained a clash needs consent to it" {
  play_before_ordinals(town => {
    open = town.proposal("North Highway W")
    expect open.stage == :with_dispatch
    expect town.approve(open.id) fails e and e.message.contains("resembles Highway W")
    town.consent(open.id, "Highway W")
    town.approve(open.id)
  })
}
