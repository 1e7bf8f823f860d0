import calls { Seen }
import test_tabs { css }
import server/access_test { Customer }
import server/scenarios { Reply, TestClient, anonymous, wait }
import server/two_worlds
import ./account { joined, signed_in }
import ./choice_check
import ./clashes { Verdict }
import ./main { play }
import ./people { invited }
import ./proposals { Plans }
import ./areas
import ./streets
import ./town { Town, answering, approving, approving_ready, proposing, submitting }
import ./submission_files
import ./submissions { StreetEntry }
import ./name_check
import ./case_files
import ./decisions { Docket }
import ./history
import ./pasted_lists

// This fails if a user can see or change what's another's, or use what's only for staff. It finds
// each export by itself. What's meant for everyone is listed here.
test "each route keeps users apart" with scenarios {
  set_time_limit(5m)
  access_test.run(play, set_up_users, [
    :shared("/_calls/account/join"),
    :shared("/_calls/reset/*"),
    :shared("/_calls/areas/list"),
    :shared("/_calls/name_check/check"),
    :shared("/_calls/choice_check/check"),
    :shared("/_calls/streets/register"),
    :shared_input("POST /_calls/proposals/propose", "area_id"),  // The areas are the town's.
    :shared_input("POST /_calls/submissions/submit", "area_id"),
  ])
}

// The test above lets a `:shared` route send anything. This one plays a scene twice, changing only
// a secret, and fails if any route then sends an outsider something different.
test "only a registrar can tell what a member's email address is" with scenarios {
  set_time_limit(5m)
  two_worlds.run(play, worlds => {
    (registrar, (bo, _)) = (signed_in("registrar"), invited("bo"))
    _ = worlds.secretly_either(
      owner: registrar,
      outsiders: [bo, anonymous()],
      () => registrar.post_call(Server.people.invite("Ann", "ann@example.com", :developer)),
      () => registrar.post_call(Server.people.invite("Ann", "amy@example.com", :developer)),
    )
  })
}

test "another developer can't tell what a proposal is for, or what was said about it"
    with scenarios {
  set_time_limit(5m)
  two_worlds.run(play, worlds => {
    (town, bo) = (Town(["Oak Road"]), joined("bo"))
    _ = worlds.secretly_either(
      owner: town.ann,
      outsiders: [bo, anonymous()],
      () => propose_and_discuss(town, "A marina", :consent),
      () => propose_and_discuss(town, "A casino", :object),
    )

    id = copy town.ann.send(Server.proposals.list())[0].id
    guess = Seen.of(Docket { id, rulings: [(town.street_id("Oak Road"), :consented)] })
    _ = bo.post_call(Server.decisions.approve(guess, ""))
    _ = bo.post_call(Server.decisions.reject(guess, "No."))
    _ = bo.send(Server.name_check.check(town.area_id, "Oaks Way"))
    _ = bo.send(Server.case_files.open(bo.send(proposing(town.area_id, "Oaks Way"))))
  })
}

fn propose_and_discuss(town: Town, secret: Str, verdict: Verdict) -> Reply {
  plans = Plans { development: secret, location: secret, meaning: secret }
  id = town.ann.send(Server.proposals.propose(town.area_id, "Oaks Lane", plans))
  town.dee.send(answering(town.dee, id, "Oak Road", verdict))
  town.ann.post_call(Server.history.comment(id, secret))
}

test "another developer can't tell who made a proposal, even once it's a street" with scenarios {
  set_time_limit(5m)
  two_worlds.run(play, worlds => {
    (town, bo, cy) = (Town([]), joined("bo"), joined("cy"))
    _ = worlds.secretly_either(
      owner: town.registrar,
      outsiders: [bo, anonymous()],
      () => propose_three(town, town.ann),
      () => propose_three(town, cy),
    )

    // Bo runs into each of those names. The withdrawn one is free, and resembles the others.
    for name in ["Oak Road", "Oak Way", "Oak Lane"] {
      _ = bo.send(Server.name_check.check(town.area_id, name))
      _ = bo.post_call(Server.pasted_lists.preview(town.area_id, name))
      id = bo.send(proposing(town.area_id, name)) catch _ { continue }
      _ = bo.send(Server.case_files.open(id))
    }
  })
}

// One is approved, one is withdrawn, and one stays open.
fn propose_three(town: Town, developer: TestClient) -> Reply {
  town.approve(developer.send(proposing(town.area_id, "Oak Road")))
  developer.send(Server.decisions.withdraw(developer.send(proposing(town.area_id, "Oak Way"))))
  developer.post_call(proposing(town.area_id, "Oak Lane"))
}

test "another developer can't tell a submission's names from ones that were proposed alone"
    with scenarios {
  set_time_limit(5m)
  two_worlds.run(play, worlds => {
    (town, bo) = (Town(["Vine Street"]), joined("bo"))
    _ = worlds.secretly_either(
      owner: town.ann,
      outsiders: [bo, anonymous()],
      () => town.ann.post_call(submitting(town.area_id, [["Pine Road", "Heron Way"]])),
      () => {
        _ = town.propose("Heron Way")
        town.ann.post_call(proposing(town.area_id, "Pine Road"))
      },
    )

    guess = Seen.of(Docket { id: town.id_of("Heron Way"), rulings: [] })
    _ = bo.post_call(Server.decisions.approve(guess, ""))
    _ = bo.post_call(Server.decisions.reject(guess, "No."))
    for name in ["Heron Way", "Heron Lane"] {
      _ = bo.send(Server.name_check.check(town.area_id, name))
      _ = bo.send(Server.choice_check.check(town.area_id, [[Text(name)]]))
      id = bo.send(submitting(town.area_id, [[Text(name)]])) catch _ { continue }
      _ = bo.send(Server.submission_files.open(id))
      _ = bo.send(Server.case_files.open(bo.send(Server.proposals.list())[0].id))
    }
  })
}

// Ids that showed when they were made would group the streets, and count the choices between them.
test "nor can they tell from the streets' ids which were submitted together" with scenarios {
  play(() => {
    (town, bo) = (Town([]), joined("bo"))
    _ = town.submit([["Heron Way"], ["Quarry Road"]])
    _ = town.propose("Zinc Way")
    for name in ["Heron Way", "Quarry Road", "Zinc Way"] { town.approve(town.id_of(name)) }

    ids = bo.send(Server.streets.register(town.area_id)).streets.map(street => street.id)
    expect Set.of(ids.map(id => Text(id[..6]))).size == 3
  })
}

test "nor from the times at which they were listed, of which they're sent just the day"
    with scenarios, test_tabs {
  play(() => {
    (town, bo) = (Town([]), joined("bo"))
    for names in [["Quarry Road", "Heron Way"], ["Osprey Court", "Alder Close"]] {
      id = town.submit(names.map(name => [Text(name)]))
      _ = town.registrar.send(approving_ready(town.registrar, id))
      wait(1m)
    }

    town.approve(town.propose("Zinc Way"))
    reply = bo.post_call(Server.streets.register(town.area_id))
    expect reply.contains("Zinc Way") and not reply.contains("2027-03-01T")
    expect bo.open_tab("/streets/{town.area_id}").count(css("td", text: "Mar 1, 2027")) == 5
  })
}

// The streets and their day are the same in both worlds, and nothing else about their approval is.
test "nor from anything else about which were approved together, in what order, or by whom"
    with scenarios {
  set_time_limit(5m)
  two_worlds.run(play, worlds => {
    (town, bo, (rex, _)) = (Town([]), joined("bo"), invited("rex", :registrar))
    first = town.submit([["Quarry Road"], ["Heron Way"]])
    second = town.submit([["Osprey Court"], ["Alder Close"]])
    _ = worlds.secretly_either(
      owner: town.registrar,
      outsiders: [bo, anonymous()],
      () => {
        _ = rex.send(approving_ready(town.registrar, first))
        wait(1h)
        town.registrar.post_call(approving_ready(town.registrar, second))
      },
      () => {
        for name in ["Alder Close", "Heron Way", "Osprey Court"] {
          town.approve(town.id_of(name))
          wait(1m)
        }

        town.registrar.post_call(approving(town.registrar, town.id_of("Quarry Road")))
      },
    )

    guess = Seen.of(Docket { id: town.street_id("Heron Way"), rulings: [] })
    _ = bo.post_call(Server.decisions.approve(guess, ""))
    _ = bo.post_call(Server.decisions.reject(guess, "No."))
    _ = bo.send(Server.streets.register(town.area_id))
    _ = bo.send(Server.case_files.open(bo.send(proposing(town.area_id, "Heron Lane"))))
  })
}

// What a dispatcher may use is listed after `except`, so a route that's added later is refused too.
const not_for_dispatchers = """
  /_calls/* except /_calls/account/* /_calls/reset/* /_calls/session /_calls/sign_out
  /_calls/areas/list /_calls/streets/register /_calls/name_check/check /_calls/desk/load
  /_calls/proposals/list /_calls/case_files/open /_calls/history/comment /_calls/clashes/answer
  /_calls/submission_files/* /_calls/choice_check/*
  """

// This is called for each of two users, on one server. If the test can't make an export work, it
// prints a line to add here, and a release waits for that.
fn set_up_users(name: Str) -> Customer {
  (user, signed_out, registrar) = (joined(name), joined("old-{name}"), signed_in("registrar"))
  expect signed_out.post("/_calls/sign_out", "").status() == 204
  (dispatcher, _) = invited("dispatcher-{name}", :dispatcher)
  (leaver, leaver_id) = invited("left-{name}", :dispatcher)
  area_id = registrar.send(Server.areas.add("Area {name.size}"))
  registrar.send(Server.streets.record(area_id, ["Oak Road"]))
  plans = Plans { development: "{name} estate", location: "Behind {name}'s", meaning: "" }
  id = user.send(Server.proposals.propose(area_id, "Oaks Lane", plans))
  dispatcher.send(answering(dispatcher, id, "Oak Road", :object))
  dispatcher.send(answering(dispatcher, id, "Oak Road", :consent))
  planned = StreetEntry { location: "Beside {name}'s", names: ["{name} Way"] }
  submission_id = user.send(Server.submissions.submit(area_id, "{name} quarter", [planned]))
  _ = user.send(Server.submissions.add_choice(submission_id, 0, "Larkspur Lane"))
  _ = user.send(Server.choice_check.check_added(submission_id, 0, "{name} Wy"))
  Customer {
    people: [user],
    staff: [copy registrar, copy dispatcher],  // They may see every developer's proposals.
    staff_only: [
      "/_calls/people/*", "/_calls/areas/add", "/_calls/areas/rename", "/_calls/streets/record",
      "/_calls/streets/retire", "/_calls/pasted_lists/*", "/_calls/clashes/answer",
      "/_calls/decisions/approve", "/_calls/decisions/reject", "/_calls/ready_names/approve",
    ],
    refused: [(signed_out, "/_calls/account/me"), (dispatcher, not_for_dispatchers)],
    leavers: [(leaver, registrar.new_call(Server.people.set_disabled(leaver_id, true)))],
  }
}
