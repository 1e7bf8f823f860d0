import server/access_test { Customer }
import server/scenarios { anonymous }
import server/two_worlds
import ./account { joined, signed_in }
import ./main { play }
import ./people { invited }
import ./proposals { Plans }
import ./areas
import ./streets
import ./town { answering }

// This fails if a user can see or change what's another's, or use what's only for staff. It finds
// each export by itself. What's meant for everyone is listed here.
test "each route keeps users apart" with scenarios {
  set_time_limit(5m)
  access_test.run(play, set_up_users, [
    :shared("/_calls/account/join"),
    :shared("/_calls/reset/*"),
    :shared("/_calls/areas/list"),
    :shared("/_calls/name_check/check"),
    :shared("/_calls/streets/register"),
    :shared_input("POST /_calls/proposals/propose", "area_id"),  // The areas are the town's.
  ])
}

// The test above lets a `:shared` route send anything. This one plays a scene twice, changing only
// a secret, and fails if any route then sends an outsider something different. Copy it for each
// thing that your app hides, such as a private title or a bid.
test "only a registrar can tell what a member's email address is" with scenarios {
  set_time_limit(5m)
  two_worlds.run(play, worlds => {
    (registrar, (bo, _)) = (signed_in("registrar"), invited("bo"))
    _ = worlds.secretly_either(
      owner: registrar,
      outsiders: [bo, anonymous()],
      () => registrar.post_call(Server.people.invite("Ann", "ann@example.com", :developer)),
      () => registrar.post_call(Server.people.invite("Ann", "amy@example.com", :developer)),
    )
  })
}

// What a dispatcher may use is listed after `except`, so a route that's added later is refused too.
const not_for_dispatchers = """
  /_calls/* except /_calls/account/* /_calls/reset/* /_calls/session /_calls/sign_out
  /_calls/areas/list /_calls/streets/register /_calls/name_check/check /_calls/desk/load
  /_calls/proposals/list /_calls/case_files/open /_calls/history/comment /_calls/clashes/answer
  """

// This is called for each of two users, on one server. If the test can't make an export work, it
// prints a line to add here, and a release waits for that.
fn set_up_users(name: Str) -> Customer {
  (user, signed_out, registrar) = (joined(name), joined("old-{name}"), signed_in("registrar"))
  expect signed_out.post("/_calls/sign_out", "").status() == 204
  (dispatcher, _) = invited("dispatcher-{name}", :dispatcher)
  (leaver, leaver_id) = invited("left-{name}", :dispatcher)
  area_id = registrar.send(Server.areas.add("Area {name.size}"))
  registrar.send(Server.streets.record(area_id, ["Oak Road"]))
  plans = Plans { development: "{name} estate", location: "Behind {name}'s", meaning: "" }
  id = user.send(Server.proposals.propose(area_id, "Oaks Lane", plans))
  dispatcher.send(answering(dispatcher, id, "Oak Road", :object))
  dispatcher.send(answering(dispatcher, id, "Oak Road", :consent))
  Customer {
    people: [user],
    staff: [copy registrar, copy dispatcher],  // They may see every developer's proposals.
    staff_only: [
      "/_calls/people/*", "/_calls/areas/add", "/_calls/areas/rename", "/_calls/streets/record",
      "/_calls/streets/retire", "/_calls/pasted_lists/*", "/_calls/clashes/answer",
      "/_calls/decisions/approve", "/_calls/decisions/reject",
    ],
    refused: [(signed_out, "/_calls/account/me"), (dispatcher, not_for_dispatchers)],
    leavers: [(leaver, registrar.new_call(Server.people.set_disabled(leaver_id, true)))],
  }
}
