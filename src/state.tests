// These tests break each rule in `State.rules` on purpose. The mutations never do, so nothing else
// would notice if a rule were weakened or removed.

fn sample_state() -> State {
  var sample = State {}
  sample.areas.insert("north", Area { name: "North" })
  sample.areas.insert("south", Area { name: "South" })
  sample.streets.insert(("north", "oak"), recorded("Oak Road"))
  sample.retirements.insert(("north", "yew"), retired("Yew Walk", "reg"))
  sample.proposals.insert("oaks", anns("Oaks Lane"))
  sample.proposals.insert("closed", Proposal { ..anns("Ash Way"), status: :rejected })
  sample.history.insert(("oaks", "1"), comment("Hello"))
  answer(edit sample, "oaks", "oak", "dee", :consent)

  sample.proposals.insert("pine", anns("Pine Road"))
  sample.proposals.insert("vine", anns("Vine Street"))
  sample.proposals.insert("unanswered", anns("Oak Lane"))
  sample.proposals.insert("disputed", anns("Oak Court"))
  answer(edit sample, "disputed", "oak", "dee", :consent)
  answer(edit sample, "disputed", "oak", "eli", :object)
  sample.proposals.insert("duplicate", anns("Oak Rd"))
  answer(edit sample, "duplicate", "oak", "dee", :consent)
  sample
}

fn answer(edit db: State, id: Str, street_id: Str, dispatcher: Str, verdict: Verdict) {
  var answers = db.answers.get((id, street_id)) else Answers {}
  answers.verdicts[dispatcher] = verdict
  db.answers.put((id, street_id), answers)
  add_event(edit db, id)
}

fn propose(edit db: State, id: Str, name: StreetName) {
  db.proposals.put(id, anns(name))
  add_event(edit db, id)
}

// The rules can't read an event, so any will do.
fn add_event(edit db: State, id: Str) {
  db.history.insert((id, "event {db.history.size()}"), comment(""))
}

fn comment(note: Note) -> Private<Event> {
  Private("ann", Event { deed: :commented, note, by: "ann", at: Moment.epoch() })
}

fn set_status(edit db: State, id: Str, status: Status) {
  _ = db.proposals.update(id, proposal => { proposal.status = status })
  add_event(edit db, id)
}

fn anns(name: StreetName) -> Proposal {
  Proposal { area_id: "north", name, developer_id: "ann", proposed_at: Moment.epoch() }
}

fn recorded(name: StreetName) -> Street {
  Street { name, origin: :recorded, added_by: "reg", added_at: Moment.epoch() }
}

// Returns the name of the first rule that this edit of the sample breaks, or "" if it's allowed.
fn broken_rule(user_id: Str, role: Role, make_edit: fn(edit State)) -> Text {
  broken_from(sample_state(), user_id, role, make_edit)
}

fn broken_from(before: State, user_id: Str, role: Role, make_edit: fn(edit State)) -> Text {
  var after = copy before, tx = saved_state.fake_tx(user_id, Moment.epoch(), role.rank())
  make_edit(edit after)
  saved_state.run_rules(before, after, edit tx)
  if tx.broken_rule is some(rule) { "{rule.text()}" } else { "" }
}

test "only a registrar can set someone else's name" {
  expect broken_rule("ann", :developer, db => db.names.put("ann", "Ann")) == ""
  expect broken_rule("reg", :registrar, db => db.names.put("ann", "Ann")) == ""
  expect broken_rule("bo", each(:developer, :dispatcher), db => db.names.put("ann", "Ann"))
    == "only a registrar can set someone else's name"
}

test "only a registrar keeps the lists" {
  expect broken_rule("reg", :registrar, db => db.areas.put("east", Area { name: "East" })) == ""

  role: Role = each(:developer, :dispatcher)
  rule = "only a registrar keeps the lists"
  expect broken_rule("bo", role, db => db.areas.put("east", Area { name: "East" })) == rule
  expect broken_rule("bo", role, db => db.streets.put(("north", "elm"), recorded("Elm Way")))
    == rule
}

test "a listed street never changes" {
  expect broken_rule("reg", :registrar, db => db.streets.put(("north", "oak"), recorded("Elm Way")))
    == "a listed street never changes"
}

test "no duplicate joins a list" {
  twin = recorded("Oak Rd")
  expect broken_rule("reg", :registrar, db => db.streets.put(("south", "twin"), twin)) == ""
  expect broken_rule("reg", :registrar, db => db.streets.put(("north", "twin"), twin))
    == "no duplicate joins a list"
}

fn retire_oak(edit db: State, by: Str) {
  db.streets.remove(("north", "oak"))
  db.retirements.put(("north", "oak"), retired("Oak Road", by))
}

fn retired(name: StreetName, by: Str) -> Retirement {
  Retirement { name, reason: "Gone", by, at: Moment.epoch() }
}

test "a retired street leaves a lasting record" {
  rule = "a retired street leaves a lasting record"
  expect broken_rule("reg", :registrar, db => retire_oak(edit db, "reg")) == ""
  expect broken_rule("reg", :registrar, db => retire_oak(edit db, "someone else")) == rule
  expect broken_rule("reg", :registrar, db => db.streets.remove(("north", "oak"))) == rule
  expect broken_rule("reg", :registrar, db => db.retirements.remove(("north", "yew"))) == rule
}

test "only a developer proposes, in their own name" {
  rule = "only a developer proposes, in their own name"
  expect broken_rule("ann", :developer, db => propose(edit db, "elm", "Elm Way")) == ""
  expect broken_rule("bo", :developer, db => db.proposals.put("elm", anns("Elm Way"))) == rule
  expect broken_rule("ann", :dispatcher, db => db.proposals.put("elm", anns("Elm Way"))) == rule

  approved = Proposal { ..anns("Elm Way"), status: :approved }
  expect broken_rule("ann", :developer, db => db.proposals.put("elm", approved)) == rule
}

test "an open proposal holds its name" {
  expect broken_rule("ann", :developer, db => propose(edit db, "twin", "Ash Wy")) == ""
  expect broken_rule("ann", :developer, db => db.proposals.put("twin", anns("Pine Rd")))
    == "an open proposal holds its name"
}

test "a proposal never changes, except to close once" {
  rule = "a proposal never changes, except to close once"
  moved = Proposal { ..anns("Oaks Lane"), area_id: "south" }
  expect broken_rule("ann", :developer, db => db.proposals.put("oaks", moved)) == rule
  expect broken_rule("ann", :developer, db => db.proposals.put("oaks", anns("Oak Lane"))) == rule
  expect broken_rule("ann", :developer, db => db.proposals.remove("oaks")) == rule
  expect broken_rule("reg", :registrar, db => db.proposals.put("closed", anns("Ash Way"))) == rule
}

test "only its developer withdraws a proposal" {
  expect broken_rule("ann", :developer, db => set_status(edit db, "oaks", :withdrawn)) == ""
  expect broken_rule(
    "bo",
    each(:developer, :registrar),
    db => set_status(edit db, "oaks", :withdrawn),
  ) == "only its developer withdraws a proposal"
}

test "history is never rewritten" {
  rule = "history is never rewritten"
  expect broken_rule("ann", :developer, db => db.history.put(("oaks", "2"), comment("Bye"))) == ""
  expect broken_rule("ann", :developer, db => db.history.put(("oaks", "1"), comment("Bye"))) == rule
  expect broken_rule("reg", :registrar, db => db.history.remove(("oaks", "1"))) == rule
}

test "only a dispatcher answers, on another's open proposal" {
  rule = "only a dispatcher answers, on another's open proposal"
  expect broken_rule("eli", :dispatcher, db => answer(edit db, "oaks", "oak", "eli", :object)) == ""
  expect broken_rule("reg", :registrar, db => answer(edit db, "oaks", "oak", "reg", :consent))
    == rule
  expect broken_rule("ann", :dispatcher, db => answer(edit db, "oaks", "oak", "ann", :consent))
    == rule
  expect broken_rule("eli", :dispatcher, db => answer(edit db, "closed", "oak", "eli", :consent))
    == rule
}

test "a dispatcher changes only their own answer" {
  rule = "a dispatcher changes only their own answer"
  colleague = each("dee", "flo")
  expect broken_rule("eli", :dispatcher, db => answer(edit db, "oaks", "oak", colleague, :object))
    == rule
  expect broken_rule("eli", :dispatcher, db => db.answers.remove(("oaks", "oak"))) == rule
}

test "only a registrar decides, on another's proposal" {
  rule = "only a registrar decides, on another's proposal"
  expect broken_rule("reg", :registrar, db => set_status(edit db, "oaks", :rejected)) == ""
  expect broken_rule("dee", :dispatcher, db => set_status(edit db, "oaks", :rejected)) == rule
  expect broken_rule("ann", :registrar, db => approve(edit db, ["oaks"])) == rule
}

// Approves proposals without any of the mutation's checks.
fn approve(edit db: State, ids: [Str]) {
  for id in ids {
    proposal = db.proposals.get(id) else panic("it's in the sample")
    db.streets.put((proposal.area_id, id), Street { ..recorded(proposal.name), origin: :approved })
    set_status(edit db, id, :approved)
  }
}

test "no name passes without consent to each clash" {
  rule = "no name passes without consent to each clash"
  expect broken_rule("reg", :registrar, db => approve(edit db, ["oaks", "pine"])) == ""
  expect broken_rule("reg", :registrar, db => approve(edit db, ["pine", "vine"])) == rule

  id = each("unanswered", "disputed", "duplicate")
  expect broken_rule("reg", :registrar, db => approve(edit db, [id])) == rule
}

test "if one change approves names in two areas, each goes by its own area's list" {
  var sample = sample_state()
  (south, name) = (each("a", "z"), each("Oak Way", "Elm Way"))
  sample.streets.insert(("south", "elm"), recorded("Elm Road"))
  sample.proposals.insert(south, Proposal { ..anns(name), area_id: "south" })
  north = each("oaks", "unanswered")
  broken = broken_from(sample, "reg", :registrar, db => approve(edit db, [north, south]))
  is_cleared = name == "Oak Way" and north == "oaks"
  expect broken == if is_cleared { "" } else { "no name passes without consent to each clash" }
}

// Dee has given this answer to Yew Lane and to Fir Lane, beside Yew Walk, which has been retired.
// Only an earlier release could have taken Fir Lane for a clash.
fn answered_beside_retired(verdict: Verdict) -> State {
  var sample = sample_state()
  for name in ["Yew Lane", "Fir Lane"] {
    propose(edit sample, name, name)
    answer(edit sample, name, "yew", "dee", verdict)
  }

  sample
}

test "no name passes over an objection" {
  (consented, objected) = (answered_beside_retired(:consent), answered_beside_retired(:object))
  expect broken_from(consented, "reg", :registrar, db => approve(edit db, ["Yew Lane"])) == ""
  expect broken_from(objected, "reg", :registrar, db => approve(edit db, ["Fir Lane"])) == ""

  rule = "no name passes over an objection"
  expect broken_from(objected, "reg", :registrar, db => approve(edit db, ["Yew Lane"])) == rule
  expect broken_rule("reg", :registrar, db => {
    retire_oak(edit db, "reg")
    approve(edit db, ["disputed"])
  }) == rule
}

test "an approved name joins the list" {
  rule = "an approved name joins the list"
  expect broken_rule("reg", :registrar, db => set_status(edit db, "oaks", :approved)) == rule

  street = Street { ..recorded("Pine Road"), origin: :approved }
  expect broken_rule("reg", :registrar, db => db.streets.put(("north", "pine"), street)) == rule
}

test "an area is never removed" {
  expect broken_rule("reg", :registrar, db => db.areas.put("south", Area { name: "Bay" })) == ""
  expect broken_rule("reg", :registrar, db => db.areas.remove("south"))
    == "an area is never removed"
}

test "no listed name is proposed" {
  var before = sample_state()
  before.streets.insert(("north", "elm"), recorded("Elm Way"))
  before.streets.insert(("south", "fir"), recorded("Fir Way"))
  expect broken_from(before, "ann", :developer, db => propose(edit db, "twin", "Fir Wy")) == ""
  expect broken_from(before, "ann", :developer, db => propose(edit db, "twin", "Elm Wy"))
    == "no listed name is proposed"
}

test "no proposed name is recorded" {
  (open, closed) = (recorded("Pine Rd"), recorded("Ash Way"))
  expect broken_rule("reg", :registrar, db => db.streets.put(("north", "new"), closed)) == ""
  expect broken_rule("reg", :registrar, db => db.streets.put(("south", "new"), open)) == ""
  expect broken_rule("reg", :registrar, db => db.streets.put(("north", "new"), open))
    == "no proposed name is recorded"
}

test "an answer is to a real clash" {
  // Pine Road is nothing like Oak Road, and Vine Street isn't a street yet.
  street_id = each("oak", "vine")
  expect broken_rule("eli", :dispatcher, db => answer(edit db, "pine", street_id, "eli", :consent))
    == "an answer is to a real clash"
}

test "beside a retired street, that's only so for a dispatcher who objects" {
  (verdict, dispatcher, id, is_allowed) = each(
    (Verdict.object, "dee", "Yew Lane", true),
    (Verdict.object, "eli", "Yew Lane", false),
    (Verdict.object, "dee", "Fir Lane", false),
    (Verdict.consent, "dee", "Yew Lane", false),
  )
  (before, opposite) = (answered_beside_retired(verdict), Verdict.all[1 - Int(verdict)])
  expect broken_from(before, dispatcher, :dispatcher, db => {
    answer(edit db, id, "yew", dispatcher, opposite)
  }) == if is_allowed { "" } else { "an answer is to a real clash" }
}

test "each answer and decision is in the history" {
  rule = "each answer and decision is in the history"
  rejected = Proposal { ..anns("Oaks Lane"), status: :rejected }
  expect broken_rule("reg", :registrar, db => db.proposals.put("oaks", rejected)) == rule

  var answers = Answers {}
  answers.verdicts["eli"] = :consent
  expect broken_rule("eli", :dispatcher, db => db.answers.put(("unanswered", "oak"), answers))
    == rule
}

test "a retired street never returns" {
  yew = recorded("Yew Walk")
  expect broken_rule("reg", :registrar, db => db.streets.put(("north", "new"), yew)) == ""
  expect broken_rule("reg", :registrar, db => db.streets.put(("north", "yew"), yew))
    == "a retired street never returns"
}

test "a proposal's plans and history are its developer's" {
  rule = "a proposal's plans and history are its developer's"
  plans = Application { development: "Mill Quarter", location: "By the weir", meaning: "" }
  expect broken_rule("ann", :developer, db => db.applications.put("oaks", Private("ann", plans)))
    == ""
  expect broken_rule("bo", :developer, db => db.applications.put("oaks", Private("bo", plans)))
    == rule

  event = Private("dee", Event { deed: :commented, note: "Hello", by: "dee", at: Moment.epoch() })
  expect broken_rule("dee", :dispatcher, db => db.history.put(("oaks", "2"), event)) == rule
  expect broken_rule("ann", :developer, db => add_event(edit db, "no such proposal")) == rule
}

// Ann has this many proposals, all made at one time.
fn crowded_state(count: Int, status: Status, age: Duration) -> State {
  var crowded = State {}
  crowded.areas.insert("north", Area { name: "North" })
  for at in 0..count {
    proposal = Proposal { ..anns("Lot {at}"), status, proposed_at: Moment.epoch() - age }
    crowded.proposals.insert("lot {at}", proposal)
  }

  crowded
}

test "a developer has at most 500 proposals that are open or were made in the past day" {
  (count, status, age, is_allowed) = each(
    (499, Status.open, 48h, true),
    (500, Status.open, 48h, false),
    (500, Status.withdrawn, 23h, false),
    (500, Status.withdrawn, 24h, true),
  )
  before = crowded_state(count, status, age)
  expect broken_from(before, "ann", :developer, db => propose(edit db, "new", "Elm Way"))
    == if is_allowed { "" } else { "a developer's proposals are limited" }
}

test "a developer who is over that limit can still withdraw, and holds up no other" {
  before = crowded_state(502, :open, 1h)
  expect broken_from(before, "ann", :developer, db => set_status(edit db, "lot 0", :withdrawn))
    == ""
  expect before.current_proposal_count("bo", Moment.epoch()) == 0
}

// ## Submissions

fn submission(owner: Str, development: Label) -> Private<Submission> {
  locations: List<Label> = ["By the weir", "Behind the school"]
  Private(owner, Submission {
    area_id: "north",
    development,
    locations,
    submitted_at: Moment.epoch(),
  })
}

// Adds one of Ann's proposals for a planned street in Mill Quarter. Its id is its name.
fn choose(edit db: State, name: StreetName, at: Int, rank: Int) {
  choice = Choice { street: PlannedStreet { submission_id: "mill", at }, rank }
  db.proposals.put(name, Proposal { ..anns(name), choice })
  add_event(edit db, name)
}

// Elm Way is current for the first planned street, and Oak Way, which clashes, is in reserve.
fn submitted_state(owner: Str = "ann") -> State {
  var sample = sample_state()
  sample.submissions.insert("mill", submission(owner, "Mill Quarter"))
  choose(edit sample, "Elm Way", 0, 1)
  choose(edit sample, "Oak Way", 0, 2)
  sample
}

test "only a developer submits, and a submission never changes" {
  rule = "only a developer submits, and a submission never changes"
  (before, other) = (submitted_state(), submission("ann", "Dock Quarter"))
  expect broken_from(before, "ann", :developer, db => db.submissions.put("dock", other)) == ""
  expect broken_from(before, "bo", :developer, db => db.submissions.put("dock", other)) == rule
  expect broken_from(before, "ann", :dispatcher, db => db.submissions.put("dock", other)) == rule
  expect broken_from(before, "ann", :developer, db => db.submissions.put("mill", other)) == rule
  expect broken_from(before, "ann", :developer, db => db.submissions.remove("mill")) == rule
}

test "a choice is by its submission's developer" {
  (before, is_allowed) =
    each((submitted_state(), true), (submitted_state("bo"), false), (sample_state(), false))
  expect broken_from(before, "ann", :developer, db => choose(edit db, "Fir Way", 1, 1))
    == if is_allowed { "" } else { "a choice is by its submission's developer" }
}

test "a choice never changes its rank or its planned street" {
  (at, rank) = each((0, 0), (1, 2))
  expect broken_from(
    submitted_state(),
    "ann",
    :developer,
    db => choose(edit db, "Oak Way", at, rank),
  ) == "a proposal never changes, except to close once"
}

test "a new choice ranks last, for an unnamed street with room" {
  rule = "a new choice ranks last, for an unnamed street with room"
  var before = submitted_state()
  for (rank, expected) in [(3, ""), (2, rule), (0, rule)] {
    expect broken_from(before, "ann", :developer, db => choose(edit db, "Fir Way", 0, rank))
      == expected
  }

  if each(true, false) {
    choose(edit before, "Yew Way", 0, 3)
  } else {
    approve(edit before, ["Elm Way"])
  }

  expect broken_from(before, "ann", :developer, db => choose(edit db, "Fir Way", 0, 4)) == rule
}

test "a planned street gets one name, its best that's open" {
  rule = "a planned street gets one name, its best that's open"
  var before = submitted_state()
  choose(edit before, "Fir Way", 0, 3)
  set_status(edit before, "Oak Way", :withdrawn)
  for (approved, other, status, expected) in [
    ("Elm Way", "Fir Way", Status.not_needed, ""),
    ("Elm Way", "Fir Way", Status.approved, rule),
    ("Fir Way", "Elm Way", Status.open, rule),
    ("Fir Way", "Elm Way", Status.not_needed, rule),
  ] {
    expect broken_from(before, "reg", :registrar, db => {
      approve(edit db, [approved])
      if status is :approved {
        approve(edit db, [other])
      } else {
        set_status(edit db, other, status)
      }
    }) == expected
  }

  approve(edit before, ["Elm Way"])
  expect broken_from(before, "reg", :registrar, db => approve(edit db, ["Fir Way"])) == rule
}

test "a reserve isn't answered" {
  var before = submitted_state()
  is_current = each(false, true)
  if is_current { set_status(edit before, "Elm Way", :withdrawn) }
  expect broken_from(
    before,
    "dee",
    :dispatcher,
    db => answer(edit db, "Oak Way", "oak", "dee", :consent),
  ) == if is_current { "" } else { "a reserve isn't answered" }
}

test "an approval frees its reserves, and nothing else does" {
  (before, rule) = (submitted_state(), "an approval frees its reserves, and nothing else does")
  expect broken_from(before, "reg", :registrar, db => approve(edit db, ["Elm Way"])) == rule

  id = each("Elm Way", "Oak Way", "pine")
  expect broken_from(before, "bo", :developer, db => set_status(edit db, id, :not_needed)) == rule
}
