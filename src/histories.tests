// Plays drawn histories on the server and on the model, which have to accept and refuse the same
// actions, and show the same things after each.
import calls { Seen }
import random
import server/scenarios { TestClient, checkpoint, kill, start, wait }
import ./account { signed_in }
import ./areas
import ./case_files
import ./clashes { Question }
import ./decisions { Docket }
import ./desk
import ./history
import ./main { play }
import ./model { Action, Model, Refusal, Submission, positions, spellings }
import ./name_check
import ./people { invited }
import ./proposals
import ./ready_names
import ./roles { Role }
import ./streets { StreetName }
import ./submission_files
import ./submissions
import ./town { proposing, submitting }

with scenarios

// The first keeps their role, and the others' change now and then.
const cast: [(Str, Role)] = [
  ("Town Registrar", :registrar), ("ann", :developer), ("bo", :developer), ("dee", :dispatcher),
  ("eli", :dispatcher),
]

// Each list of clients or ids is in the model's order.
type Run {
  model: Model,
  rng: random.Rng,
  clients: List<TestClient>,
  person_ids: List<Text>,
  area_ids: List<Text>,
  street_ids: List<Text> = [],
  proposal_ids: List<Text> = [],
  submission_ids: List<Text> = [],
  open_list: (Int, List<Int>)? = none,  // a submission, and the names that were ready then
  outcomes: Set<Text> = Set(),
}

fn Run.new(seed: Int) -> Run {
  registrar = signed_in("registrar")
  others = cast[1..].map(((name, role)) => invited(name, role))
  Run {
    model: Model { roles: cast.map(it => it.1) },
    rng: random.new(seed),
    area_ids: ["Riverside", "Hilltop"].map(name => registrar.send(Server.areas.add(name))),
    clients: [registrar] + others.map(it => copy it.0),
    person_ids: [Text("")] + others.map(it => it.1),
  }
}

// ## Drawing
// Most draws are ones that could succeed, or a history would seldom get as far as an approval.

fn Run.mostly(edit self, likely: [Int], size: Int) -> Int {
  if likely.is_empty() or @rng.below(8) == 0 {
    @rng.below(size)
  } else {
    likely[@rng.below(likely.size)]
  }
}

fn Run.someone(edit self, role: Role) -> Int {
  @mostly(positions(cast.size).filter(it => @model.roles[it] == role), cast.size)
}

// Returns who acts, and what they try.
fn Run.draw(edit self) -> (Int, Action) {
  if @draw_confirmation() is some(action) { return (@someone(:registrar), action) }
  (roll, area, name) = (@rng.below(30), @rng.below(2), @rng.below(spellings.size))
  if roll < 2 or @street_ids.is_empty() { return (@someone(:registrar), :record(area, name)) }
  if roll < 8 or @proposal_ids.is_empty() { return (@someone(:developer), :propose(area, name)) }
  if roll >= 28 or (roll >= 24 and @submission_ids.is_empty()) {
    return (@someone(:developer), :submit(area, @draw_names(area)))
  }

  if roll >= 24 {
    // A planned street seldom has three open choices for long, so aim at one that does.
    plans = @model.proposals.filter_map(it => it.plan)
    if roll == 24
        and plans.first_where(it => @model.choices(it, :open).size == 3) is some((at, full)) {
      return (@model.submissions[at].developer, :add_choice(at, full, name))
    }

    submission = @mostly([@submission_ids.size - 1], @submission_ids.size)
    Submission { developer, size, .. } = @model.submissions[submission]
    return (@mostly([developer], cast.size), :add_choice(submission, @rng.below(size), name))
  }

  open = positions(@proposal_ids.size).filter(it => @model.proposals[it].status is :open)
  clashing = open.filter(it => @model.stage(@model.proposals[it]) is :with_dispatch)
  at = @mostly(if roll >= 17 { open + clashing + clashing } else { open }, @proposal_ids.size)
  street = @mostly(@model.clashes(@model.proposals[at]), @street_ids.size)

  // An objection seldom lasts until its street is retired and it's answered again, so hurry that.
  if roll is 9 | 19 | 20 | 22 and @objections(open) is [(objected, beside), ..] {
    if @model.streets[beside].is_listed { return (@someone(:registrar), :retire(beside)) }
    return (@someone(:dispatcher), :answer(objected, beside, :consent))
  }

  match roll {
    8 | 9 => (@someone(:registrar), :retire(street))
    10 => (@someone(:registrar), :reject(at))
    11 => (@mostly([@model.proposals[at].developer], cast.size), :withdraw(at))
    12 => (@rng.below(cast.size), :comment(at))
    13..=16 => (@someone(:registrar), :approve(at))
    17 | 18 | 21 => (@someone(:dispatcher), :answer(at, street, :object))
    else => (@someone(:dispatcher), :answer(at, street, :consent))
  }
}

// A list of ready names stays open for a few steps, so that it's often out of date.
fn Run.draw_confirmation(edit self) -> Action? {
  if @open_list is none {
    waiting = positions(@submission_ids.size).filter(at => not @model.ready_names(at).is_empty())
    at = try waiting.last()
    @open_list = (at, @model.ready_names(at))
  }

  if @rng.below(8) > 0 { return none }
  (submission, listed) = try @open_list.take()
  :approve_ready(submission, listed)
}

// Returns each of these proposals with each street beside which it has an objection.
fn Run.objections(self, proposals: [Int]) -> List<(Int, Int)> {
  proposals.flat_map(at => {
    proposal = @model.proposals[at]
    @model.clashes(proposal).filter(it => proposal.ruling(it) is :objected).map(it => (at, it))
  })
}

// One or two planned streets, with one to three names each.
fn Run.draw_names(edit self, area: Int) -> List<List<Int>> {
  var free = positions(spellings.size).filter(it => @model.is_free(area, it))
  var streets = List<List<Int>>()
  for _ in 0..=@rng.below(2) {
    var names = List<Int>()
    for _ in 0..=@rng.below(3) {
      if free.is_empty() and not names.is_empty() { break }
      name = @mostly(free, spellings.size)
      free.retain(it => it != name)
      names.push(name)
    }

    streets.push(names)
  }

  streets
}

// ## Acting

fn Run.step(edit self) {
  (person, action) = @draw()
  var next = copy @model, refusal: Refusal? = none
  next.apply(person, action) catch why { refusal = why }
  match refusal {
    none => @send(person, action, next)
    some(:forbidden) => expect @send(person, action, next) fails e and e.kind is :forbidden
    some(:not_found) => expect @send(person, action, next) fails e and e.kind is :not_found
    else => expect @send(person, action, next) fails e and e.kind is :invalid and e.code is none
  }

  @model = next
  @outcomes.add(refusal?.name else kind_of(action))
}

table kind_of(action: Action) -> Str {
  :record(_, _)        => "record"
  :retire(_)           => "retire"
  :propose(_, _)       => "propose"
  :answer(_, _, _)     => "answer"
  :approve(_)          => "approve"
  :reject(_)           => "reject"
  :withdraw(_)         => "withdraw"
  :comment(_)          => "comment"
  :submit(_, _)        => "submit"
  :add_choice(_, _, _) => "add_choice"
  :approve_ready(_, _) => "approve_ready"
}

// `next` is the model as it will be after this action.
fn Run.send(edit self, person: Int, action: Action, next: Model) {
  client = copy @clients[person]
  match action {
    :record(area, name) => {
      client.send(Server.streets.record(copy @area_ids[area], [@spelled(name)]))
      listed = client.send(Server.streets.register(@area_ids[area])).streets
      @street_ids.append(listed.map(it => it.id).filter(id => not @street_ids.has(id)))
    }
    :retire(street) => {
      area_id = @area_ids[@model.streets[street].area]
      client.send(Server.streets.retire(area_id, @street_ids[street], "Gone"))
    }
    :propose(area, name) => {
      id = client.send(proposing(copy @area_ids[area], @spelled(name)))
      @proposal_ids.push(id)
    }
    :answer(at, street, verdict) =>
      client.send(Server.clashes.answer(Seen.of(@question(person, at, street)), verdict, "Why"))
    :approve(at) => {
      client.send(Server.decisions.approve(@docket(at), ""))
      @street_ids.push(@proposal_ids[at])
    }
    :reject(at) => client.send(Server.decisions.reject(@docket(at), "No."))
    :withdraw(at) => client.send(Server.decisions.withdraw(@proposal_ids[at]))
    :comment(at) => client.send(Server.history.comment(@proposal_ids[at], "Hello"))
    :submit(area, names) => {
      typed = names.map(choices => choices.map(name => Text(@spelled(name))))
      id = client.send(submitting(@area_ids[area], typed))
      @submission_ids.push(id)
      streets = client.send(Server.submission_files.open(id)).streets
      @proposal_ids.append(streets.flat_map(street => street.choices.map(it => it.id)))
    }
    :add_choice(at, planned, name) => {
      id = client.send(
        Server.submissions.add_choice(copy @submission_ids[at], planned, @spelled(name))
      )
      @proposal_ids.push(id)
    }
    :approve_ready(at, listed) => {
      ids = listed.map(it => copy @proposal_ids[it])
      report = client.send(Server.ready_names.approve(@submission_ids[at], ids, ""))
      passed = listed.filter(it => {
        @model.proposals[it].status is :open and next.proposals[it].status is :approved
      })

      expect report.approved == passed.map(it => @name_of(it))
      expect report.skipped.map(it => it.name)
        == listed.filter(it => not passed.has(it)).map(it => @name_of(it))
      if passed.size < listed.size { @outcomes.add("skipped") }
      @street_ids.append(passed.map(it => copy @proposal_ids[it]))
    }
  }
}

fn Run.name_of(self, at: Int) -> Text {
  @clients[0].send(Server.case_files.open(@proposal_ids[at])).summary.name
}

fn Run.spelled(edit self, name: Int) -> StreetName { spellings[name][@rng.below(2)] }

fn Run.question(self, person: Int, at: Int, street: Int) -> Question {
  mine = @model.proposals[at].verdicts(street, person)
  Question {
    proposal_id: @proposal_ids[at],
    street_id: @street_ids[street],
    my_verdict: mine.last(),
    times_answered: mine.size,
  }
}

fn Run.docket(self, at: Int) -> Seen<Docket> {
  Seen.of(@clients[0].send(Server.case_files.open(@proposal_ids[at])).docket)
}

// ## Comparing what's shown

fn Run.check_lists(self, person: Int) {
  for area, area_id in @area_ids {
    shown = @clients[person].send(Server.streets.register(area_id))
    listed = @model.listed(area).map(at => {
      (copy @street_ids[at], Int(@model.look_alikes(area, @model.streets[at].name).size))
    })

    expect shown.streets.map(it => (it.id, it.look_alike_count)).sorted() == listed.sorted()
    expect shown.retired.size == @model.streets.count(it => it.area == area and not it.is_listed)
  }
}

fn Run.check_proposals(self, person: Int) {
  readable = positions(@proposal_ids.size).filter(at => @model.may_read(person, at))
  expect @clients[person].send(Server.proposals.list()).map(it => (it.id, it.stage))
    == readable.map(at => (copy @proposal_ids[at], @model.stage(@model.proposals[at])))

  desk = @clients[person].send(Server.desk.load())
  current = readable.filter(
    at => @model.proposals[at].status is :open and not @model.proposals[at].is_reserve
  )
  expect desk.open.map(it => it.summary.id) == current.map(at => copy @proposal_ids[at])
  expect desk.closed.all(it => it.stage is not :not_needed)
}

fn Run.check_submission(self, person: Int, at: Int) {
  (client, id) = (@clients[person], @submission_ids[at])
  may_read = @model.may_read_submission(person, at)
  expect client.send(Server.submission_files.list()).any(it => it.id == id) == may_read
  if not may_read {
    expect client.send(Server.submission_files.open(id)) fails e and e.kind is :not_found
    expect client.send(Server.submission_files.letter(id)) fails e and e.kind is :not_found
    return
  }

  file = client.send(Server.submission_files.open(id))
  letter = client.send(Server.submission_files.letter(id))
  to_approve = if @model.may_approve_ready(person, at) { @model.ready_names(at) } else { [] }
  expect file.to_approve.map(it => it.id) == to_approve.map(it => copy @proposal_ids[it])

  var named = 0
  for planned in 0..@model.submissions[at].size {
    expect file.streets[planned].choices.map(it => (it.id, it.stage))
      == @model.choices((at, planned))
        .map(it => (copy @proposal_ids[it], @model.stage(@model.proposals[it])))

    approved = @model.choices((at, planned), :approved).first()
    shown = letter.lines[planned].approval
    expect (shown is none) == (approved is none)
    (some(winner), some(approval)) = (approved, shown) else continue
    street = @street_ids.find(@proposal_ids[winner]) else panic("it was approved")
    expect spellings[@model.proposals[winner].name].has(approval.name)
    expect approval.by == @model.proposals[winner].actors.last().map(it => Text(cast[it].0))
    expect approval.is_retired != @model.streets[street].is_listed
    if not approval.is_retired { named += 1 }
  }

  expect file.overview.named_count == named and letter.overview == file.overview
}

fn Run.check_case_file(self, person: Int, at: Int) {
  (opening, proposal) = (Server.case_files.open(@proposal_ids[at]), @model.proposals[at])
  if not @model.may_read(person, at) {
    expect @clients[person].send(opening) fails e and e.kind is :not_found
    return
  }

  file = @clients[person].send(opening)
  expected =
    @model.clashes(proposal).map(street => (@question(person, at, street), proposal.ruling(street)))
  expect file.clashes.map(it => (it.question, it.ruling)).sorted_by(it => it.0.street_id[..])
    == expected.sorted_by(it => it.0.street_id[..])
  expect file.history.map(it => it.by) == proposal.actors.map(it => Text(cast[it].0))
  expect file.history.map(it => it.is_by_developer)
    == proposal.actors.map(it => it == proposal.developer)
  expect spellings[proposal.name].has(file.summary.name)
  expect file.rivals.size == @model.rival_count(proposal)
}

fn Run.check_name(edit self, person: Int) {
  (area, name) = (@rng.below(2), @rng.below(spellings.size))
  text = @spelled(name)
  report = @clients[person].send(Server.name_check.check(@area_ids[area], text))
  expect (report.refusal is none) == @model.is_free(area, name)
  expect report.clashes.count(it => it.likeness.reason is not :duplicate)
    == @model.look_alikes(area, name).size
}

// ## Histories

// Returns each kind of action that succeeded, and each kind of refusal.
fn play_history(seed: Int, steps: Int) -> Set<Text> {
  var run = Run(seed)
  since = checkpoint()
  for _ in 0..steps {
    run.step()
    if run.rng.below(25) == 0 { run.swap_roles() }
    if run.rng.below(50) == 0 { restart() }

    reader = run.rng.below(cast.size)
    run.check_lists(reader)
    run.check_proposals(reader)
    run.check_name(reader)
    if not run.proposal_ids.is_empty() {
      at = run.rng.below(run.proposal_ids.size)
      run.check_case_file(reader, at)
    }

    if not run.submission_ids.is_empty() {
      at = run.rng.below(run.submission_ids.size)
      run.check_submission(reader, at)
    }
  }

  wait(1m)
  for person in 1..cast.size {
    expect since.outgoing_calls("MAIL {cast[person].0}@example.com").size
      == run.model.mail_count(person)
  }

  run.outcomes
}

fn Run.swap_roles(edit self) {
  pair = [1 + @rng.below(cast.size - 1), 1 + @rng.below(cast.size - 1)]
  @model.roles.swap(pair[0], pair[1])
  for person in pair {
    @clients[0].send(Server.people.set_role(@person_ids[person], @model.roles[person]))
  }
}

fn restart() {
  wait(1m)  // A mail that's cut off by a crash may rightly be sent twice.
  kill()
  start([])
}

test "the server agrees with the model on any history" (seed: u32) {
  set_time_limit(5m)
  play(() => { _ = play_history(seed, 100) })
}

test "and on a long one, which has every kind of action and of refusal" {
  set_time_limit(5m)
  seed = each(1, 2, 3)
  play(() => {
    expect play_history(seed, 500).keys().sorted() == [
      "add_choice", "answer", "approve", "approve_ready", "closed", "comment", "forbidden", "full",
      "in_reserve", "named", "no_clash", "no_consent", "not_found", "not_objector", "propose",
      "record", "reject", "retire", "skipped", "submit", "taken", "withdraw",
    ]
  })
}
