// A plain model of the town, written from NOTES.md. It calls none of the server's code.
import ./roles { Role }
import ./stages { Stage }
import ./state { Ruling, Status, Verdict }

// A name is a position in this list, which has two ways to write each.
pub const spellings: [[Str; 2]] = [
  ["Pine Road", "PINE RD."], ["Vine Street", "Vine St"], ["Penny Lane", "Penny Ln"],
  ["Wine Court", "Wine Ct"], ["N.W. Pine Way", "Northwest Pine Wy"], ["US Route 1", "U.S. Rte One"],
  ["Maple Road", "Maple Rd"], ["Maple Court", "Maple Crt"],
]

// These were worked out by hand.
const alike: [(Int, Int)] = [(0, 1), (0, 2), (0, 3), (0, 4), (1, 3), (1, 4), (2, 4), (3, 4), (6, 7)]

// People, areas, streets, proposals and submissions are all known by their positions too.
pub type Action =
  | record(area: Int, name: Int)
  | retire(street: Int)
  | propose(area: Int, name: Int)
  | answer(proposal: Int, street: Int, verdict: Verdict)
  | approve(proposal: Int)
  | reject(proposal: Int)
  | withdraw(proposal: Int)
  | comment(proposal: Int)
  | submit(area: Int, names: List<List<Int>>)
  | add_choice(submission: Int, planned: Int, name: Int)
  | approve_ready(submission: Int, listed: List<Int>)

pub type Refusal =
  | forbidden
  | not_found
  | closed
  | taken
  | no_clash
  | not_objector
  | no_consent
  | in_reserve
  | named
  | full

pub data Street { area: Int, name: Int, is_listed: Bool = true }
pub data Answer { street: Int, by: Int, verdict: Verdict }

pub data Proposal {
  area: Int,
  name: Int,
  developer: Int,
  status: Status = :open,
  answers: List<Answer> = [],  // all that were ever given
  actors: List<Int>,           // who took each step in its history
  plan: (Int, Int)? = none,    // its submission and planned street
  is_reserve: Bool = false,
  is_in_digest: Bool = false,  // whether it was approved from a list of ready names
}

pub data Submission { area: Int, developer: Int, size: Int, digests: Int = 0 }

pub data Model {
  roles: List<Role>,
  streets: List<Street> = [],
  proposals: List<Proposal> = [],
  submissions: List<Submission> = [],
}

pub fn positions(size: Int) -> List<Int> { List.filled_by(size, at => Int(at)) }

pub fn Model.listed(self, area: Int) -> List<Int> {
  positions(@streets.size).filter(at => @streets[at].is_listed and @streets[at].area == area)
}

pub fn Model.look_alikes(self, area: Int, name: Int) -> List<Int> {
  @listed(area)
    .filter(at => alike.has((name, @streets[at].name)) or alike.has((@streets[at].name, name)))
}

pub fn Model.clashes(self, proposal: Proposal) -> List<Int> {
  answered = positions(@streets.size).filter(at => proposal.answers.any(it => it.street == at))
  if proposal.status is not :open { return answered }
  @look_alikes(proposal.area, proposal.name)
    + answered.filter(at => not @streets[at].is_listed and proposal.ruling(at) is :objected)
}

pub fn Proposal.verdicts(self, street: Int, by: Int) -> List<Verdict> {
  @answers.filter(it => it.street == street and it.by == by).map(it => it.verdict)
}

pub fn Proposal.ruling(self, street: Int) -> Ruling {
  latest = @answers.filter_map(it => @verdicts(street, it.by).last())
  if latest.is_empty() { return :unanswered }
  if latest.has(:object) { :objected } else { :consented }
}

pub fn Model.stage(self, proposal: Proposal) -> Stage {
  rulings = @clashes(proposal).map(street => proposal.ruling(street))
  match proposal.status {
    :approved => :approved
    :rejected => :rejected
    :withdrawn => :withdrawn
    :not_needed => :not_needed
    :open if proposal.is_reserve => :in_reserve
    :open if rulings.all(it => it is :consented) => :ready
    :open => if rulings.has(:objected) { :objected } else { :with_dispatch }
  }
}

pub fn Model.may_read(self, person: Int, proposal: Int) -> Bool {
  @roles[person] is not :developer or @proposals[proposal].developer == person
}

// If this fails, it has changed nothing.
pub fn Model.apply(edit self, person: Int, action: Action) fails Refusal {
  match action {
    :record(area, name) => {
      @check_role(person, :registrar)
      if not @is_free(area, name) { fail :taken }
      @streets.push(Street { area, name })
    }
    :retire(street) => {
      @check_role(person, :registrar)
      if not @streets[street].is_listed { fail :not_found }
      @streets[street].is_listed = false
    }
    :propose(area, name) => {
      @check_role(person, :developer)
      if not @is_free(area, name) { fail :taken }
      @proposals.push(Proposal { area, name, developer: person, actors: [person] })
    }
    :answer(at, street, verdict) => {
      @check_step(person, at, @is_colleague(person, at, :dispatcher))
      if @proposals[at].is_reserve { fail :in_reserve }
      if not @clashes(@proposals[at]).has(street) { fail :no_clash }
      is_objector = @proposals[at].verdicts(street, person).last() == :object
      if not @streets[street].is_listed and not is_objector { fail :not_objector }
      @proposals[at].answers.push(Answer { street, by: person, verdict })
      @proposals[at].actors.push(person)
    }
    :approve(at) => {
      @check_step(person, at, @is_colleague(person, at, :registrar))
      if @proposals[at].is_reserve { fail :in_reserve }
      if @stage(@proposals[at]) is not :ready { fail :no_consent }
      @streets.push(Street { area: @proposals[at].area, name: @proposals[at].name })
      @close(person, at, :approved)
    }
    :reject(at) => {
      @check_step(person, at, @is_colleague(person, at, :registrar))
      @close(person, at, :rejected)
    }
    :withdraw(at) => {
      @check_step(person, at, @proposals[at].developer == person)
      @close(person, at, :withdrawn)
    }
    :comment(at) => {
      @check_step(person, at, true)
      @proposals[at].actors.push(person)
    }
    :submit(area, names) => {
      @check_role(person, :developer)
      all = names.flat_map(it => it)
      if all.any(name => not @is_free(area, name)) or Set.of(all).size < all.size { fail :taken }
      for planned, choices in names {
        for name in choices { @choose(person, area, (@submissions.size, planned), name) }
      }

      @submissions.push(Submission { area, developer: person, size: names.size })
    }
    :add_choice(at, planned, name) => {
      Submission { area, developer, .. } = @submissions[at]
      if not @may_read_submission(person, at) { fail :not_found }
      if @roles[person] is not :developer or developer != person { fail :forbidden }
      if @choices((at, planned), :approved).size > 0 { fail :named }
      if @choices((at, planned), :open).size == 3 { fail :full }
      if not @is_free(area, name) { fail :taken }
      @choose(person, area, (at, planned), name)
    }
    :approve_ready(at, listed) => {
      if not @may_read_submission(person, at) { fail :not_found }
      if not @may_approve_ready(person, at) { fail :forbidden }
      var is_mailed = false
      for proposal in listed {
        @apply(person, :approve(proposal)) catch _ { continue }
        @proposals[proposal].is_in_digest = true
        is_mailed = true
      }

      if is_mailed { @submissions[at].digests += 1 }
    }
  }
}

pub fn Model.may_approve_ready(self, person: Int, submission: Int) -> Bool {
  @roles[person] is :registrar and @submissions[submission].developer != person
}

// In the order of the planned streets.
pub fn Model.ready_names(self, submission: Int) -> List<Int> {
  positions(@submissions[submission].size)
    .flat_map(planned => @choices((submission, planned)))
    .filter(at => @stage(@proposals[at]) is :ready)
}

pub fn Model.may_read_submission(self, person: Int, submission: Int) -> Bool {
  @roles[person] is not :developer or @submissions[submission].developer == person
}

// A planned street's proposals that have this status, or any, best first.
pub fn Model.choices(self, plan: (Int, Int), status: Status? = none) -> List<Int> {
  positions(@proposals.size).filter(
    at => @proposals[at].plan == plan and (status is none or @proposals[at].status == status)
  )
}

fn Model.choose(edit self, person: Int, area: Int, plan: (Int, Int), name: Int) {
  @proposals.push(Proposal {
    area,
    name,
    developer: person,
    actors: [person],
    plan,
    is_reserve: true,
  })

  @take_turn(person, plan)
}

// If no open choice is current, the best one becomes so.
fn Model.take_turn(edit self, person: Int, plan: (Int, Int)) {
  open = @choices(plan, :open)
  if open.is_empty() or open.any(at => not @proposals[at].is_reserve) { return }
  @proposals[open[0]].is_reserve = false
  @proposals[open[0]].actors.push(person)
}

// How many open proposals its page shows as similar.
pub fn Model.rival_count(self, proposal: Proposal) -> Int {
  if proposal.status is not :open { return 0 }
  @proposals.count(other => {
    is_alike = alike.has((proposal.name, other.name)) or alike.has((other.name, proposal.name))
    is_sibling = other.plan is not none and other.plan == proposal.plan
    other.status is :open and other.area == proposal.area and is_alike and not is_sibling
  })
}

fn Model.check_role(self, person: Int, role: Role) fails Refusal {
  if @roles[person] != role { fail :forbidden }
}

pub fn Model.is_free(self, area: Int, name: Int) -> Bool {
  is_held = @proposals.any(it => it.status is :open and it.area == area and it.name == name)
  not is_held and @listed(area).all(at => @streets[at].name != name)
}

// Whether they have this role, and the proposal is someone else's.
fn Model.is_colleague(self, person: Int, proposal: Int, role: Role) -> Bool {
  @roles[person] == role and @proposals[proposal].developer != person
}

fn Model.check_step(self, person: Int, proposal: Int, is_allowed: Bool) fails Refusal {
  if not @may_read(person, proposal) { fail :not_found }
  if not is_allowed { fail :forbidden }
  if @proposals[proposal].status is not :open { fail :closed }
}

fn Model.close(edit self, person: Int, proposal: Int, status: Status) {
  @proposals[proposal].status = status
  @proposals[proposal].actors.push(person)
  plan = @proposals[proposal].plan else return
  if status is not :approved { return @take_turn(person, plan) }
  for reserve in @choices(plan, :open) {
    @proposals[reserve].status = :not_needed
    @proposals[reserve].actors.push(person)
  }
}

// One for each objection to their proposals, and one for each decision, except that names which
// were approved together share one.
pub fn Model.mail_count(self, person: Int) -> Int {
  own = @proposals.filter(it => it.developer == person)
  own.sum(it => it.answers.count(answer => answer.verdict is :object))
    + own.count(it => it.status is :approved | :rejected and not it.is_in_digest)
    + @submissions.filter(it => it.developer == person).sum(it => it.digests)
}
