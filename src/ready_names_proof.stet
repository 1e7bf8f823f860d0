// Why approving several names in one change keeps `State.rules`, which compare only its start with
// its end. Each name could pass alone at the start, and no two share a planned street or resemble
// each other, so none of the approvals undoes what another was checked for.
part of ready_names

spec fn are_for_different_streets(db: State, choices: [(Text, Proposal)]) -> Bool {
  every a in choices { db.proposals.row(a.0) == a.1 and a.1.choice is not none }
    and every a in choices {
      every b in choices { a.0 == b.0 or a.1.choice?.street != b.1.choice?.street }
    }
}

spec fn are_unlike(choices: [(Text, Proposal)]) -> Bool {
  every a in choices {
    every b in choices {
      a.0 == b.0 or not likeness.resembles(Name(a.1.name), Name(b.1.name))
    }
  }
}

// This user could approve it alone.
spec fn may_pass(db: State, user_id: Text, id: Text, choice: Proposal) -> Bool {
  choice.status is :open and choice.developer_id != user_id and decisions.is_ready(db, id, choice)
}

// These choices have been approved and their reserves released, and nothing else has happened.
spec fn are_granted(before: State, after: State, granted: [(Text, Proposal)]) -> Bool {
  every it in granted { decisions.is_approved(before, after, it.0, it.1) }
    and every id: Text {
      any it in granted { it.0 == id }
        or turns.is_released_if(before, after, id, any it in granted {
          decisions.is_open_beside(before, id, it.1)
        })
    }
    and every key: (Text, Text) {
      after.streets.row(key) == before.streets.row(key)
        or any it in granted { key == (it.1.area_id, it.0) }
    }
    and turns.only_adds_own_events(before, after)
}

proof fn grant_one_more(
  before: State,
  was: State,
  after: State,
  passing: [(Text, Proposal)],
  done: Int,
) {
  require 0 <= done < passing.size and are_for_different_streets(before, passing)
  require every it in passing { it.1.status is :open }
  require are_granted(before, was, passing[..done])
  require decisions.is_granted(was, after, passing[done].0, passing[done].1)
  claim are_granted(before, after, passing[..done + 1])
}

// What the rules ask of each new street, and of each proposal that has closed.
spec fn are_sound(before: State, after: State) -> Bool {
  every key: (Text, Text) {
    before.streets.row(key) is not none or rules.is_distinct(after, key)
  }
    and every id: Text {
      if after.proposals.row(id) is some(now) and before.proposals.row(id) != now {
        now.choice is some(choice) and match now.status {
          :approved => is_fair(before, after, id, now) and is_sole_name(before, after, id, choice)
          :not_needed => any winner: Text { after.has_choice(choice.street, winner, :approved) }
          else => false
        }
      }
    }
}

spec fn is_fair(before: State, after: State, id: Text, approved: Proposal) -> Bool {
  rules.is_cleared(after, id, approved)
    and every street_id: Text { not before.objection_stands(id, approved, street_id) }
}

// Each other choice for its planned street has closed unused, and no better one was open.
spec fn is_sole_name(before: State, after: State, id: Text, choice: Choice) -> Bool {
  every other_id: Text {
    if other_id != id
        and after.proposals.row(other_id) is some(other)
        and other.is_for(choice.street) {
      other.status is not :approved | :open
        and (other.rank() >= choice.rank or before.proposals.row(other_id)?.status != :open)
    }
  }
}

proof fn granting_is_sound(
  before: State,
  after: State,
  user_id: Text,
  passing: [(Text, Proposal)],
) {
  require are_for_different_streets(before, passing) and are_unlike(passing)
  require every it in passing { may_pass(before, user_id, it.0, it.1) }
  require are_granted(before, after, passing) and identical(after.answers, before.answers)
  claim are_sound(before, after)
}
