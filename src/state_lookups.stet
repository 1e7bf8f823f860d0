// The questions about saved rows that both the exports and the rules ask.
part of state

// ## Duplicates

// Whether the street with this key is in the area, and has the name.
pub spec fn State.is_called(self, key: (Text, Text), area_id: Str, name: Name) -> Bool {
  street = @streets.row(key) else return false
  key.0 == area_id and likeness.share_key(name, Name(street.name))
}

pub spec fn State.is_proposing(self, id: Str, area_id: Str, name: Name) -> Bool {
  proposal = @proposals.row(id) else return false
  proposal.status is :open
    and proposal.area_id == area_id
    and likeness.share_key(name, Name(proposal.name))
}

// This and the next find every duplicate in the area, and nothing else. A row comes once for each
// of the name's keys that it has. They can't share their loop, since a proof only learns what an
// index holds in the function that walks it.
pub fn State.streets_called(self, area_id: Str, name: Name) -> List<((Text, Text), Street)> {
  claim every key: (Text, Text) { has_row(result, key) == @is_called(key, area_id, name) }
  claim every found in result { @is_called(found.0, area_id, name) }
  claim result.is_empty() == every key: (Text, Text) { not @is_called(key, area_id, name) }

  var rows = List<((Text, Text), Street)>()
  for done, name_key in name.keys {
    invariant every key: (Text, Text) {
      has_row(rows, key) == @is_called(key, area_id, with_first_keys(name, done))
    }

    rows.append(@streets.all_with_key(it => it.name, (area_id, name_key)).to_list())
  }

  rows
}

pub fn State.open_proposals_of(self, area_id: Str, name: Name) -> List<(Text, Proposal)> {
  claim every id: Text { has_row(result, id) == @is_proposing(id, area_id, name) }
  claim every found in result { @is_proposing(found.0, area_id, name) }
  claim result.is_empty() == every id: Text { not @is_proposing(id, area_id, name) }

  var rows = List<(Text, Proposal)>()
  for done, name_key in name.keys {
    invariant every id: Text {
      has_row(rows, id) == @is_proposing(id, area_id, with_first_keys(name, done))
    }

    rows.append(@proposals.all_with_key(it => it.open_name, (area_id, name_key)).to_list())
  }

  rows
}

pub spec fn has_row<K: Equal, V>(rows: [(K, V)], key: K) -> Bool {
  any found in rows { found.0 == key }
}

spec fn with_first_keys(name: Name, count: Int) -> Name {
  Name { ..name, keys: name.keys[..count] }
}

// If this exact name is taken in the area, returns a sentence that says so.
pub fn State.duplicate_of(self, area_id: Str, name: Name) -> Text? {
  claim every key: (Text, Text) {
    if @is_called(key, area_id, name) { result is not none }
  }

  claim every id: Text {
    if @is_proposing(id, area_id, name) { result is not none }
  }

  if @streets_called(area_id, name) is [(_, street), ..] {
    return "{street.name} is already a street in this area."
  }

  [(_, proposal), ..] = @open_proposals_of(area_id, name) else return none
  "{proposal.name} has been proposed in this area, and is waiting for a decision."
}

// ## Proposals

// A proposal's own id needn't show when it was made, but that of its first event does.
pub fn State.oldest_first(self, rows: [(Text, Proposal)]) -> List<(Text, Proposal)> {
  claim every found in result { rows.has(found) }

  dated = rows.map(row => (@history.all().under(row.0).limit(1).keys().map(key => key.1), row))
  dated.sorted_by(it => it.0[..]).map(it => it.1)
}

// Anyone can become a developer, and officials' screens list every proposal. So one developer may
// have only this many that are open or were made in the past day.
pub const max_current_proposals = 500

pub fn State.current_proposal_count(self, developer_id: Str, now: Moment) -> Int {
  own = @proposals.all_with_key(it => it.developer, developer_id).values()
  own.count(proposal => proposal.status is :open or proposal.proposed_at > now - 24h)
}

// ## A planned street's choices

// Returns every proposal that has been made for a planned street, with its id, best first.
pub fn State.choices_for(self, street: PlannedStreet) -> List<(Text, Proposal)> {
  // The index finds each of them, and nothing else.
  claim every id: Text {
    if @proposals.row(id) is some(proposal) and proposal.is_for(street) {
      result.has((id, proposal))
    }
  }

  claim every found in result {
    @proposals.row(found.0) == found.1 and found.1.is_for(street)
  }

  rows = @proposals.all_with_key(it => it.planned_street, (street.submission_id, street.at))
  rows.to_list().sorted_by(((_, proposal)) => proposal.rank())
}

pub spec fn State.has_choice(self, street: PlannedStreet, id: Str, status: Status) -> Bool {
  @proposals.row(id) is some(proposal) and proposal.is_for(street) and proposal.status == status
}

pub fn State.open_choices_for(self, street: PlannedStreet) -> List<(Text, Proposal)> {
  claim every id: Text {
    if @has_choice(street, id, :open) {
      any found in result { found.0 == id }
    }
  }

  claim every found in result {
    @proposals.row(found.0) == found.1 and @has_choice(street, found.0, :open)
  }

  claim result.is_empty() == every id: Text { not @has_choice(street, id, :open) }

  @choices_for(street).filter(((_, proposal)) => proposal.status is :open)
}

pub fn State.approved_choice_for(self, street: PlannedStreet) -> (Text, Proposal)? {
  claim every id: Text {
    if @has_choice(street, id, :approved) { result is not none }
  }

  claim if result is some((id, _)) { @has_choice(street, id, :approved) }

  @choices_for(street).first_where(((_, proposal)) => proposal.status is :approved)
}

// Whether it's open, and so is a better choice for its planned street.
pub fn State.is_in_reserve(self, proposal: Proposal) -> Bool {
  claim result
    == (proposal.status is :open and proposal.choice is some(own) and any id: Text {
      @has_choice(own.street, id, :open)
        and @proposals.row(id) is some(other)
        and other.rank() < own.rank
    })

  choice = proposal.choice else return false
  proposal.status is :open
    and @open_choices_for(choice.street).any(((_, other)) => other.rank() < choice.rank)
}

// ## Dispatchers' answers

pub fn State.ruling(self, proposal_id: Str, street_id: Str) -> Ruling {
  // Silence is never consent, and no number of consents outweighs an objection.
  claim (result is :consented)
    == (@answers.row((proposal_id, street_id)) is some(given)
      and given.verdicts.size > 0
      and every _, verdict in given.verdicts { verdict is :consent })

  answers = @answers.get((proposal_id, street_id)) else return :unanswered
  if answers.verdicts.any((_, verdict) => verdict is :object) { return :objected }
  if answers.verdicts.any((_, verdict) => verdict is :consent) { :consented } else { :unanswered }
}

pub fn State.verdict_of(self, dispatcher_id: Str, proposal_id: Str, street_id: Str) -> Verdict? {
  answers = try @answers.get((proposal_id, street_id))
  answers.verdicts.get(dispatcher_id)
}

// The name of a street that's on an area's list, or once was.
pub fn State.street_name(self, area_id: Str, street_id: Str) -> StreetName? {
  @streets.get((area_id, street_id))?.name else @retirements.get((area_id, street_id))?.name
}

// An objection stands while the two names resemble each other, whatever has become of the street.
pub spec fn State.objection_stands(self, id: Str, proposal: Proposal, street_id: Str) -> Bool {
  given = @answers.row((id, street_id)) else return false
  key = (proposal.area_id, street_id)
  (@streets.row(key)?.name else @retirements.row(key)?.name) is some(street)
    and likeness.resembles(Name(proposal.name), Name(street))
    and any _, verdict in given.verdicts { verdict is :object }
}

// Returns the id and name of each street beside which an objection to this proposal stands.
pub fn State.objections(self, id: Str, proposal: Proposal) -> List<(Text, StreetName)> {
  claim every street_id: Text {
    @objection_stands(id, proposal, street_id) == any found in result { found.0 == street_id }
  }

  claim result.is_empty()
    == every street_id: Text { not @objection_stands(id, proposal, street_id) }

  keys = @answers.keys_in(:under(id))
  prove every street_id: Text {
    if @objection_stands(id, proposal, street_id) { keys.has((id, street_id)) }
  }

  keys.filter_map(key => (key.1, try @objected_street(id, proposal, key.1)))
}

fn State.objected_street(self, id: Str, proposal: Proposal, street_id: Str) -> StreetName? {
  claim (result is not none) == @objection_stands(id, proposal, street_id)

  if @ruling(id, street_id) is not :objected { return none }
  street = try @street_name(proposal.area_id, street_id)
  if likeness.resembles(Name(proposal.name), Name(street)) { street } else { none }
}
