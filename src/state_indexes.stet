// What each table's rows are filed under, besides their keys.
part of state

pub data AreaIndexes { name: store.Index<Text> }

pub AreaIndexes is store.Indexes<Text, Area> {
  fn add_keys(edit self, _id: Text, area: Area) { @name.add_unique(unicode.name_key(area.name)) }
}

pub data StreetIndexes { name: store.Index<(Text, Text)> }

// A name's key isn't unique in an index, since names that were saved as different may now be read
// as the same, and the server still has to start. `State.rules` keeps out any new duplicate.
pub StreetIndexes is store.Indexes<(Text, Text), Street> {
  fn add_keys(edit self, key: (Text, Text), street: Street) {
    claim every entry: (Text, Text) {
      @name.has(entry) == ((old @name).has(entry) or is_entry_for(entry, key.0, Name(street.name)))
    }

    file_under_keys(edit @name, key.0, Name(street.name))
  }
}

pub data ProposalIndexes {
  developer: store.Index<Text>,
  name: store.Index<(Text, Text)>,
  open_in: store.Index<Text>,
  open_name: store.Index<(Text, Text)>,
  planned_street: store.Index<(Text, Int)>,
}

pub ProposalIndexes is store.Indexes<Text, Proposal> {
  fn add_keys(edit self, _id: Text, proposal: Proposal) {
    claim every id: Text {
      @developer.has(id) == ((old @developer).has(id) or id == proposal.developer_id)
    }

    claim every entry: (Text, Text) {
      is_added =
        proposal.status is :open and is_entry_for(entry, proposal.area_id, Name(proposal.name))
      @open_name.has(entry) == ((old @open_name).has(entry) or is_added)
    }

    claim every entry: (Text, Int) {
      is_added = proposal.is_for(PlannedStreet { submission_id: entry.0, at: entry.1 })
      @planned_street.has(entry) == ((old @planned_street).has(entry) or is_added)
    }

    name = Name(proposal.name)
    @developer.add(proposal.developer_id)
    if proposal.choice?.street is some(street) {
      @planned_street.add((street.submission_id, street.at))
    }

    file_under_keys(edit @name, proposal.area_id, name)
    if proposal.status is not :open { return }
    @open_in.add(proposal.area_id)
    file_under_keys(edit @open_name, proposal.area_id, name)
  }
}

pub data SubmissionIndexes { developer: store.Index<Text> }

pub SubmissionIndexes is store.Indexes<Text, Private<Submission>> {
  fn add_keys(edit self, _id: Text, submission: Private<Submission>) {
    @developer.add(submission.owner)
  }
}

spec fn is_entry_for(entry: (Text, Text), area_id: Str, name: Name) -> Bool {
  entry.0 == area_id and name.keys.has(entry.1)
}

fn file_under_keys(edit index: store.Index<(Text, Text)>, area_id: Text, name: Name) {
  claim every entry: (Text, Text) {
    index.has(entry) == ((old index).has(entry) or is_entry_for(entry, area_id, name))
  }

  for done, key in name.keys {
    invariant every entry: (Text, Text) {
      is_added = entry.0 == area_id and name.keys[..done].has(entry.1)
      index.has(entry) == ((old index).has(entry) or is_added)
    }

    index.add((area_id, key))
  }
}
