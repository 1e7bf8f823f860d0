// These tests break each rule in `State.rules` on purpose. The mutations never do, so nothing else
// would notice if a rule were weakened or removed.

fn sample_state() -> State {
  var sample = State {}
  sample.areas.insert("north", Area { name: "North" })
  sample.areas.insert("south", Area { name: "South" })
  sample
}

// Returns the name of the first rule that this edit of the sample breaks, or "" if it's allowed.
fn broken_rule(user_id: Str, role: Role, make_edit: fn(edit State)) -> Text {
  before = sample_state()
  var after = copy before, tx = saved_state.fake_tx(user_id, Moment.epoch(), role.rank())
  make_edit(edit after)
  saved_state.run_rules(before, after, edit tx)
  if tx.broken_rule is some(rule) { "{rule.text()}" } else { "" }
}

test "only a registrar can set someone else's name" {
  expect broken_rule("ann", :developer, db => db.names.put("ann", "Ann")) == ""
  expect broken_rule("reg", :registrar, db => db.names.put("ann", "Ann")) == ""
  expect broken_rule("bo", each(:developer, :dispatcher), db => db.names.put("ann", "Ann"))
    == "only a registrar can set someone else's name"
}

test "only a registrar keeps the lists" {
  expect broken_rule("reg", :registrar, db => db.areas.put("east", Area { name: "East" })) == ""

  role: Role = each(:developer, :dispatcher)
  rule = "only a registrar keeps the lists"
  expect broken_rule("bo", role, db => db.areas.put("east", Area { name: "East" })) == rule
}
