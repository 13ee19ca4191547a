// These tests break each of State's rules on purpose. The mutations never do, so nothing else would
// notice if a rule were weakened or removed.

fn sample_state() -> State {
  var sample = State {}
  sample.stretches.insert("mouth", Stretch { name: "Mouth" })
  sample
}

// Returns the name of the rule that stops Ann from making this edit, or "" if none does.
fn broken_rule(role: Role, make_edit: fn(edit State)) -> Text {
  before = sample_state()
  var after = copy before, tx = saved_state.fake_tx("ann", Moment.epoch(), role.rank())
  make_edit(edit after)
  saved_state.run_rules(before, after, edit tx)
  if tx.broken_rule is some(rule) { "{rule.text()}" } else { "" }
}

// An officer may make this edit, and a member may not.
fn expect_only_officers(make_edit: fn(edit State)) {
  expect broken_rule(:officer, make_edit) == ""
  expect broken_rule(:member, make_edit).starts_with("only officers")
}

test "only officers set someone else's name" {
  expect broken_rule(:member, db => db.names.put("ann", "Ann")) == ""
  expect_only_officers(db => db.names.put("bo", "Bo"))
}

test "only officers change the river" {
  expect_only_officers(db => db.stretches.put(each("mouth", "new"), Stretch { name: "Titas" }))
}
