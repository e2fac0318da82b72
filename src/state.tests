// These tests break each rule in `State.rules` on purpose. The mutations never do, so nothing else
// would notice if a rule were weakened or removed.

// Returns the name of the rule that stops this edit, or "" if none does.
fn broken_rule(user_id: Str, role: Role, make_edit: fn(edit State)) -> Text {
  before = State {}
  var after = copy before, tx = saved_state.fake_tx(user_id, Moment.epoch(), role.rank())
  make_edit(edit after)
  saved_state.run_rules(before, after, edit tx)
  if tx.broken_rule is some(rule) { "{rule.text()}" } else { "" }
}

test "only an admin can set someone else's name" {
  expect broken_rule("ada", :editor, db => db.names.put("ada", "Ada")) == ""
  expect broken_rule("boss", :admin, db => db.names.put("ada", "Ada")) == ""
  expect broken_rule("max", :manager, db => db.names.put("ada", "Ada"))
    == "only an admin can set someone else's name"
}

test "only an editor can change their own availability" {
  rule = "only an editor can change their own availability"
  idle = Editor { profile: Profile {} }
  (other, role) = each(("ben", Role.editor), ("max", Role.manager), ("boss", Role.admin))
  expect broken_rule("ada", :editor, db => db.editors.put("ada", idle)) == ""
  expect broken_rule(other, role, db => db.editors.put("ada", idle)) == rule
}
