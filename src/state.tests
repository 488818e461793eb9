// These tests break each rule in `State.rules` on purpose. The routes never do, so nothing else
// would notice if a rule were weakened or removed.

// Returns the name of the rule that stops `user` from making this edit, or "" if none does.
fn broken_rule(before: State, user: Str, role: Role, make_edit: fn(edit State)) -> Text {
  var after = copy before, tx = saved_state.fake_tx(user, Moment.epoch(), role: role.rank)
  make_edit(edit after)
  saved_state.run_rules(before, after, edit tx)
  if tx.broken_rule is some(rule) { "{rule.text()}" } else { "" }
}

test "only the office records tracts" {
  tract = Tract { soil: :clay, landing: "camp" }
  expect broken_rule(State {}, "olga", :office, state => state.tracts.put("north", tract)) == ""
  expect broken_rule(State {}, "fred", :forester, state => state.tracts.put("north", tract))
    == "only the office records tracts"
}
