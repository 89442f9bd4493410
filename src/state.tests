// These tests break each rule on purpose. The mutations never do, so nothing else would notice if
// a rule were weakened or removed.

fn sample() -> State {
  var book = State { season: 2027 }
  for number in 1..=4 {
    book.panels.put(number, Panel { wall: :benches, grade: :prime })
  }

  book
}

// Returns the name of the rule that stops Ann, in this role, from making this edit to the sample.
fn broken_rule(role: Role, make_edit: fn(edit State)) -> Text? {
  before = sample()
  var after = copy before, tx = saved_state.fake_tx("ann", Moment.epoch(), role.rank())
  make_edit(edit after)
  saved_state.run_rules(before, after, edit tx)
  tx.broken_rule.map(broken => Text(broken.text()))
}

test "only the manager can set someone else's name" {
  rule = "only the manager can set someone else's name"
  expect broken_rule(:volunteer, book => book.names.put("ann", "Ann")) is none
  expect broken_rule(:volunteer, book => book.names.put("bo", "Bo")) == rule
  expect broken_rule(:manager, book => book.names.put("bo", "Bo")) is none
}

test "only the manager changes the panels or the season" {
  rule = "only the manager changes the panels or the season"
  expect broken_rule(:volunteer, book => { book.season = 2028 }) == rule
  expect broken_rule(:volunteer, book => book.panels.remove(4)) == rule
  expect broken_rule(:manager, book => { book.season = 2028 }) is none
}
