// These tests break each rule in `State.rules` on purpose. The mutations never do, so nothing else
// would notice if a rule were weakened or removed.

fn sample_state() -> State {
  var sample = State {}
  sample.tickets.insert(1, Ticket {
    customer: "Ann",
    bicycle: "Tourer",
    checked_in: Moment.epoch(),
  })

  sample
}

// Returns the name of the rule that this edit breaks, if any, when the user "me" makes it.
fn broken_rule(role: Role, make_edit: fn(edit State)) -> Text? {
  before = sample_state()
  var after = copy before, tx = saved_state.fake_tx("me", Moment.epoch(), role.rank())
  make_edit(edit after)
  saved_state.run_rules(before, after, edit tx)
  tx.broken_rule.map(error => "{error.text()}")
}

test "only an owner can set someone else's name" {
  expect broken_rule(:mechanic, db => db.names.put("me", "Me")) is none
  expect broken_rule(:owner, db => db.names.put("bo", "Bo")) is none
  expect broken_rule(each(:mechanic, :counter), db => db.names.put("bo", "Bo"))
    == "only an owner can set someone else's name"
}

test "a ticket is never deleted" {
  expect broken_rule(:owner, db => db.tickets.remove(1)) == "a ticket is never deleted"
}
