// These tests break each rule in `State.rules` on purpose. The mutations never do, so nothing else
// would notice if a rule were weakened or removed. The same works for a rule that you add.

// Returns whether the rules let `user_id` make this edit to a State that has one election.
fn is_allowed(user_id: Str, role: Int = 0, make_edit: fn(edit State)) -> Bool {
  var before = State {}
  before.elections.put("1", Election { title: "Board", note: "" })
  var after = copy before, tx = saved_state.fake_tx(user_id, Moment.epoch(), role)
  make_edit(edit after)
  saved_state.run_rules(before, after, edit tx)
  tx.broken_rule is none  // It's an Error, whose text() is the rule's message, or else its name.
}

test "only an officer can set someone else's name" {
  expect is_allowed("ann", current => current.names.put("ann", "Ann"))
  expect not is_allowed("bo", current => current.names.put("ann", "Ann"))
  expect is_allowed("bo", Role.officer.rank(), current => current.names.put("ann", "Ann"))
}

test "only an officer sets up an election" {
  election = Election { title: "Committee", note: "" }
  expect is_allowed("ann", Role.officer.rank(), db => db.elections.put("1", election))
  expect not is_allowed("ann", db => db.elections.put("1", election))
}

test "only a member can put themselves forward, or withdraw" {
  expect is_allowed(
    "ann",
    Role.member.rank(),
    db => db.nominations.put(("1", "ann"), Nomination {}),
  )
  expect not is_allowed("ann", db => db.nominations.put(("1", "ann"), Nomination {}))
  expect not is_allowed(
    "bo",
    Role.admin.rank(),
    db => db.nominations.put(("1", "ann"), Nomination {}),
  )
}
