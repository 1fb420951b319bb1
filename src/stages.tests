import ./paper { Paper }

test "until a late timer has run, an election is shown as voting, but its polls are shut" {
  closes_at = Moment.epoch() + 1h
  var db = State {}
  expect stage_of(db, "board", closes_at) is :nominating
  expect polls_at(db, "board", closes_at) is :not_yet_open

  db.papers.put("board", Paper { races: [], tie_order: [] })
  db.deadlines.put("board", closes_at)
  expect polls_at(db, "board", closes_at - 1ms) is :open
  expect polls_at(db, "board", closes_at) is :shut
  expect stage_of(db, "board", closes_at) is :voting and not has_closed(db, "board")
}
