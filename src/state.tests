// These tests break each rule in `State.rules` on purpose. The mutations never do, so nothing else
// would notice if a rule were weakened or removed.
import ./ballot_box
import ./counting { RaceCount, Round }
import ./paper { Race, Seat }

const election = Election {
  title: "Board",
  note: "",
  offices: [Office { id: "chair", title: "Chair" }],
}

const for_chair = Nomination { offices: ["chair"] }

fn paper_with(candidates: List<Text>) -> Paper {
  Paper { races: [Race { office: "Chair", candidates }], tie_order: candidates }
}

fn roll_of(voters: [Str]) -> Roll { Roll { voters: voters.map(id => Voter { id, name: id }) } }

// The newcomer is on this roll, so that it's their role that a rule has to refuse.
fn publish(edit db: State, id: Str, published: Paper) {
  db.papers.put(id, published)
  db.rolls.put(id, roll_of(["ann", "bo", "cy", "di", "ed", "newcomer", "officer"]))
}

// There's an election at each stage, under that stage's name. Ann and Bo are standing in them all,
// and the only ballot that isn't blank is for Ann.
fn sample() -> State {
  var db = State {}
  for id in ["nominating", "voting", "overdue", "counted"] {
    db.elections.put(id, election)
    for member in ["ann", "bo"] { db.nominations.put((id, member), for_chair) }
    if id == "nominating" { continue }
    publish(edit db, id, paper_with(["ann", "bo"]))
    cast(edit db, id, "ann", ["ann"])
    for voter in ["di", "ed"] { cast(edit db, id, voter, []) }
  }

  db.deadlines.put("voting", Moment.epoch() + 1ms)
  db.deadlines.put("overdue", Moment.epoch())
  close(edit db, "counted")
  db
}

fn close(edit db: State, id: Str, declined: List<Seat> = []) {
  db.outcomes.put(id, Outcome { latest: ballot_box.count(db, id, declined, Moment.epoch()) })
}

table role_of(user_id: Str) -> Role {
  "officer"  => :officer
  "newcomer" => :waiting
  else       => :member
}

// Returns whether the rules let `user_id` make this edit to the sample.
fn is_allowed(user_id: Str, make_edit: fn(edit State)) -> Bool {
  is_allowed_after(sample(), user_id, make_edit)
}

fn is_allowed_after(before: State, user_id: Str, make_edit: fn(edit State)) -> Bool {
  var after = copy before
  var tx = saved_state.fake_tx(user_id, Moment.epoch(), role_of(user_id).rank())
  make_edit(edit after)
  saved_state.run_rules(before, after, edit tx)
  tx.broken_rule is none
}

test "only an officer can set someone else's name" {
  expect is_allowed(each("ann", "officer"), db => db.names.put("ann", "Ann"))
  expect not is_allowed("bo", db => db.names.put("ann", "Ann"))
}

test "only an officer sets up an election, and only until voting opens" {
  emptied = Election { ..election, offices: [] }
  expect is_allowed("officer", db => db.elections.put("nominating", emptied))
  expect not is_allowed("ann", db => db.elections.put(each("new", "nominating"), emptied))
  expect not is_allowed("officer", db => db.elections.put("voting", emptied))
  expect not is_allowed("officer", db => db.elections.remove("voting"))
}

test "an office is never renamed" {
  (renamed, added) = (Office { id: "chair", title: "Cook" }, Office { id: "cook", title: "Cook" })
  expect may_list([added]) and may_list(election.offices + [added])
  expect not may_list([renamed]) and not may_list(election.offices + [renamed])
}

fn may_list(offices: List<Office>) -> Bool {
  is_allowed("officer", db => db.elections.put("nominating", Election { ..election, offices }))
}

const steward = Office { id: "steward", title: "Steward", seats: 2 }

const by_election = Election {
  title: "By-election",
  note: "",
  offices: [steward],
  by_election_of: "counted",
}

// The counted election also has two Stewards' seats, for which nobody stood. Ann hasn't answered.
fn with_vacancies() -> State {
  var db = sample()
  _ = db.elections.update("counted", it => it.offices.push(steward))
  _ = db.papers.update("counted", it => it.races.push(Race {
    office: "Steward",
    candidates: [],
    seats: 2,
  }))

  close(edit db, "counted")
  db
}

// Ann's time has run out.
fn final_sample() -> State {
  var db = with_vacancies()
  _ = db.outcomes.update("counted", it => { it.latest.at -= 168h })
  db
}

fn may_call(before: State, called: Election) -> Bool {
  is_allowed_after(before, "officer", db => db.elections.put("new", called))
}

test "a by-election is for just a final result's vacant seats" {
  expect may_call(final_sample(), by_election) and not may_call(with_vacancies(), by_election)
  first = Text(each("nominating", "voting", "gone"))
  expect not may_call(final_sample(), Election { ..election, by_election_of: first })
  wrong: List<List<Office>> = [
    [],
    [Office { ..steward, seats: 1 }],
    [Office { ..steward, seats: 3 }],
    election.offices + [steward],
  ]
  for offices in wrong {
    expect not may_call(final_sample(), Election { ..by_election, offices })
  }

  var of_a_by_election = final_sample()
  _ = of_a_by_election.elections.update("counted", it => { it.by_election_of = "voting" })
  expect not may_call(of_a_by_election, by_election)
}

test "an election never has two by-elections under way" {
  var before = final_sample()
  expect not is_allowed_after(before, "officer", db => {
    for id in ["earlier", "new"] { db.elections.put(id, by_election) }
  })

  before.elections.put("earlier", by_election)
  expect not may_call(before, by_election)
  end_uncounted(edit before, "earlier")
  expect may_call(before, by_election)
}

test "a by-election keeps its first election, its offices and their seats" {
  var before = final_sample()
  before.elections.put("new", by_election)
  expect may_call(before, Election { ..by_election, title: "Spring" })
  expect not may_call(before, Election { ..by_election, by_election_of: none })
  expect not may_call(before, Election { ..by_election, offices: [Office { ..steward, seats: 1 }] })
  expect not is_allowed_after(final_sample(), "officer", db => {
    _ = db.elections.update("nominating", it => { it.by_election_of = "counted" })
  })
}

test "nobody stands in a by-election who has a seat, or for an office that they declined" {
  var before = final_sample()
  before.elections.put("new", Election { ..by_election, offices: election.offices + [steward] })
  expect not may_stand(before, "ann", "steward") and may_stand(before, "bo", "steward")

  close(edit before, "counted", [Seat { race: 0, member: "ann" }])
  expect may_stand(before, "ann", "steward") and not may_stand(before, "ann", "chair")
  expect not may_stand(before, "bo", "steward")
}

fn may_stand(before: State, member: Str, office: Str) -> Bool {
  is_allowed_after(before, member, db => db.nominations.put(("new", member), Nomination {
    offices: [office],
  }))
}

test "members only put themselves forward or withdraw, and only until voting opens" {
  expect is_allowed("cy", db => db.nominations.put(("nominating", "cy"), for_chair))
  expect not is_allowed("cy", db => db.nominations.put(("voting", "cy"), for_chair))
  expect not is_allowed("newcomer", db => db.nominations.put(("nominating", "newcomer"), for_chair))
  expect not is_allowed("officer", db => db.nominations.put(("nominating", "cy"), for_chair))
  expect not is_allowed("officer", db => db.nominations.remove(("nominating", "ann")))
}

test "only an officer publishes a ballot paper, and it never changes" {
  expect is_allowed("officer", db => publish(edit db, "nominating", paper_with(["bo", "ann"])))
  expect not is_allowed("ann", db => publish(edit db, "nominating", paper_with(["bo", "ann"])))
  expect not is_allowed("officer", db => db.papers.put("voting", paper_with(["bo", "ann"])))
  expect not is_allowed("officer", db => db.papers.remove("voting"))
}

test "an election gets its roll as voting opens, and it never changes" {
  other = roll_of(["ann", "bo", "zoe"])
  expect not is_allowed("officer", db => db.papers.put("nominating", paper_with(["bo", "ann"])))
  expect not is_allowed(
    "officer",
    db => db.rolls.put(each("nominating", "voting", "counted"), other),
  )
  expect not is_allowed("officer", db => db.rolls.remove(each("voting", "counted")))
}

test "nobody who is off the roll votes, and an election that has none never gets one" {
  expect not is_allowed("zoe", db => cast(edit db, "voting", "zoe", ["bo"]))

  var older = sample()
  older.rolls.remove("voting")
  expect is_allowed_after(older, "zoe", db => cast(edit db, "voting", "zoe", ["bo"]))
  expect not is_allowed_after(older, "officer", db => db.rolls.put("voting", roll_of([
    "ann", "bo", "cy",
  ])))
}

fn may_open(candidates: List<Text>, voters: [Str]) -> Bool {
  is_allowed("officer", db => {
    db.papers.put("nominating", paper_with(candidates))
    db.rolls.put("nominating", roll_of(voters))
  })
}

test "voting opens with at least three on the roll, and with candidates who are all on it" {
  expect may_open(["ann", "bo"], ["ann", "bo", "cy"])
  expect may_open(["ann"], ["ann", "cy", "di"])
  expect not may_open(["ann", "bo"], ["ann", "bo"])
  expect not may_open(["ann", "bo"], ["ann", "cy", "di"])
  expect not may_open([], ["cy", "di", "ed"])
}

test "an election that was opened over the size limit is still voted in, closed and answered" {
  var before = sample()
  for id in ["voting", "counted"] {
    _ = before.rolls.update(id, roll => {
      for number in 0..1_500 { roll.voters.push(Voter { id: "{number}", name: "Guest" }) }
    })
  }

  expect is_allowed_after(before, "cy", db => cast(edit db, "voting", "cy", ["bo"]))
  expect is_allowed_after(before, "officer", db => close(edit db, "voting"))
  expect is_allowed_after(before, "ann", db => decline(edit db, "ann"))
}

test "a ballot paper has just those who stood" {
  expect not is_allowed("officer", db => publish(edit db, "nominating", paper_with(["ann"])))
  expect not is_allowed("officer", db => publish(edit db, "nominating", paper_with([
    "ann", "bo", "cy",
  ])))
}

test "a ballot paper has each office once and in order, with its seats, and no candidate twice" {
  (chair, clerk) =
    (Race { office: "Chair", candidates: ["ann", "bo"] }, Race { office: "Clerk", candidates: [] })
  expect may_publish([chair, clerk])
  expect not may_publish([clerk, chair])
  expect not may_publish([chair]) and not may_publish([chair, clerk, clerk])
  expect not may_publish([chair, Race { ..clerk, office: "Cook" }])
  expect not may_publish([chair, Race { ..clerk, seats: 2 }])
  expect not may_publish([chair, Race { ..clerk, candidates: ["ann"] }])
  expect not may_publish([Race { ..chair, candidates: ["ann", "bo", "ann"] }, clerk])
}

// The election gets a second office, which nobody stands for.
fn may_publish(races: List<Race>) -> Bool {
  is_allowed("officer", db => {
    _ = db.elections.update("nominating", it => it.offices.push(Office {
      id: "clerk",
      title: "Clerk",
    }))

    publish(edit db, "nominating", Paper { races, tie_order: ["ann", "bo"] })
  })
}

test "a tie order has each candidate just once, and nobody else" {
  expect may_draw(["bo", "ann"])
  expect not may_draw(["bo", "ann", each("ann", "bo", "cy")])
}

fn may_draw(tie_order: List<Text>) -> Bool {
  drawn = Paper { ..paper_with(["ann", "bo"]), tie_order }
  is_allowed("officer", db => publish(edit db, "nominating", drawn))
}

fn cast(edit db: State, id: Str, voter: Str, ranking: List<Text>) {
  db.ballots.put((id, voter), Envelope {
    cast_at: Moment.epoch(),
    ballot: Private(voter, Ballot { rankings: [ranking] }),
  })
}

test "members cast only their own ballots, and only while voting is open" {
  expect is_allowed("cy", db => cast(edit db, "voting", "cy", ["bo"]))
  expect is_allowed("ann", db => cast(edit db, "voting", "ann", ["bo"]))
  expect not is_allowed("cy", db => cast(edit db, each("nominating", "overdue", "counted"), "cy", [
    "bo",
  ]))
  expect not is_allowed("newcomer", db => cast(edit db, "voting", "newcomer", ["bo"]))
  expect not is_allowed("officer", db => cast(edit db, "voting", each("ann", "cy"), ["bo"]))
  expect not is_allowed(each("ann", "officer"), db => db.ballots.remove(("voting", "ann")))
}

test "a ballot ranks only candidates, once each" {
  expect not is_allowed("cy", db => cast(edit db, "voting", "cy", ["bo", each("bo", "cy")]))
}

test "only an officer moves a deadline, and not once it has passed" {
  later = Moment.epoch() + 1h
  expect is_allowed("officer", db => db.deadlines.put("voting", later))
  expect not is_allowed("ann", db => db.deadlines.put("voting", later))
  expect not is_allowed("officer", db => db.deadlines.put("overdue", later))
  expect not is_allowed("officer", db => db.deadlines.remove("overdue"))
}

test "only an officer or the deadline closes the voting, and it never reopens" {
  expect is_allowed("", db => close(edit db, "overdue"))
  expect is_allowed("officer", db => close(edit db, "voting"))
  expect not is_allowed("ann", db => close(edit db, "voting"))
  expect not is_allowed("officer", db => close(edit db, "voting", [
    Seat { race: 0, member: "ann" },
  ]))
  expect not is_allowed("officer", db => db.outcomes.remove("counted"))
}

fn with_two_ballots(id: Str) -> State {
  var db = sample()
  db.ballots.remove((id, "ed"))
  db
}

test "an election is never counted with fewer than three ballots" {
  id = each("voting", "overdue")
  expect not is_allowed_after(with_two_ballots(id), "officer", db => close(edit db, id))
}

fn end_uncounted(edit db: State, id: Str) { db.uncounted.put(id, Moment.epoch()) }

test "an election ends uncounted only if it closes with too few ballots" {
  (user, id) = (each("officer", "ann", ""), each("nominating", "voting", "overdue", "counted"))
  expect not is_allowed(user, db => end_uncounted(edit db, id))
  expect is_allowed_after(with_two_ballots(id), user, db => end_uncounted(edit db, id))
    == (id == "overdue" or (id == "voting" and user == "officer"))
}

test "an election that ended uncounted isn't reopened, voted in or counted" {
  var before = sample()
  end_uncounted(edit before, "voting")
  expect not is_allowed_after(before, "officer", db => db.uncounted.remove("voting"))
  expect not is_allowed_after(before, "cy", db => cast(edit db, "voting", "cy", ["bo"]))
  expect not is_allowed_after(before, "officer", db => close(edit db, "voting"))
}

test "closing makes up no earlier count" {
  expect not is_allowed("officer", db => {
    close(edit db, "voting")
    _ = db.outcomes.update("voting", it => it.earlier.push(it.latest))
  })
}

test "a result is the count of its ballots" {
  expect not is_allowed("officer", db => {
    close(edit db, "voting")
    _ = db.outcomes.update("voting", rigged => { rigged.latest.races[0].rounds[0].winner = "bo" })
  })
}

test "an office has no more holders than seats, and no vacancy while someone is available" {
  expect not is_allowed("officer", db => {
    close(edit db, "voting")
    _ = db.outcomes.update("voting", rigged => {
      edit rounds = rigged.latest.races[0].rounds
      if each(true, false) {
        rounds.push(Round { tallies: [], winner: "bo" })
      } else {
        rounds.clear()
      }
    })
  })
}

// Each figure is worked out by hand, since `close` and the rule share their count.
test "a count has each of its election's ballots, no others, and the declined seats" {
  var db = sample()
  for voter in ["", "bo", "zoe"] { cast(edit db, "voting", voter, ["bo", "ann"]) }
  for id in ["votin", "voting2"] { cast(edit db, id, "cy", ["ann"]) }
  first = ballot_box.count(db, "voting", [], Moment.epoch())
  second = ballot_box.count(db, "voting", [Seat { race: 0, member: "bo" }], Moment.epoch())
  expect first.races[0].rounds[0].tallies.map(it => "{it.candidate} {it.votes}")
    == ["ann 1", "bo 3"]
  expect second.races[0].rounds[0].tallies.map(it => "{it.candidate} {it.votes}") == ["ann 4"]
}

// Such a result isn't the count of its ballots either, so this asks the one rule.
test "nobody holds two seats, in one office or in several" {
  (before, round) = (sample(), Round { tallies: [], winner: each("ann", "bo") })
  var after = copy before
  _ = after.outcomes.update("counted", it => {
    edit races = it.latest.races
    if each(true, false) {
      races[0].rounds.push(round)
    } else {
      races.push(RaceCount { rounds: [round] })
    }
  })

  expect count_rules.nobody_holds_two_seats(before, after) == (round.winner == "bo")
}

fn decline(edit db: State, member: Str) {
  recount = ballot_box.count(db, "counted", [Seat { race: 0, member }], Moment.epoch())
  _ = db.outcomes.update("counted", it => {
    it.earlier.push(it.latest)
    it.latest = recount
  })
}

fn accept(edit db: State, member: Str) {
  _ = db.outcomes.update("counted", it => it.accepted.push(Seat { race: 0, member }))
}

test "a result changes only when a winner accepts or declines their own seat" {
  (user, member) = (each("ann", "bo", "officer"), each("ann", "bo"))
  is_winner = user == "ann" and member == "ann"
  expect is_allowed(user, db => decline(edit db, member)) == is_winner
  expect is_allowed(user, db => accept(edit db, member)) == is_winner
}

test "an accepted seat can't be declined, and no answer is taken back" {
  var before = sample()
  accept(edit before, "ann")
  expect not is_allowed_after(before, "ann", db => decline(edit db, "ann"))
  expect not is_allowed_after(before, each("ann", "officer"), db => close(edit db, "counted"))
}

test "a recount doesn't erase the count before it" {
  expect not is_allowed("ann", db => close(edit db, "counted", [Seat { race: 0, member: "ann" }]))
}

test "a winner answers only until their time runs out" {
  var before = sample()
  age = each(168h - 1ms, 168h)
  _ = before.outcomes.update("counted", it => { it.latest.at -= age })
  expect is_allowed_after(before, "ann", db => accept(edit db, "ann")) == (age < 168h)
  expect is_allowed_after(before, "ann", db => decline(edit db, "ann")) == (age < 168h)
}

test "no count is backdated, which would shorten its winners' time" {
  id = each("voting", "counted")
  expect not is_allowed(if id == "voting" { "officer" } else { "ann" }, db => {
    if id == "voting" { close(edit db, id) } else { decline(edit db, "ann") }
    _ = db.outcomes.update(id, it => { it.latest.at -= 1h })
  })
}
