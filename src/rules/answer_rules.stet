// The rules for a winner's answer, which is all that can change a result.
import server/saved_state { Tx }
import ../outcome { Outcome }
import ../paper { Seat }
import ../specs/stage_spec
import ../state { State }

pub fn check(before: State, after: State, edit tx: Tx) {
  // Otherwise someone could unseat a winner by declining for them, or erase an earlier count.
  kept_answers = tx.keeps_rule(
    "a result changes only when a winner accepts or declines their own seat",
    allow_answers(before, after, tx),
  )
  proved require kept_answers

  // Otherwise one silent winner would leave the whole result in doubt for good.
  kept_time_limits = tx.keeps_rule(
    "a winner answers only until their time runs out",
    answers_are_in_time(before, after, tx),
  )
  proved require kept_time_limits

  if not tx.skips_proof {
    // A final result keeps its counts, its answers and its time limits. By-elections build on that.
    proved require every id: Text {
      if stage_spec.is_final(before, id, tx.now) {
        after.outcomes.row(id) == before.outcomes.row(id)
      }
    }
  }
}

fn allow_answers(before: State, after: State, tx: Tx) -> Bool {
  after.outcomes.all_changes(before.outcomes, (_, previous, next) => {
    (some(was), some(now)) = (previous, next) else return true
    is_acceptance(was, now, tx.user_id) or is_decline(was, now, tx.user_id)
  })
}

fn is_acceptance(was: Outcome, now: Outcome, member: Str) -> Bool {
  adds_own_seat(was.accepted, now.accepted, was, member)
    and now.latest == was.latest
    and now.earlier == was.earlier
}

fn is_decline(was: Outcome, now: Outcome, member: Str) -> Bool {
  adds_own_seat(was.latest.declined, now.latest.declined, was, member)
    and now.accepted == was.accepted
    and now.earlier == was.earlier + [was.latest]
}

// Whether `longer` is `seats` and one more, which this member held and hadn't accepted.
fn adds_own_seat(seats: [Seat], longer: [Seat], was: Outcome, member: Str) -> Bool {
  seat = longer.last() else return false
  longer == seats + [seat]
    and seat.member == member
    and was.latest.races.get(seat.race) is some(race)
    and race.elects(member)
    and not was.accepted.has(seat)
}

// A winner's time runs from a count, so each has to have its true date.
fn answers_are_in_time(before: State, after: State, tx: Tx) -> Bool {
  after.outcomes.all_changes(before.outcomes, (_, previous, next) => {
    saved = next else return true
    was = previous else return saved.latest.at == tx.now
    is_recount = saved.accepted == was.accepted
    answered = if is_recount { saved.latest.declined.last() } else { saved.accepted.last() }
    answered is some(seat)
      and tx.now < was.answer_by(seat)
      and (not is_recount or saved.latest.at == tx.now)
  })
}
