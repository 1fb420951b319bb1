// README.md's limit on an election's size. The numbers are written out again here, so that a slip
// in size_limit.stet fails its proof. slow/finish_largest.py tests that one within them finishes.
import ../paper { Race }
import ../state { Roll }

pub spec fn is_within_limit(races: [Race], roll: Roll) -> Bool {
  roll.voters.size <= 1_500
    and races.size <= 50
    and races.sum(race => Int(race.candidates.size)) <= 400
    and races.sum(race => race.seats * Int(race.candidates.size)) <= 1_200
}
