// How one office was decided.
import icons { Icon }
import locale
import ../../src/nominations { Slate }
import ../../src/results { Absence, RaceResult, Score }
import ./candidates { name_of }
import ./layout { Named }

pub view RaceCard(position: Int, race: RaceResult, ballots: Int, slate: Slate) {
  <article class="card stack" id="race-{position}">
    <div class="row">
      <span class="place">{position + 1}</span>
      <h3 class="office">{race.office}</h3>
    </div>
    if not race.scores.is_empty() {
      <ul class="scores">
        for score in race.scores {
          <ScoreRow
            score={score}
            name={name_of(slate, score.candidate)}
            is_winner={race.winner == score.candidate}
            ballots={ballots}
          />
        }
      </ul>
    }
    lines = remarks(race, slate)
    if not lines.is_empty() {
      <ul class="remarks muted">
        for i, line in lines key i { <li>{line}</li> }
      </ul>
    }
  </article>
}

// A full bar stands for all of the ballots.
view ScoreRow(score: Score, name: Text, is_winner: Bool, ballots: Int) {
  <li class="score" class.winner={is_winner}>
    <span class="person">
      <Named name={name}/>
      if is_winner {
        <span class="badge primary"><Icon name={icons.check}/>"Elected"</span>
      }
    </span>
    <span class="figures">
      if score.passed_on > 0 {
        <small class="muted">"includes {score.passed_on} passed on"</small>
      }
      <b class="votes number">{score.votes.with_noun("vote", "votes")}</b>
    </span>
    <span class="bar" aria-hidden="true">
      <span class="own" style.width="{percent(score.votes - score.passed_on, ballots)}%"></span>
      <span class="passed" style.width="{percent(score.passed_on, ballots)}%"></span>
    </span>
  </li>
}

fn percent(votes: Int, ballots: Int) -> F64 {
  if ballots == 0 { 0.0 } else { F64(1000 * votes / ballots) / 10.0 }
}

// Explains whatever the bars don't.
fn remarks(race: RaceResult, slate: Slate) -> List<Text> {
  var lines =
    race.absences.map(absence => "{name_of(slate, absence.candidate)} {reason_for(absence)}.")
  leader = race.scores.first() else {
    lines.push(
      if not lines.is_empty() {
        "Nobody is left, so this office is vacant."
      } else if slate.left_off.is_empty() {
        "Nobody stood, so this office is vacant."
      } else {
        "Nobody on the roll stood, so this office is vacant."
      }
    )
    return lines
  }

  level = race.scores
    .filter(score => score.votes == leader.votes)
    .map(score => name_of(slate, score.candidate))
  if level.size > 1 {
    lines.push("{locale.list(level)} tied, and {level[0]} is higher in the tie order.")
  }

  if race.unused > 0 {
    lines.push("{race.unused.with_noun("ballot", "ballots")} ranked nobody who was available.")
  }

  lines
}

fn reason_for(absence: Absence) -> Text {
  match absence.reason {
    :won(office) => "won {office}, and so left this race"
    :declined => "declined this seat"
  }
}
