// How one office was decided.
import icons { Icon }
import locale
import ../../share/direction { isolated }
import ../../src/nominations { Slate }
import ../../src/results { RaceResult, Score }
import ./candidates { name_of }
import ./layout { Isolated, Named, OfficeHeading }

pub view RaceCard(position: Int, race: RaceResult, ballots: Int, slate: Slate) {
  <article class="card stack" id="race-{position}">
    <OfficeHeading title={race.office} seats={race.seats} place={position + 1} is_nested/>
    if not race.rounds.is_empty() {
      if race.seats == 1 {
        <Figures race={race} turn={0} ballots={ballots} slate={slate}/>
      } else {
        <div class="turns">
          for turn in 0..race.rounds.size {
            <FoldingSeat race={race} turn={turn} ballots={ballots} slate={slate}/>
          }
        </div>
      }
    }
    if race.rounds.size < race.holders.size { <Withheld race={race} slate={slate}/> }
    if race.holders.size < race.seats { <Remarks lines={vacancy_remarks(race, slate)}/> }
  </article>
}

// With more than this, each starts as one line, so that twenty are easy to read on a phone.
const most_seats_unfolded = 3

// A folded seat's rows aren't drawn, since a crowded election has very many.
view FoldingSeat(race: RaceResult, turn: Size, ballots: Int, slate: Slate) {
  var is_open = race.rounds.size <= most_seats_unfolded

  <details class="seat" open={@is_open}>
    round = race.rounds[turn]
    <summary
      on.click={
        event.prevent_default()
        @is_open = not @is_open
      }
    >
      <span class="muted turn">"Seat {turn + 1}"</span>
      <b class="elected"><Isolated text={name_of(slate, round.winner).shown}/></b>
      <span class="muted number won-with">{round.scores[0].votes.with_noun("vote", "votes")}</span>
    </summary>
    if @is_open {
      <div class="stack"><Figures race={race} turn={turn} ballots={ballots} slate={slate}/></div>
    }
  </details>
}

view Figures(race: RaceResult, turn: Size, ballots: Int, slate: Slate) {
  round = race.rounds[turn]

  <ul class="scores">
    for score in round.scores {
      <ScoreRow
        score={score}
        slate={slate}
        is_winner={round.winner == score.candidate}
        ballots={ballots}
      />
    }
  </ul>
  <Remarks lines={remarks(race, turn, slate)}/>
}

view Withheld(race: RaceResult, slate: Slate) {
  <div class="stack withheld">
    <h4>"Also elected, in order of name"</h4>
    <ul>
      for holder in race.holders if not race.rounds.any(round => round.winner == holder) {
        <li><Named name={name_of(slate, holder)}/></li>
      }
    </ul>
    <p class="muted">
      "Seat {race.rounds.size} was won with just one or two votes, so the later seats' figures and order aren't shown. They could spell out a voter's ranking."
    </p>
  </div>
}

view Remarks(lines: List<Text>) {
  if not lines.is_empty() {
    <ul class="remarks muted">
      for i, line in lines key i { <li>{line}</li> }
    </ul>
  }
}

// A full bar stands for all of the ballots.
view ScoreRow(score: Score, slate: Slate, is_winner: Bool, ballots: Int) {
  <li class="score" class.winner={is_winner}>
    <span class="person">
      <Named name={name_of(slate, score.candidate)}/>
      if is_winner {
        <span class="badge primary"><Icon name={icons.check}/>"Elected"</span>
      }
    </span>
    <span class="figures">
      if score.passed_on > 0 {
        <small class="muted">"includes {score.passed_on} passed on"</small>
      }
      <b class="votes number">{score.votes.with_noun("vote", "votes")}</b>
    </span>
    <span class="bar" aria-hidden="true">
      <span class="own" style.width="{percent(score.votes - score.passed_on, ballots)}%"></span>
      <span class="passed" style.width="{percent(score.passed_on, ballots)}%"></span>
    </span>
  </li>
}

fn percent(votes: Int, ballots: Int) -> F64 {
  if ballots == 0 { 0.0 } else { F64(1000 * votes / ballots) / 10.0 }
}

fn mention(slate: Slate, member: Str) -> Text { isolated(name_of(slate, member).shown) }

// Explains whatever the bars don't.
fn remarks(race: RaceResult, turn: Size, slate: Slate) -> List<Text> {
  var lines = absence_remarks(race, slate)
  if turn > 0 {
    seated = locale.list(race.rounds[..turn].map(earlier => mention(slate, earlier.winner)))
    lines.push("{seated} won {if turn == 1 { "an earlier seat" } else { "earlier seats" }}.")
  }

  round = race.rounds[turn]
  level = round.scores
    .filter(score => score.votes == round.scores[0].votes)
    .map(score => mention(slate, score.candidate))
  if level.size > 1 {
    lines.push("{locale.list(level)} tied, and {level[0]} is higher in the tie order.")
  }

  if round.unused > 0 {
    lines.push("{round.unused.with_noun("ballot", "ballots")} ranked nobody who was available.")
  }

  lines
}

fn vacancy_remarks(race: RaceResult, slate: Slate) -> List<Text> {
  if not race.holders.is_empty() {
    vacancies = race.seats - race.holders.size
    return ["Nobody is left, so {vacancies.with_noun("seat is", "seats are")} vacant."]
  }

  var lines = absence_remarks(race, slate)
  lines.push(
    if not lines.is_empty() {
      "Nobody is left, so this office is vacant."
    } else if slate.left_off.is_empty() {
      "Nobody stood, so this office is vacant."
    } else {
      "Nobody on the roll stood, so this office is vacant."
    }
  )
  lines
}

// Those who won the same office share a line.
fn absence_remarks(race: RaceResult, slate: Slate) -> List<Text> {
  var lines = List<Text>()
  for absence in race.absences {
    match absence.reason {
      :declined => {
        what = if race.seats == 1 { "seat" } else { "office" }
        lines.push("{mention(slate, absence.candidate)} declined this {what}.")
      }
      :won(office) => {
        colleagues = race.absences.filter(it => it.reason == absence.reason)
        if colleagues[0] != absence { continue }
        names = locale.list(colleagues.map(it => mention(slate, it.candidate)))
        lines.push("{names} won {isolated(office)}, and so left this race.")
      }
    }
  }

  lines
}
